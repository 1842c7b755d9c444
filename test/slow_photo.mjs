#!/usr/bin/env node
// Leaves each screen that takes a photo while it's still being shrunk, as someone on a slow phone
// would. A scene can't, since each of its steps waits for the browser to finish.
import assert from "node:assert";
import { spawn } from "node:child_process";
import { once } from "node:events";
import { writeFileSync } from "node:fs";
import { setTimeout as sleep } from "node:timers/promises";

const { PROGRAM, PORT, URL, SKIP_FILE, STET_NO_BROWSER_SANDBOX } = process.env;
const debugPort = Number(PORT) + 1;
const login = { email: "admin@example.com", password: "a-long-test-password" };

async function waitFor(what, attempt) {
  for (let tries = 0; tries < 600; tries++) {
    const result = await attempt().catch(() => null);
    if (result) return result;
    await sleep(100);
  }
  throw new Error(`Gave up waiting for ${what}.`);
}

// Returns a function that runs a function in the page.
async function connect() {
  const tab = await waitFor("Chromium", async () => {
    const tabs = await (await fetch(`http://127.0.0.1:${debugPort}/json`)).json();
    return tabs.find((it) => it.type === "page");
  });
  const socket = new WebSocket(tab.webSocketDebuggerUrl);
  await once(socket, "open");
  return async (code, ...values) => {
    const expression = `(${code})(...${JSON.stringify(values)})`;
    const params = { expression, awaitPromise: true, returnByValue: true };
    socket.send(JSON.stringify({ id: 1, method: "Runtime.evaluate", params }));
    const [{ data }] = await once(socket, "message", { signal: AbortSignal.timeout(60_000) });
    const { result } = JSON.parse(data);
    assert(result && !result.exceptionDetails, data);
    return result.result.value;
  };
}

// ## These run in the page

async function call(name, values) {
  const headers = { "content-type": "application/json", "idempotency-key": crypto.randomUUID() };
  const body = JSON.stringify(values);
  return (await fetch(`/_calls/${name}`, { method: "POST", headers, body })).json();
}

function visit(address) {
  setTimeout(() => location.assign(address), 100);
}

function typeListing() {
  for (const field of document.querySelectorAll("form input[required]")) {
    field.focus();
    document.execCommand("insertText", false, "5");
  }
}

// Returns once the page has asked to decode the photo, which then waits for `finishDecoding`.
async function chooseSlowPhoto() {
  const canvas = new OffscreenCanvas(1, 1);
  canvas.getContext("2d");
  const dataTransfer = new DataTransfer();
  dataTransfer.items.add(new File([await canvas.convertToBlob()], "a.png", { type: "image/png" }));

  const decode = createImageBitmap.bind(window);
  const asked = Promise.withResolvers();
  window.createImageBitmap = (picture) => {
    asked.resolve();
    return new Promise((resolve) => (window.finishDecoding = () => resolve(decode(picture))));
  };
  const input = document.querySelector("input[type=file]");
  input.files = dataTransfer.files;
  input.dispatchEvent(new Event("change", { bubbles: true }));
  await asked.promise;
}

// ## The test

async function main() {
  await waitFor("the server", () => fetch(`${URL}/healthz`));
  const inPage = await connect();
  const has = (selector) => inPage((it) => document.querySelector(it) !== null, selector);
  const click = (selector) => inPage((it) => document.querySelector(it).click(), selector);

  await inPage(visit, URL);
  await waitFor("the first screen", () => has(".welcome"));
  await inPage(call, "account/sign_in", login);
  const moving_day = new Date(Date.now() + 7 * 86_400_000).toISOString().slice(0, 10);
  const details = { title: "Sale", neighborhood: "Elm", description: "", moving_day, directions: "12" };
  const id = await inPage(call, "sales/start", { details, zone_name: "UTC", currency: "usd" });
  const item = async () => (await inPage(call, "browsing/sale_page", { id })).items[0];

  async function keepsPhotoAfter(control, nextScreen) {
    const before = (await item())?.offer.photo_version;
    await inPage(chooseSlowPhoto);
    await click(control);
    await waitFor("the next screen", () => has(nextScreen));
    await inPage(() => finishDecoding());
    const hasNewPhoto = async () => (await item()).offer.photo_version !== before;
    return waitFor("the photo", hasNewPhoto).catch(() => false);
  }

  await inPage(visit, `/selling/${id}/add`);
  await waitFor("the form", () => has(".drop-zone"));
  await inPage(typeListing);
  const newItem = await keepsPhotoAfter("form button.primary", ".stats");

  await inPage(visit, `/items/${(await item()).offer.id}`);
  await waitFor("the item's page", () => has("a.back"));
  const listedItem = await keepsPhotoAfter("a.back", ".banner");
  assert.deepStrictEqual({ newItem, listedItem }, { newItem: true, listedItem: true });
}

const browser = spawn(
  "chromium",
  ["--headless", `--remote-debugging-port=${debugPort}`, "--user-data-dir=profile", "about:blank"]
    .concat(STET_NO_BROWSER_SANDBOX ? ["--no-sandbox"] : []),
  { stdio: "ignore" },
);
await once(browser, "spawn").catch(() => {
  writeFileSync(SKIP_FILE, "There's no chromium on the PATH.");
  process.exit(0);
});

const env = { ...process.env, ADMIN_EMAIL: login.email, ADMIN_PASSWORD: login.password };
const server = spawn(PROGRAM, { env, stdio: "inherit" });
try {
  await main();
} finally {
  server.kill();
  browser.kill();
}
