#!/usr/bin/env node
// Presses "List it" while the page is still shrinking the photo, as someone on a slow phone would.
// A scene can't, since each of its steps waits for the browser to finish.
import assert from "node:assert";
import { spawn } from "node:child_process";
import { once } from "node:events";
import { writeFileSync } from "node:fs";
import { setTimeout as sleep } from "node:timers/promises";

const { PROGRAM, PORT, URL, SKIP_FILE, STET_NO_BROWSER_SANDBOX } = process.env;
const debugPort = Number(PORT) + 1;
const login = { email: "admin@example.com", password: "a-long-test-password" };

async function waitFor(what, attempt) {
  for (let tries = 0; tries < 600; tries++) {
    const result = await attempt().catch(() => null);
    if (result) return result;
    await sleep(100);
  }
  throw new Error(`Gave up waiting for ${what}.`);
}

// Returns a function that runs a function in the page.
async function connect() {
  const tab = await waitFor("Chromium", async () => {
    const tabs = await (await fetch(`http://127.0.0.1:${debugPort}/json`)).json();
    return tabs.find((it) => it.type === "page");
  });
  const socket = new WebSocket(tab.webSocketDebuggerUrl);
  await once(socket, "open");
  return async (code, ...values) => {
    const expression = `(${code})(...${JSON.stringify(values)})`;
    const params = { expression, awaitPromise: true, returnByValue: true };
    socket.send(JSON.stringify({ id: 1, method: "Runtime.evaluate", params }));
    const [{ data }] = await once(socket, "message", { signal: AbortSignal.timeout(60_000) });
    const { result } = JSON.parse(data);
    assert(result && !result.exceptionDetails, data);
    return result.result.value;
  };
}

// ## These run in the page

async function call(name, values) {
  const headers = { "content-type": "application/json", "idempotency-key": crypto.randomUUID() };
  const body = JSON.stringify(values);
  return (await fetch(`/_calls/${name}`, { method: "POST", headers, body })).json();
}

function visit(address) {
  setTimeout(() => location.assign(address), 100);
}

function typeListing() {
  for (const field of document.querySelectorAll("form input[required]")) {
    field.focus();
    document.execCommand("insertText", false, "5");
  }
}

// Returns once the page has asked to decode the photo, which then waits for `finishDecoding`.
async function dropSlowPhoto() {
  const canvas = new OffscreenCanvas(1, 1);
  canvas.getContext("2d");
  const dataTransfer = new DataTransfer();
  dataTransfer.items.add(new File([await canvas.convertToBlob()], "a.png", { type: "image/png" }));

  const decode = createImageBitmap.bind(window);
  const asked = Promise.withResolvers();
  window.createImageBitmap = (picture) => {
    asked.resolve();
    return new Promise((resolve) => (window.finishDecoding = () => resolve(decode(picture))));
  };
  const drop = new DragEvent("drop", { dataTransfer, bubbles: true, cancelable: true });
  document.querySelector(".drop-zone").dispatchEvent(drop);
  await asked.promise;
}

// ## The test

async function main() {
  await waitFor("the server", () => fetch(`${URL}/healthz`));
  const inPage = await connect();
  const has = (selector) => inPage((it) => document.querySelector(it) !== null, selector);
  const pressList = () => inPage(() => document.querySelector("form button.primary")?.click());

  await inPage(visit, URL);
  await waitFor("the first screen", () => has(".welcome"));
  await inPage(call, "account/sign_in", login);
  const moving_day = new Date(Date.now() + 7 * 86_400_000).toISOString().slice(0, 10);
  const details = { title: "Sale", neighborhood: "Elm", description: "", moving_day, directions: "12" };
  const id = await inPage(call, "sales/start", { details, zone_name: "UTC", currency: "usd" });
  await inPage(visit, `/selling/${id}/add`);
  await waitFor("the form", () => has(".drop-zone"));

  await inPage(typeListing);
  await inPage(dropSlowPhoto);
  await pressList();
  await sleep(1000); // time for a listing with no photo to be saved
  await inPage(() => finishDecoding());

  const items = async () => (await inPage(call, "browsing/sale_page", { id })).items;
  await waitFor("the listing", async () => {
    await pressList();
    return (await items()).length > 0;
  });
  await waitFor("its photo", async () => (await items())[0].photo_version);
}

const browser = spawn(
  "chromium",
  ["--headless", `--remote-debugging-port=${debugPort}`, "--user-data-dir=profile", "about:blank"]
    .concat(STET_NO_BROWSER_SANDBOX ? ["--no-sandbox"] : []),
  { stdio: "ignore" },
);
await once(browser, "spawn").catch(() => {
  writeFileSync(SKIP_FILE, "There's no chromium on the PATH.");
  process.exit(0);
});

const env = { ...process.env, ADMIN_EMAIL: login.email, ADMIN_PASSWORD: login.password };
const server = spawn(PROGRAM, { env, stdio: "inherit" });
try {
  await main();
} finally {
  server.kill();
  browser.kill();
}
