#!/usr/bin/env python3
"""Has the built server hold the largest sale that it allows: 300 of the longest items, for a year.
Its seller then lists all that an account may, which is ten such sales."""
import datetime
import json
import os
import subprocess
import time
import urllib.error
import urllib.request
import uuid

URL = os.environ["URL"]
LOGIN = {"email": "admin@example.com", "password": "a-long-test-password"}
browser = urllib.request.build_opener(urllib.request.HTTPCookieProcessor())


def call(export, **arguments):
    headers = {"content-type": "application/json", "origin": URL, "idempotency-key": uuid.uuid4().hex}
    request = urllib.request.Request(f"{URL}/_calls/{export}", json.dumps(arguments).encode(), headers)
    with browser.open(request, timeout=30) as reply:
        return json.loads(reply.read() or "null")


def wait_for_server():
    for _ in range(300):
        try:
            return browser.open(f"{URL}/healthz", timeout=5).close()
        except OSError:
            time.sleep(0.1)
    raise SystemExit("The server didn't start.")


def start_sale():
    details = {
        "title": "The whole house",
        "neighborhood": "Elmwood",
        "description": "",
        "moving_day": str(datetime.date.today() + datetime.timedelta(days=364)),
        "directions": "12 Elm Street",
    }
    return call("sales/start", details=details, zone_name="UTC", currency="usd")


def list_longest_item(sale):
    item = {"title": "📦" * 80, "description": "📦" * 1000, "category": "other"}
    listing = {"details": item, "start": 1_000_000, "drop": 5_000, "lowest": 0.01}
    call("listing/add", sale_id=sale, listing=listing)


def start_largest_sale():
    sale = start_sale()
    for _ in range(300):
        list_longest_item(sale)
    return sale


def refusal_to_list(sale):
    try:
        list_longest_item(sale)
    except urllib.error.HTTPError as error:
        return json.load(error)["message"]
    return ""


def main():
    wait_for_server()
    call("account/sign_in", **LOGIN)
    sale = start_largest_sale()
    assert len(call("browsing/sale_page", id=sale)["items"]) == 300
    assert [line["price"] for line in call("overview/of_sale", id=sale)["lines"]] == [0.01] * 300
    assert call("browsing/open_sales", after=None)["sales"][0]["left"] == 300

    for _ in range(9):
        start_largest_sale()
    assert [card["left"] for card in call("sales/mine")] == [300] * 10

    # What's taken down is still saved, so it makes no room.
    offer = call("browsing/sale_page", id=sale)["items"][0]["offer"]
    call("listing/take_down", seen=offer)
    assert "up to 3000 items" in refusal_to_list(sale)
    assert "up to 3000 items" in refusal_to_list(start_sale())


if __name__ == "__main__":
    settings = {"ADMIN_EMAIL": LOGIN["email"], "ADMIN_PASSWORD": LOGIN["password"]}
    with subprocess.Popen([os.environ["PROGRAM"]], env=os.environ | settings) as server:
        try:
            main()
        finally:
            server.terminate()
