#!/usr/bin/env python3
"""Has the built server hold the largest sale that it allows: 300 of the longest items, for a year.
Its seller then lists all that an account may, which is ten such sales. A shopper promises
for every item, is mailed when the truck moves, and is disabled. A stranger then buys a whole
sale, its truck moves while someone stands by, and he's released from all of it in one step."""
import datetime
import json
import os
import re
import subprocess
import time
import urllib.error
import urllib.request
import uuid

URL = os.environ["URL"]
LOGIN = {"email": "admin@example.com", "password": "a-long-test-password"}
LOG = "server.log"
CODE = r"mail: +(\w{4}-\w{4}-\w{4})"
admin = urllib.request.build_opener(urllib.request.HTTPCookieProcessor())


def call(export, browser=admin, **arguments):
    headers = {"content-type": "application/json", "origin": URL, "idempotency-key": uuid.uuid4().hex}
    request = urllib.request.Request(f"{URL}/_calls/{export}", json.dumps(arguments).encode(), headers)
    with browser.open(request, timeout=30) as reply:
        return json.loads(reply.read() or "null")


def wait_for_server():
    for _ in range(300):
        try:
            return admin.open(f"{URL}/healthz", timeout=5).close()
        except OSError:
            time.sleep(0.1)
    raise SystemExit("The server didn't start.")


def wait_for_mail(pattern, count=1):
    """The server prints its mail. This returns the matches, once there are enough."""
    for _ in range(300):
        with open(LOG, encoding="utf-8", errors="replace") as log:
            found = re.findall(pattern, log.read())
        if len(found) >= count:
            return found
        time.sleep(0.1)
    raise SystemExit(f"The mail had {len(found)} of {count} matches for {pattern}.")


def start_sale():
    details = {
        "title": "The whole house",
        "neighborhood": "Elmwood",
        "description": "",
        "moving_day": str(datetime.date.today() + datetime.timedelta(days=364)),
        "directions": "12 Elm Street",
    }
    return call("sales/start", details=details, zone_name="UTC", currency="usd")


def list_longest_item(sale):
    item = {"title": "📦" * 80, "description": "📦" * 1000, "category": "other"}
    listing = {"details": item, "start": 1_000_000, "drop": 5_000, "lowest": 0.01}
    call("listing/add", sale_id=sale, listing=listing)


def start_largest_sale():
    sale = start_sale()
    for _ in range(300):
        list_longest_item(sale)
    return sale


def refusal_to_list(sale):
    try:
        list_longest_item(sale)
    except urllib.error.HTTPError as error:
        return json.load(error)["message"]
    return ""


def join_shopper(name):
    shopper = urllib.request.build_opener(urllib.request.HTTPCookieProcessor())
    account = {"name": name, "email": f"{name.lower()}@example.com", "password": LOGIN["password"]}
    earlier = len(wait_for_mail(CODE, 0))
    call("account/join", shopper, code=None, **account)
    call("account/join", shopper, code=wait_for_mail(CODE, earlier + 1)[-1], **account)
    return shopper


def disable(name):
    person = next(person for person in call("people/list") if person["name"] == name)
    call("people/set_disabled", id=person["id"], is_disabled=True)


def offers(sale):
    return [item["offer"] for item in call("browsing/sale_page", id=sale)["items"]]


def moving_day(sale):
    return call("sales/details_of", id=sale)["moving_day"]


def move_truck(sale, days_from_now):
    was = call("sales/details_of", id=sale)
    moved = was | {"moving_day": str(datetime.date.today() + datetime.timedelta(days=days_from_now))}
    call("sales/change", id=sale, edited={"was": was, "now": moved})


def count_promises(sales):
    return sum(line["promises"] for sale in sales for line in call("overview/of_sale", id=sale)["lines"])


def shop_at(sales):
    shopper = join_shopper("Bo")
    for sale in sales:
        day = moving_day(sale)
        for offer in offers(sale):
            call("promises/make", shopper, seen=offer, moving_day=day, figure=0.01)
    assert count_promises(sales) == 3000

    move_truck(sales[0], 7)
    assert len(wait_for_mail("is cut off", 300)) == 300

    bought = offers(sales[1])[0]
    call("buying/buy", shopper, seen=bought, moving_day=moving_day(sales[1]))
    call("hiding/hide", seen={"id": bought["id"], "details": bought["details"]})
    disable("Bo")
    assert count_promises(sales) == 0
    assert call("pickups/of_sale", id=sales[1])[0]["parcels"][0]["id"] == bought["id"]


def release_a_whole_sale(sale):
    hopeful, stranger = join_shopper("Cy"), join_shopper("Ed")
    day = moving_day(sale)
    for offer in offers(sale):
        call("promises/make", hopeful, seen=offer, moving_day=day, figure=0.01)
        call("buying/buy", stranger, seen=offer, moving_day=day)
        call("releasing/set_asking_out", stranger, item_id=offer["id"], is_asking=True)
    missed = [find["missed"] for find in call("finds/mine", hopeful)[0]["finds"]]
    for promise in missed:
        call("standing_by/choose", hopeful, seen=promise, moving_day=day, is_standing_by=True)
    move_truck(sale, 363)
    assert len(wait_for_mail("standing by for", 300)) == 300
    for promise in missed[200:]:
        call("standing_by/choose", hopeful, seen=promise, moving_day=day, is_standing_by=False)

    [buyer] = call("pickups/of_sale", id=sale)
    item_ids = [parcel["id"] for parcel in buyer["parcels"] if parcel["may_release"]]
    call("releasing/release", seen={"sale_id": sale, "buyer_id": buyer["id"], "item_ids": item_ids})
    assert call("pickups/of_sale", id=sale) == []
    assert count_promises([sale]) == 200
    for words, count in [("has released you", 300), ("is waiting again", 200), ("has ended", 100)]:
        assert len(wait_for_mail(words, count)) == count


def main():
    wait_for_server()
    call("account/sign_in", **LOGIN)
    sale = start_largest_sale()
    assert len(call("browsing/sale_page", id=sale)["items"]) == 300
    assert [line["price"] for line in call("overview/of_sale", id=sale)["lines"]] == [0.01] * 300
    assert call("browsing/open_sales", after=None)["sales"][0]["left"] == 300

    sales = [sale] + [start_largest_sale() for _ in range(9)]
    assert [card["left"] for card in call("sales/mine")] == [300] * 10
    shop_at(sales)
    release_a_whole_sale(sales[2])

    # What's taken down is still saved, so it makes no room.
    call("listing/take_down", seen=offers(sale)[0])
    assert "up to 3000 items" in refusal_to_list(sale)
    assert "up to 3000 items" in refusal_to_list(start_sale())


if __name__ == "__main__":
    settings = {"ADMIN_EMAIL": LOGIN["email"], "ADMIN_PASSWORD": LOGIN["password"], "SMTP": "log"}
    program, env = [os.environ["PROGRAM"]], os.environ | settings
    with open(LOG, "w") as log, subprocess.Popen(program, env=env, stderr=log) as server:
        try:
            main()
        finally:
            server.terminate()
