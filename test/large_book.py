#!/usr/bin/env python3
"""Fills the built server with more than a hypermarket would, beside the sample. After a restart,
it clears the sample and reads the rest back."""
import datetime
import http.cookiejar
import json
import os
import subprocess
import time
import urllib.request

CROPS, GROWERS, OFFERS_PER_CROP, SIGNED_PER_CROP, WEEKS = 60, 150, 15, 3, 53
URL = os.environ["URL"]
MANAGER = {"email": "manager@example.com", "password": "a-long-password"}

# The seasons start well after the current week, so that none of them ends during the run.
FIRST_WEEK = (datetime.date.today() - datetime.date(1969, 12, 29)).days // 7 + 3

browser = urllib.request.build_opener(
    urllib.request.ProxyHandler({}), urllib.request.HTTPCookieProcessor(http.cookiejar.CookieJar())
)


def call(export, **arguments):
    headers = {"content-type": "application/json", "origin": URL}
    request = urllib.request.Request(f"{URL}/_calls/{export}", json.dumps(arguments).encode(), headers)
    with browser.open(request, timeout=30) as reply:
        return json.load(reply)


def start():
    settings = {"ADMIN_EMAIL": MANAGER["email"], "ADMIN_PASSWORD": MANAGER["password"]}
    server = subprocess.Popen([os.environ["PROGRAM"]], env=os.environ | settings, stderr=subprocess.DEVNULL)
    for _ in range(300):
        try:
            browser.open(f"{URL}/healthz", timeout=1).close()
            return server
        except OSError:
            time.sleep(0.1)
    server.kill()
    raise SystemExit("the server didn't start")


def cells(crates):
    return [{"week": FIRST_WEEK + i, "crates": crates} for i in range(WEEKS)]


def decide(export, crop, grower, crates, **more):
    revision = call("crops/get", id=crop)["revision"]
    call(export, crop_id=crop, grower_id=grower, revision=revision, crates=cells(crates), **more)


def move(crop, grower):
    seen = call("dossiers/get", crop_id=crop, grower_id=grower)["seen"]
    call("offers/move_harvest", seen=seen, shift={"direction": "later", "weeks": 12})


def change(export, edit, **ids):
    saved = call(f"{export}/form", **ids)
    call(f"{export}/update", **ids, change={"was": saved, "now": saved | edit})


def fill():
    call("sample/load")
    growers = [call("growers/add", profile={"name": f"Farm {i} ".ljust(100, "é"), "town": "œ-" * 50}) for i in range(GROWERS)]
    for i in range(CROPS):
        crop = call("plans/add", typed={"name": f"Crop {i}", "need": cells(99_999)})
        offering = [growers[(i * 7 + j) % GROWERS] for j in range(OFFERS_PER_CROP)]
        for grower in offering:
            call("offers/add", crop_id=crop, grower_id=grower, typed={"crates": cells(99_999), "price": 10_000})
        for grower in offering[:SIGNED_PER_CROP]:
            decide("agreements/sign", crop, grower, 50_000)
        for grower in offering[:SIGNED_PER_CROP]:
            decide("agreements/amend", crop, grower, 20_000, reason="x" * 2_000, can_still_supply=False)
        move(crop, offering[-1])
        change("offers", {"price": "9999,99"}, crop_id=crop, grower_id=offering[-1])
        change("plans", {"name": f"Crop {i} ".ljust(100, "é"), "crate": "é" * 100}, id=crop)


def check():
    began = time.monotonic()
    call("sample/clear")
    print(f"Clearing the sample took {time.monotonic() - began:.2f} s.")
    began = time.monotonic()
    crops = call("overview/get")["current"]
    print(f"The overview took {time.monotonic() - began:.2f} s.")
    sources = [source for crop in crops for source in crop["sources"]]
    signed = sum(count for source in sources for _, count in source["agreed"]["crates"])
    assert (len(crops), len(sources)) == (CROPS, CROPS * OFFERS_PER_CROP)
    assert signed == CROPS * SIGNED_PER_CROP * WEEKS * 20_000
    offered = sum(count for source in sources for _, count in source["offered"]["crates"])
    assert offered == signed + CROPS * (OFFERS_PER_CROP - SIGNED_PER_CROP) * WEEKS * 99_999
    starts = [min(week for week, _ in source["offered"]["crates"]) for source in sources]
    assert starts.count(FIRST_WEEK + 12) == CROPS
    assert len(call("growers/list")) == GROWERS
    prices = [entry.get("prices", {}).get("now") for entry in call("crops/story", id=crops[0]["crop_id"])]
    assert prices == [None, 9999.99] + [10_000] * (1 + 2 * SIGNED_PER_CROP + OFFERS_PER_CROP) + [None], prices


for work in [fill, check]:
    running = start()
    try:
        call("account/sign_in", **MANAGER)
        work()
    finally:
        running.kill()
        running.wait()
