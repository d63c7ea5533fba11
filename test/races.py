#!/usr/bin/env python3
"""Sends three signings and a new offer at once, many times, to the built server's real threads."""
import collections
import concurrent.futures
import datetime
import http.cookiejar
import json
import os
import subprocess
import threading
import time
import urllib.error
import urllib.request

ROUNDS = 200
URL = os.environ["URL"]
MANAGER = {"email": "manager@example.com", "password": "a-long-password"}

# This is well after the current week, so that it doesn't end during the run.
WEEK = (datetime.date.today() - datetime.date(1969, 12, 29)).days // 7 + 3

browser = urllib.request.build_opener(
    urllib.request.ProxyHandler({}), urllib.request.HTTPCookieProcessor(http.cookiejar.CookieJar())
)


def call(export, **arguments):
    headers = {"content-type": "application/json", "origin": URL}
    request = urllib.request.Request(f"{URL}/_calls/{export}", json.dumps(arguments).encode(), headers)
    with browser.open(request, timeout=30) as reply:
        return json.load(reply)


def wait_for_server():
    for _ in range(300):
        try:
            return browser.open(f"{URL}/healthz", timeout=1).close()
        except OSError:
            time.sleep(0.1)
    raise SystemExit("the server didn't start")


def is_accepted(start, export, arguments):
    start.wait(timeout=30)
    try:
        call(export, **arguments)
        return True
    except urllib.error.HTTPError as refusal:
        body = refusal.read()
        assert export == "agreements/sign" and b"changed_elsewhere" in body, body
        return False


def race(pool, number, rivals, latecomer):
    """Returns how many of the signings were saved."""
    crates = [{"week": WEEK, "crates": 50}]
    crop = call("plans/add", typed={"name": f"Crop {number}", "need": crates})
    for grower in rivals:
        call("offers/add", crop_id=crop, grower_id=grower, typed={"crates": crates})
    revision = call("crops/get", id=crop)["revision"]

    signing = dict(crop_id=crop, revision=revision, crates=crates)
    calls = [("agreements/sign", signing | {"grower_id": grower}) for grower in rivals]
    calls.append(("offers/add", dict(crop_id=crop, grower_id=latecomer, typed={"crates": crates})))
    start = threading.Barrier(len(calls))
    accepted = list(pool.map(lambda sent: is_accepted(start, *sent), calls))

    # Only the first to arrive can be a signing, and whoever was told yes has signed.
    told_yes = [grower for grower, yes in zip(rivals, accepted) if yes]
    sources = call("crops/get", id=crop)["sources"]
    assert told_yes == [source["grower_id"] for source in sources if source["stage"] == "signed"]
    since = [next(iter(entry["event"])) for entry in call("crops/changes_since", id=crop, revision=revision)]
    assert since == ["offered"] + ["signed_out_of"] * len(told_yes) and len(told_yes) <= 1, since
    return len(told_yes)


settings = {"ADMIN_EMAIL": MANAGER["email"], "ADMIN_PASSWORD": MANAGER["password"]}
server = subprocess.Popen([os.environ["PROGRAM"]], env=os.environ | settings, stderr=subprocess.DEVNULL)
try:
    wait_for_server()
    call("account/sign_in", **MANAGER)
    *rivals, latecomer = [call("growers/add", profile={"name": name}) for name in "ABCD"]
    with concurrent.futures.ThreadPoolExecutor(4) as pool:
        signings = collections.Counter(race(pool, number, rivals, latecomer) for number in range(ROUNDS))
    print(f"A signing came first in {signings[1]} rounds, and the new offer in {signings[0]}.")
    assert signings[1] > 0
finally:
    server.kill()
    server.wait()
