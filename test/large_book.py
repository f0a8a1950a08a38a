#!/usr/bin/env python3
"""Fills the built server with a large agency's book, runs each query, and checks each count."""
import datetime
import http.cookiejar
import json
import os
import pathlib
import random
import re
import subprocess
import time
import urllib.error
import urllib.request

NURSES, SITTINGS, EMPLOYERS, OFFERS, REPORTS = 2000, 500, 200, 3000, 6000
LEVELS = ["n5", "n4", "n3", "n2", "n1"]
ADMIN = {"email": "admin@example.com", "password": "a-long-test-password"}
SOURCE = pathlib.Path(__file__).resolve().parent.parent / "src"
URL = os.environ["URL"].rstrip("/")

browser = urllib.request.build_opener(
    urllib.request.ProxyHandler({}), urllib.request.HTTPCookieProcessor(http.cookiejar.CookieJar())
)
rng = random.Random(1)


def call(export, **arguments):
    headers = {"content-type": "application/json", "origin": URL}
    request = urllib.request.Request(f"{URL}/_calls/{export}", json.dumps(arguments).encode(), headers)
    with browser.open(request, timeout=30) as reply:
        return json.loads(reply.read() or "null")


def wait_for_server():
    for _ in range(300):
        try:
            return browser.open(f"{URL}/healthz", timeout=5).close()
        except OSError:
            time.sleep(0.1)
    raise SystemExit("The server didn't start.")


def after(day, days):
    return str(datetime.date.fromisoformat(day) + datetime.timedelta(days))


def add_sitting(number, today):
    held_on = after(today, rng.randrange(-900, 500, 7))
    details = {
        "exam": "JLPT",
        "level": rng.choice(LEVELS),
        "place": f"Hall {number}",
        "closes_on": after(held_on, -90),
        "held_on": held_on,
        "results_on": after(held_on, 50),
    }
    return call("sittings/add", details=details), details


def fill(today):
    """Returns the sittings by id, and the news that's confirmed for each nurse and sitting."""
    for number in range(NURSES):
        call("people/invite", name=f"Nurse {number}", email=f"n{number}@example.com", role="nurse")
    nurses = [person["id"] for person in call("people/list") if person["role"] == "nurse"]
    sittings = dict(add_sitting(number, today) for number in range(SITTINGS))
    employers = [
        call("employers/add", details={"name": f"Hospital {number}", "city": "Osaka"})
        for number in range(EMPLOYERS)
    ]
    for _ in range(OFFERS):
        deadline = after(today, rng.randrange(-30, 300))
        terms = {"position": "Nurse", "level": rng.choice(LEVELS), "deadline": deadline}
        call("offers/add", nurse_id=rng.choice(nurses), employer_id=rng.choice(employers), terms=terms)

    news = {}
    for nurse, sitting in rng.sample([(n, s) for n in nurses for s in sittings], REPORTS):
        is_out = sittings[sitting]["results_on"] <= after(today, 1)
        if is_out and sittings[sitting]["results_on"] > today:
            continue  # Midnight may come while this runs.
        news[nurse, sitting] = rng.choice(["passed", "failed", "failed"]) if is_out else "registered"
        call("reviews/record", nurse_id=nurse, sitting_id=sitting, news=news[nurse, sitting], note="")
    return sittings, news


def chances(offer, sittings, news, today):
    """Returns None if the offer is met."""
    terms, days = offer["terms"], set()
    for sitting_id, sitting in sittings.items():
        if LEVELS.index(sitting["level"]) < LEVELS.index(terms["level"]):
            continue
        if sitting["results_on"] > terms["deadline"]:
            continue
        known = news.get((offer["nurse_id"], sitting_id))
        if known == "passed":
            return None
        if today <= sitting["closes_on"] or (known == "registered" and today <= sitting["results_on"]):
            days.add(sitting["held_on"])
    return len(days)


def run_every_query(nurse_id):
    """Finds the queries in src/, so that a new one also has to fit a request's memory and time."""
    refused = []
    for file in sorted(SOURCE.glob("*.stet")):
        for name, parameters in re.findall(r"export query (\w+)\(([^)]*)\)", file.read_text()):
            export, start = f"{file.stem}/{name}", time.monotonic()
            try:
                call(export, **({"nurse_id": nurse_id} if "nurse_id" in parameters else {}))
            except urllib.error.HTTPError as error:
                refused.append((export, error.code))
            print(f"{export} took {(time.monotonic() - start) * 1000:.0f} ms")
    assert not refused, refused


def check(sittings, news):
    found, offers = call("more_time/list"), call("records/all_offers")
    today = found["today"]
    if call("sittings/calendar")["today"] != today:
        return check(sittings, news)

    expected = {it["offer"]["id"]: chances(it["offer"], sittings, news, today) for it in offers}
    assert len(expected) == OFFERS and {None, 0, 1, 2} <= set(expected.values())
    for listed in offers:
        outlook = listed["outlook"]
        shown = None if outlook["standing"] == "met" else outlook["chances"]
        assert shown == expected[listed["offer"]["id"]], listed
    to_ask = {it["listed"]["offer"]["id"] for it in found["cases"] if it["urgency"] != "ask_soon"}
    assert to_ask == {offer_id for offer_id, count in expected.items() if count == 0}


settings = {"ADMIN_EMAIL": ADMIN["email"], "ADMIN_PASSWORD": ADMIN["password"], "SMTP": "log"}
with open("server.log", "w") as log:
    server = subprocess.Popen([os.environ["PROGRAM"]], env=os.environ | settings, stdout=log, stderr=log)
try:
    wait_for_server()
    call("account/sign_in", **ADMIN)
    sittings, news = fill(call("sittings/calendar")["today"])
    run_every_query(nurse_id=next(iter(news))[0])
    check(sittings, news)
finally:
    server.terminate()
    server.wait()
