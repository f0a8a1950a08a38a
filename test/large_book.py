#!/usr/bin/env python3
"""Fills the built server with a large agency's book, runs each query, and checks each count, warning and plan."""
import datetime
import http.cookiejar
import json
import os
import pathlib
import random
import re
import subprocess
import time
import urllib.error
import urllib.request

NURSES, SITTINGS, EMPLOYERS, OFFERS, REPORTS = 2000, 500, 200, 3000, 6000
LEVELS = ["n5", "n4", "n3", "n2", "n1"]
ADMIN = {"email": "admin@example.com", "password": "a-long-test-password"}
SOURCE = pathlib.Path(__file__).resolve().parent.parent / "src"
URL = os.environ["URL"].rstrip("/")

browser = urllib.request.build_opener(
    urllib.request.ProxyHandler({}), urllib.request.HTTPCookieProcessor(http.cookiejar.CookieJar())
)
rng = random.Random(1)
jlpt_only = set()  # The ids of the employers whose box is ticked.


def call(export, **arguments):
    headers = {"content-type": "application/json", "origin": URL}
    request = urllib.request.Request(f"{URL}/_calls/{export}", json.dumps(arguments).encode(), headers)
    with browser.open(request, timeout=30) as reply:
        return json.loads(reply.read() or "null")


def wait_for_server():
    for _ in range(300):
        try:
            return browser.open(f"{URL}/healthz", timeout=5).close()
        except OSError:
            time.sleep(0.1)
    raise SystemExit("The server didn't start.")


def after(day, days):
    return str(datetime.date.fromisoformat(day) + datetime.timedelta(days))


def add_sitting(number, today):
    held_on = after(today, rng.randrange(-900, 500, 7))
    details = {
        "exam": "NAT-TEST" if number % 3 == 0 else "JLPT",
        "level": rng.choice(LEVELS),
        "place": f"Hall {number}",
        "closes_on": after(held_on, -90),
        "held_on": held_on,
        "results_on": after(held_on, 50),
    }
    return call("sittings/add", details=details), details


def is_recorded(nurse, sitting, news):
    """Returns False if it's refused as the nurse's second pass or fail for one exam day."""
    try:
        call("reviews/record", nurse_id=nurse, sitting_id=sitting, news=news, note="")
    except urllib.error.HTTPError as error:
        if b"Nobody can sit both" not in error.read():
            raise
        return False
    return True


def fill(today):
    """Returns the sittings by id, and the news that's confirmed for each nurse and sitting."""
    for number in range(NURSES):
        call("people/invite", name=f"Nurse {number}", email=f"n{number}@example.com", role="nurse")
    nurses = [person["id"] for person in call("people/list") if person["role"] == "nurse"]
    sittings = dict(add_sitting(number, today) for number in range(SITTINGS))
    employers = [
        call("employers/add", details={"name": f"Hospital {number}", "city": "Osaka"})
        for number in range(EMPLOYERS)
    ]
    for _ in range(OFFERS):
        deadline = after(today, rng.randrange(-30, 300))
        terms = {"position": "Nurse", "level": rng.choice(LEVELS), "deadline": deadline}
        call("offers/add", nurse_id=rng.choice(nurses), employer_id=rng.choice(employers), terms=terms)

    news, days_sat = {}, set()
    for nurse, sitting in rng.sample([(n, s) for n in nurses for s in sittings], REPORTS):
        is_out = sittings[sitting]["results_on"] <= after(today, 1)
        if is_out and sittings[sitting]["results_on"] > today:
            continue  # Midnight may come while this runs.
        heard = rng.choice(["passed", "failed", "failed"]) if is_out else "registered"
        day_sat = (nurse, sittings[sitting]["held_on"])
        is_second = is_out and day_sat in days_sat
        assert is_recorded(nurse, sitting, heard) != is_second
        if not is_second:
            news[nurse, sitting] = heard
        if is_out:
            days_sat.add(day_sat)
    tick(set(employers[::3]))
    put_off_a_missed_exam(nurses, today)
    owe_a_result(nurses[::2], sittings, news, today)
    return sittings, news


def set_box(employer, is_ticked):
    was, now = (employer["details"] | {"is_jlpt_only": it} for it in (not is_ticked, is_ticked))
    call("employers/update", id=employer["id"], change={"was": was, "now": now})


def tick(ids):
    """Ticks every employer's box, and then unticks all but these."""
    everyone = call("employers/list")
    for employer in everyone:
        set_box(employer, True)
    others, start = [it for it in everyone if it["id"] not in ids], time.monotonic()
    for employer in others:
        set_box(employer, False)
    print(f"Unticking a box took {(time.monotonic() - start) * 1000 / len(others):.0f} ms")
    jlpt_only.update(ids)


def is_accepted(sitting, employer_id):
    return sitting["exam"] == "JLPT" or employer_id not in jlpt_only


def record_and_move(nurses, news, details, **dates):
    """Records this news for each nurse in a new sitting, and then gives it these dates."""
    sitting, moved = call("sittings/add", details=details), details | dates
    for nurse in nurses:
        call("reviews/record", nurse_id=nurse, sitting_id=sitting, news=news, note="")
    start = time.monotonic()
    call("sittings/update", id=sitting, change={"was": details, "now": moved})
    print(f"Moving a sitting with {len(nurses)} reports took {(time.monotonic() - start) * 1000:.0f} ms")
    return sitting, moved


def held_lately(place, today):
    """No other sitting is on this exam day."""
    dates = {"closes_on": after(today, -90), "held_on": after(today, -10), "results_on": after(today, 40)}
    return {"exam": "JLPT", "level": "n1", "place": place} | dates


def put_off_a_missed_exam(nurses, today):
    sitting, _ = record_and_move(nurses, "missed", held_lately("Cebu", today), held_on=after(today, 10))
    for nurse in nurses[::200] + nurses[-1:]:
        entries = call("records/of_nurse", nurse_id=nurse)["entries"]
        [report] = [it["result"] for it in entries if it["sitting"]["id"] == sitting]
        assert (report["review"], report["reason"]) == ("sent_back", "The exam was put off."), report


def owe_a_result(nurses, sittings, news, today):
    sitting, details = record_and_move(nurses, "registered", held_lately("Davao", today), results_on=after(today, -5))
    sittings[sitting] = details
    news.update({(nurse, sitting): "registered" for nurse in nurses})


def warnings_for(case, sittings, news, today):
    """The earliest results day of an owed result that's in time, and of one that beats the date to ask for."""
    offer = case["listed"]["offer"]
    deadline, suggested = offer["terms"]["deadline"], results_day(case.get("helpful")) or "9999"
    owed = [
        sitting["results_on"]
        for sitting_id, sitting in sittings.items()
        if news.get((offer["nurse_id"], sitting_id)) == "registered"
        and is_accepted(sitting, offer["employer_id"])
        and LEVELS.index(sitting["level"]) >= LEVELS.index(offer["terms"]["level"])
        and sitting["results_on"] < today
    ]
    in_time, sooner = [it for it in owed if it <= deadline], [it for it in owed if deadline < it < suggested]
    return min(in_time, default=None), min(sooner, default=None)


def results_day(entry):
    return entry and entry["sitting"]["details"]["results_on"]


def chances(offer, sittings, news, today):
    """Returns None if the offer is met."""
    terms, days = offer["terms"], set()
    for sitting_id, sitting in sittings.items():
        if LEVELS.index(sitting["level"]) < LEVELS.index(terms["level"]):
            continue
        if sitting["results_on"] > terms["deadline"] or not is_accepted(sitting, offer["employer_id"]):
            continue
        known = news.get((offer["nurse_id"], sitting_id))
        if known == "passed":
            return None
        if today <= sitting["closes_on"] or (known == "registered" and today <= sitting["results_on"]):
            days.add(sitting["held_on"])
    return len(days)


def picks(nurse, goals, sittings, news, today):
    """The id of the sitting for each exam day. A goal is an employer, a level, a deadline, and the one that's hoped for."""
    ranked = {}
    for sitting_id, sitting in sittings.items():
        is_booked = news.get((nurse, sitting_id)) == "registered"
        if today > sitting["held_on" if is_booked else "closes_on"]:
            continue
        height, out = LEVELS.index(sitting["level"]), sitting["results_on"]
        served = [
            out <= deadline
            for employer_id, level, deadline, hoped in goals
            if is_accepted(sitting, employer_id) and LEVELS.index(level) <= height and out <= hoped
        ]
        if served:
            hall = int(sitting["place"].split()[1])
            rank = (-sum(served), -len(served), not is_booked, height, sitting["closes_on"], sitting["exam"], hall, sitting_id)
            ranked.setdefault(sitting["held_on"], []).append(rank)
    return [min(ranks)[-1] for ranks in ranked.values()]


def check_registrations(listed, offers, cases, sittings, news):
    today, goals = listed["today"], {}
    to_ask = [it for it in cases if it["urgency"] != "ask_soon"]
    suggested = {it["listed"]["offer"]["id"]: results_day(it.get("helpful")) for it in to_ask}
    for offer in (it["offer"] for it in offers if it["outlook"]["standing"] != "met"):
        level, deadline = offer["terms"]["level"], offer["terms"]["deadline"]
        hoped = suggested.get(offer["id"]) or deadline
        goals.setdefault(offer["nurse_id"], []).append((offer["employer_id"], level, deadline, hoped))

    lines = {(nurse, it) for nurse in goals for it in picks(nurse, goals[nurse], sittings, news, today)}
    steps = {(row["nurse_id"], it["sitting"]["id"]): row["reasons"]["step"] for it in listed["groups"] for row in it["rows"]}
    assert {"register", "switch"} <= set(steps.values()) and steps.keys() <= lines
    assert {line for line, step in steps.items() if step != "booked"} == lines - news.keys()
    print(f"The list of registrations has {len(steps)} rows")


def remind_the_largest_group():
    """Nobody here has used their invitation, so each is skipped."""
    group = max(call("registrations/list")["groups"], key=lambda it: len(it["rows"]))
    start = time.monotonic()
    tally = call("reminders/send", sitting_id=group["sitting"]["id"])
    print(f"Going through {tally['skipped']} nurses to remind took {(time.monotonic() - start) * 1000:.0f} ms")
    assert tally == {"reminded": 0, "skipped": sum(it["reasons"]["step"] != "booked" for it in group["rows"])}


def run_every_query(nurse_id):
    """Finds the queries in src/, so that a new one also has to fit a request's memory and time."""
    refused = []
    for file in sorted(SOURCE.glob("*.stet")):
        for name, parameters in re.findall(r"export query (\w+)\(([^)]*)\)", file.read_text()):
            export, start = f"{file.stem}/{name}", time.monotonic()
            try:
                call(export, **({"nurse_id": nurse_id} if "nurse_id" in parameters else {}))
            except urllib.error.HTTPError as error:
                refused.append((export, error.code))
            print(f"{export} took {(time.monotonic() - start) * 1000:.0f} ms")
    assert not refused, refused


def check(sittings, news):
    found, offers, listed_lines = call("more_time/list"), call("records/all_offers"), call("registrations/list")
    today = found["today"]
    if call("sittings/calendar")["today"] != today:
        return check(sittings, news)

    expected = {it["offer"]["id"]: chances(it["offer"], sittings, news, today) for it in offers}
    assert len(expected) == OFFERS and {None, 0, 1, 2} <= set(expected.values())
    for listed in offers:
        outlook = listed["outlook"]
        shown = None if outlook["standing"] == "met" else outlook["chances"]
        assert shown == expected[listed["offer"]["id"]], listed
    to_ask = {it["listed"]["offer"]["id"] for it in found["cases"] if it["urgency"] != "ask_soon"}
    assert to_ask == {offer_id for offer_id, count in expected.items() if count == 0}

    warnings = [(results_day(it.get("reprieve")), results_day(it.get("sooner"))) for it in found["cases"]]
    assert any(it[0] for it in warnings) and any(it[1] for it in warnings)
    assert warnings == [warnings_for(it, sittings, news, today) for it in found["cases"]]
    check_registrations(listed_lines, offers, found["cases"], sittings, news)


settings = {"ADMIN_EMAIL": ADMIN["email"], "ADMIN_PASSWORD": ADMIN["password"], "SMTP": "log"}
with open("server.log", "w") as log:
    server = subprocess.Popen([os.environ["PROGRAM"]], env=os.environ | settings, stdout=log, stderr=log)
try:
    wait_for_server()
    call("account/sign_in", **ADMIN)
    sittings, news = fill(call("sittings/calendar")["today"])
    run_every_query(nurse_id=next(iter(news))[0])
    check(sittings, news)
    remind_the_largest_group()
finally:
    server.terminate()
    server.wait()
