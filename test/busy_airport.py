#!/usr/bin/env python3
"""Runs the built program on a month at the busiest of airports, with the largest fleet allowed."""
import json
import os
import random
import subprocess
import time
import urllib.error
import urllib.request
from concurrent.futures import ThreadPoolExecutor
from datetime import datetime, timedelta

TOKEN = "a token for the busy airport"
DAYS, FLIGHTS_A_DAY, VEHICLES, WATCHES = 31, 2500, 20, 3
WATCH_SIZE = 36  # Enough for about half of the fleet, which gives the search the most to choose from.
rng = random.Random(1)


def call(method, path, body=None):
    request = urllib.request.Request(
        os.environ["URL"] + path,
        None if body is None else json.dumps(body).encode(),
        {"authorization": f"Bearer {TOKEN}", "content-type": "application/json"},
        method=method,
    )
    try:
        with urllib.request.urlopen(request, timeout=60) as reply:
            return reply.status, None if reply.status == 204 else json.load(reply)
    except urllib.error.HTTPError as reply:
        return reply.code, reply.read()


def ok(method, path, body=None):
    status, reply = call(method, path, body)
    assert status in (200, 201), (method, path, status, reply)
    return reply


def at(minutes):
    return (datetime(2027, 3, 1) + timedelta(minutes=minutes)).strftime("%Y-%m-%dT%H:%M:%S.000Z")


def report(path, more=""):
    began = time.monotonic()
    items = ok("GET", f"{path}?from={at(0)}&until={at(DAYS * 1440)}{more}")["items"]
    print(f"{path}{more}: {len(items)} items in {time.monotonic() - began:.1f} s", flush=True)
    return items


def wait_until_up():
    for _ in range(300):
        try:
            return ok("GET", "/levels")
        except OSError:
            time.sleep(0.1)
    raise SystemExit("the server didn't start")


def set_levels(most_vehicles=10):
    for category in range(1, 11):
        vehicles = min(category, most_vehicles)
        ok("PUT", f"/levels/{category}", {
            "vehicles": vehicles, "water_liters": 10_000 * vehicles, "foam_liters": 800 * vehicles,
            "standby_minutes_before": 15, "standby_minutes_after": 15,
        })


def enter_station():
    set_levels()
    for number in range(VEHICLES):
        ok("POST", "/vehicles", {
            "call_sign": f"Crash {number}",
            "water_liters": rng.randrange(3000, 17_000),
            "foam_liters": rng.randrange(200, 1500),
            "seats": [f"driver-{number % 3}", "turret"] + ["hose"] * rng.randrange(1, 3),
        })

    for number in range(WATCHES * WATCH_SIZE):
        skills = [skill for skill in ["driver-0", "driver-1", "driver-2", "turret"] if rng.random() < 0.3]
        person = ok("POST", "/firefighters", {"name": f"F {number}", "qualifications": skills + ["hose"]})
        for day in range(number % WATCHES - 1, DAYS + 1, WATCHES):
            late = rng.randrange(240) if rng.random() < 0.2 else 0
            ok("POST", f"/firefighters/{person['id']}/shifts", {
                "starts_at": at(day * 1440 + late), "ends_at": at((day + 1) * 1440),
            })


def enter_flights():
    flights = [
        {
            "number": f"AB {number}",
            "scheduled_at": at(number // FLIGHTS_A_DAY * 1440 + rng.randrange(120, 1440)),
            "category": rng.choices(range(1, 11), [20] * 8 + [2, 1])[0],
        }
        for number in range(DAYS * FLIGHTS_A_DAY)
    ]
    for first in range(0, len(flights), 10_000):
        ok("POST", "/flights/import", {"flights": flights[first:first + 10_000]})


def check_reports():
    for spell in report("/assignments"):
        people = [person for crew in spell["crews"] for person in crew["firefighter_ids"]]
        assert len(people) == len(set(people)), spell

    flights = report("/coverage")
    assert len(flights) == DAYS * FLIGHTS_A_DAY
    short = [item["flight"]["id"] for item in report("/shortfalls")]
    assert short and short == [item["flight"]["id"] for item in flights if not item["is_covered"]]
    assert report("/firefighters/1/windows")
    return short


def check_bookings(short_before):
    window = max(report("/vehicles/1/windows"), key=lambda window: (
        datetime.fromisoformat(window["ends_at"][:-1]) - datetime.fromisoformat(window["starts_at"][:-1])
    ))
    booking = {**window, "reason": "annual service"}
    ok("POST", "/vehicles/1/bookings", booking)

    # The rest of the fleet asks for the same window at once, and can't all have it.
    with ThreadPoolExecutor(4) as pool:
        statuses = list(pool.map(
            lambda vehicle: call("POST", f"/vehicles/{vehicle}/bookings", booking)[0],
            range(2, VEHICLES + 1),
        ))
    assert set(statuses) == {201, 409}, statuses
    assert [item["flight"]["id"] for item in report("/shortfalls")] == short_before

    month = {"starts_at": at(0), "ends_at": at(DAYS * 1440), "reason": "rebuild"}
    status, reply = call("POST", "/vehicles/2/bookings", month)
    assert status == 409 and b"no_window" in reply, (status, reply)


def check_changes():
    """A recruit's course grows to the whole month at both ends, while another booking is cut short."""
    month = {"starts_at": at(0), "ends_at": at(DAYS * 1440)}
    recruit = ok("POST", "/firefighters", {"name": "Recruit", "qualifications": ["hose"]})
    ok("POST", f"/firefighters/{recruit['id']}/shifts", month)
    course = ok("POST", f"/firefighters/{recruit['id']}/bookings", {
        "starts_at": at(15 * 1440 + 30), "ends_at": at(15 * 1440 + 90), "reason": "basic training",
    })
    path = f"/bookings/{course['id']}"
    status, reply = call("PATCH", path, month)
    assert status == 409 and b"no_window" in reply, (status, reply)

    # It can only have the month while no flight is short.
    set_levels(most_vehicles=3)
    other = next(booking for booking in ok("GET", "/bookings")["items"] if booking != course)
    began, end = time.monotonic(), datetime.fromisoformat(other["ends_at"][:-1])
    with ThreadPoolExecutor(1) as pool:
        growing = pool.submit(ok, "PATCH", path, month)
        while not growing.done():
            end -= timedelta(microseconds=1)
            ok("PATCH", f"/bookings/{other['id']}", {"ends_at": end.isoformat() + "Z"})
    assert growing.result() == {**course, **month}
    print(f"a change to a whole month: {time.monotonic() - began:.1f} s", flush=True)
    assert report("/shortfalls") == []
    set_levels()


def check_postings():
    """Each watch is posted to ten of the vehicles."""
    def cover():
        return [item["shortfalls"] for item in report("/coverage")], report("/vehicles/1/windows")

    before, saved = cover(), []
    for vehicle in range(1, 11):
        saved += ok("POST", f"/vehicles/{vehicle}/postings", {
            "firefighter_ids": [1 + n for n in range(WATCHES * WATCH_SIZE) if 1 + n // WATCHES % 10 == vehicle],
            "starts_at": at(0), "ends_at": at(DAYS * 1440),
        })["items"]

    assert cover() == before
    assert any(spell["moves"] for spell in report("/assignments"))
    assert report("/vehicles/1/windows", "&max_moves=0") not in ([], before[1])
    for posting in saved:
        assert call("DELETE", f"/postings/{posting['id']}")[0] == 204


def stagger_shifts():
    """Everyone arrives and leaves at a second of their own, so the crews change far more often."""
    page = ok("GET", "/shifts?limit=500")
    shifts = page["items"]
    while "next" in page:
        page = ok("GET", f"/shifts?limit=500&after={page['next']}")
        shifts += page["items"]
    for shift in shifts:
        ok("PATCH", f"/shifts/{shift['id']}", {
            edge: (
                datetime.fromisoformat(shift[edge][:-1]) + timedelta(seconds=rng.randrange(900))
            ).isoformat() + "Z"
            for edge in ["starts_at", "ends_at"]
        })


def check_fleet_of_one_make():
    for vehicle in range(1, VEHICLES + 1):
        ok("PATCH", f"/vehicles/{vehicle}", {
            "water_liters": 12_000, "foam_liters": 1500, "seats": ["driver-0", "driver-1", "turret"],
        })
    assert len(report("/coverage")) == DAYS * FLIGHTS_A_DAY
    assert report("/vehicles/1/windows")


server = subprocess.Popen([os.environ["PROGRAM"]], env={**os.environ, "ADMIN_TOKEN": TOKEN})
try:
    wait_until_up()
    enter_station()
    enter_flights()
    check_bookings(check_reports())
    check_changes()
    check_postings()
    stagger_shifts()
    check_fleet_of_one_make()
finally:
    server.terminate()
    server.wait()
