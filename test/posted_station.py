#!/usr/bin/env python3
"""Runs the built program on a month at a large station, where everyone is posted to a vehicle."""
import json
import os
import random
import subprocess
import time
import urllib.request
from datetime import datetime, timedelta

TOKEN = "a token for the posted station"
DAYS, FLIGHTS_A_DAY, VEHICLES, WATCHES, WATCH_SIZE = 31, 300, 8, 3, 20
rng = random.Random(1)


def call(method, path, body=None):
    request = urllib.request.Request(
        os.environ["URL"] + path,
        None if body is None else json.dumps(body).encode(),
        {"authorization": f"Bearer {TOKEN}", "content-type": "application/json"},
        method=method,
    )
    with urllib.request.urlopen(request, timeout=60) as reply:
        return None if reply.status == 204 else json.load(reply)


def at(minutes):
    return (datetime(2027, 3, 1) + timedelta(minutes=minutes)).isoformat() + "Z"


def period(start, minutes):
    return {"starts_at": at(start), "ends_at": at(start + minutes)}


def report(path, more=""):
    began = time.monotonic()
    items = call("GET", f"{path}?from={at(0)}&until={at(DAYS * 1440)}{more}")["items"]
    seconds = time.monotonic() - began
    print(f"{path}{more}: {len(items)} items in {seconds:.2f} s", flush=True)
    assert seconds < 10
    return items


def wait_until_up():
    for _ in range(300):
        try:
            return call("GET", "/levels")
        except OSError:
            time.sleep(0.1)
    raise SystemExit("the server didn't start")


def seats_of(vehicle):
    return [f"driver-{vehicle % 2}", "turret", "hose"]


def enter_station():
    for category in range(1, 8):
        call("PUT", f"/levels/{category}", {
            "vehicles": category, "water_liters": 9000 * category, "foam_liters": 600 * category,
            "standby_minutes_before": 15, "standby_minutes_after": 15,
        })

    for vehicle in range(1, VEHICLES + 1):
        call("POST", "/vehicles", {
            "call_sign": f"Crash {vehicle}",
            "water_liters": rng.randrange(5000, 17_000),
            "foam_liters": rng.randrange(300, 1500),
            "seats": seats_of(vehicle),
        })

    # A watch is spread over all of the vehicles, so half of them are one short.
    for watch in range(WATCHES):
        for number in range(WATCH_SIZE):
            vehicle = 1 + number % VEHICLES
            skills = [skill for skill in ["driver-0", "driver-1", "turret", "hose"] if rng.random() < 0.4]
            skills.append(seats_of(vehicle)[number // VEHICLES])
            person = call("POST", "/firefighters", {"name": f"F {number}", "qualifications": skills})["id"]
            call("POST", f"/vehicles/{vehicle}/postings", {"firefighter_ids": [person], **period(0, DAYS * 1440)})
            for day in range(watch, DAYS, WATCHES):
                call("POST", f"/firefighters/{person}/shifts", period(day * 1440, 1440))


def enter_flights():
    call("POST", "/flights/import", {"flights": [
        {
            "number": f"AB {number}",
            "scheduled_at": at(number // FLIGHTS_A_DAY * 1440 + rng.randrange(15, 1425)),
            "category": rng.choices(range(1, 8), [40] * 5 + [4, 1])[0],
        }
        for number in range(DAYS * FLIGHTS_A_DAY)
    ]})


def enter_bookings():
    for day in range(DAYS):
        on_watch = 1 + day % WATCHES * WATCH_SIZE + rng.randrange(WATCH_SIZE)
        for path in [f"/vehicles/{1 + day % VEHICLES}", f"/firefighters/{on_watch}"]:
            asked = f"from={at(day * 1440)}&until={at((day + 1) * 1440)}&minutes=30"
            window = call("GET", f"{path}/windows?{asked}")["items"][0]
            call("POST", f"{path}/bookings", {**window, "reason": "planned"})


def check_reports():
    assert any(spell["moves"] for spell in report("/assignments"))
    flights = report("/coverage")
    assert len(flights) == DAYS * FLIGHTS_A_DAY
    assert any(flight["is_covered"] and flight["most_moved"] for flight in flights)


def minutes_in(periods):
    def minute(moment):
        return (datetime.fromisoformat(moment[:-1]) - datetime(2027, 3, 1)) // timedelta(minutes=1)

    return {n for each in periods for n in range(minute(each["starts_at"]), minute(each["ends_at"]))}


def check_windows():
    """The limit leaves out just the times at which removing them does move somebody."""
    left_out = set()
    for path in ["/firefighters/1", "/vehicles/1"]:
        offered = minutes_in(report(f"{path}/windows"))
        quiet = minutes_in(report(f"{path}/windows", "&max_moves=0"))
        call("DELETE", path)
        assert quiet == offered - minutes_in(spell for spell in report("/assignments") if spell["moves"])
        left_out |= offered - quiet
    assert left_out


server = subprocess.Popen([os.environ["PROGRAM"]], env={**os.environ, "ADMIN_TOKEN": TOKEN})
try:
    wait_until_up()
    enter_station()
    enter_flights()
    enter_bookings()
    check_reports()
    check_windows()
finally:
    server.terminate()
    server.wait()
