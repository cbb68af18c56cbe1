#!/usr/bin/env python3
"""Runs the built program on a month at the busiest of airports, with the largest fleet allowed."""
import random
import time
from concurrent.futures import ThreadPoolExecutor
from datetime import timedelta

from service import (
    DAY, MONTH, add_firefighter, add_vehicle, at, call, listed, ok, parse_time, period, report, running, set_level,
)

DAYS, FLIGHTS_A_DAY, VEHICLES, WATCHES = 31, 2500, 20, 3
WATCH_SIZE = 36  # Enough for about half of the fleet, which gives the search the most to choose from.
rng = random.Random(1)


def set_levels(most_vehicles=10):
    for category in range(1, 11):
        vehicles = min(category, most_vehicles)
        set_level(category, vehicles, 10_000 * vehicles, 800 * vehicles)


def enter_station():
    set_levels()
    for number in range(VEHICLES):
        water, foam = rng.randrange(3000, 17_000), rng.randrange(200, 1500)
        seats = [f"driver-{number % 3}", "turret"] + ["hose"] * rng.randrange(1, 3)
        add_vehicle(f"Crash {number}", water, foam, seats)

    for number in range(WATCHES * WATCH_SIZE):
        skills = [skill for skill in ["driver-0", "driver-1", "driver-2", "turret"] if rng.random() < 0.3]
        person = add_firefighter(f"F {number}", skills + ["hose"])
        for day in range(number % WATCHES - 1, DAYS + 1, WATCHES):
            late = rng.randrange(240) if rng.random() < 0.2 else 0
            ok("POST", f"/firefighters/{person}/shifts", period(day * DAY + late, (day + 1) * DAY))


def enter_flights():
    flights = [
        {
            "number": f"AB {number}",
            "scheduled_at": at(number // FLIGHTS_A_DAY * DAY + rng.randrange(120, DAY)),
            "category": rng.choices(range(1, 11), [20] * 8 + [2, 1])[0],
        }
        for number in range(DAYS * FLIGHTS_A_DAY)
    ]
    for first in range(0, len(flights), 10_000):
        ok("POST", "/flights/import", {"flights": flights[first:first + 10_000]})


def check_reports():
    for spell in report("/assignments"):
        people = [person for crew in spell["crews"] for person in crew["firefighter_ids"]]
        assert len(people) == len(set(people)), spell

    flights = report("/coverage")
    assert len(flights) == DAYS * FLIGHTS_A_DAY
    short = [item["flight"]["id"] for item in report("/shortfalls")]
    assert short and short == [item["flight"]["id"] for item in flights if not item["is_covered"]]
    assert report("/firefighters/1/windows")
    return short


def check_bookings(short_before):
    windows = report("/vehicles/1/windows")
    window = max(windows, key=lambda each: parse_time(each["ends_at"]) - parse_time(each["starts_at"]))
    booking = {**window, "reason": "annual service"}
    ok("POST", "/vehicles/1/bookings", booking)

    # The rest of the fleet asks for the same window at once, and can't all have it.
    with ThreadPoolExecutor(4) as pool:
        statuses = list(pool.map(
            lambda vehicle: call("POST", f"/vehicles/{vehicle}/bookings", booking)[0],
            range(2, VEHICLES + 1),
        ))
    assert set(statuses) == {201, 409}, statuses
    assert [item["flight"]["id"] for item in report("/shortfalls")] == short_before

    status, reply = call("POST", "/vehicles/2/bookings", {**period(0, MONTH), "reason": "rebuild"})
    assert status == 409 and reply["code"] == "no_window", (status, reply)


def check_changes():
    """A recruit's course grows to the whole month at both ends, while another booking is cut short."""
    month = period(0, MONTH)
    recruit = add_firefighter("Recruit", ["hose"])
    ok("POST", f"/firefighters/{recruit}/shifts", month)
    course = ok("POST", f"/firefighters/{recruit}/bookings", {
        **period(15 * DAY + 30, 15 * DAY + 90), "reason": "basic training",
    })
    path = f"/bookings/{course['id']}"
    status, reply = call("PATCH", path, month)
    assert status == 409 and reply["code"] == "no_window", (status, reply)

    # It can only have the month while no flight is short.
    set_levels(most_vehicles=3)
    other = next(booking for booking in ok("GET", "/bookings")["items"] if booking != course)
    began, end = time.monotonic(), parse_time(other["ends_at"])
    with ThreadPoolExecutor(1) as pool:
        growing = pool.submit(ok, "PATCH", path, month)
        while not growing.done():
            end -= timedelta(microseconds=1)
            ok("PATCH", f"/bookings/{other['id']}", {"ends_at": end.isoformat() + "Z"})
    assert growing.result() == {**course, **month}
    print(f"a change to a whole month: {time.monotonic() - began:.1f} s", flush=True)
    assert report("/shortfalls") == []
    set_levels()


def check_postings():
    """Each watch is posted to ten of the vehicles."""
    def cover():
        return [item["shortfalls"] for item in report("/coverage")], report("/vehicles/1/windows")

    before, saved = cover(), []
    for vehicle in range(1, 11):
        saved += ok("POST", f"/vehicles/{vehicle}/postings", {
            "firefighter_ids": [1 + n for n in range(WATCHES * WATCH_SIZE) if 1 + n // WATCHES % 10 == vehicle],
            **period(0, MONTH),
        })["items"]

    assert cover() == before
    assert any(spell["moves"] for spell in report("/assignments"))
    assert report("/vehicles/1/windows", "&max_moves=0") not in ([], before[1])
    for posting in saved:
        ok("DELETE", f"/postings/{posting['id']}")


def stagger_shifts():
    """Everyone arrives and leaves at a second of their own, so the crews change far more often."""
    for shift in listed("/shifts"):
        ok("PATCH", f"/shifts/{shift['id']}", {
            edge: (parse_time(shift[edge]) + timedelta(seconds=rng.randrange(900))).isoformat() + "Z"
            for edge in ["starts_at", "ends_at"]
        })


def check_fleet_of_one_make():
    for vehicle in range(1, VEHICLES + 1):
        ok("PATCH", f"/vehicles/{vehicle}", {
            "water_liters": 12_000, "foam_liters": 1500, "seats": ["driver-0", "driver-1", "turret"],
        })
    assert len(report("/coverage")) == DAYS * FLIGHTS_A_DAY
    assert report("/vehicles/1/windows")


with running():
    enter_station()
    enter_flights()
    check_bookings(check_reports())
    check_changes()
    check_postings()
    stagger_shifts()
    check_fleet_of_one_make()
