#!/usr/bin/env python3
"""Runs the built program on a month at a large station, where everyone is posted to a vehicle."""
import random
from datetime import timedelta

from service import (
    DAY, MARCH, MONTH, add_firefighter, add_vehicle, at, ok, parse_time, period, report, running, set_level, span,
)

DAYS, FLIGHTS_A_DAY, VEHICLES, WATCHES, WATCH_SIZE = 31, 300, 8, 3, 20
rng = random.Random(1)


def seats_of(vehicle):
    return [f"driver-{vehicle % 2}", "turret", "hose"]


def enter_station():
    for category in range(1, 8):
        set_level(category, category, 9000 * category, 600 * category)

    for vehicle in range(1, VEHICLES + 1):
        add_vehicle(f"Crash {vehicle}", rng.randrange(5000, 17_000), rng.randrange(300, 1500), seats_of(vehicle))

    # A watch is spread over all of the vehicles, so half of them are one short.
    for watch in range(WATCHES):
        for number in range(WATCH_SIZE):
            vehicle = 1 + number % VEHICLES
            skills = [skill for skill in ["driver-0", "driver-1", "turret", "hose"] if rng.random() < 0.4]
            skills.append(seats_of(vehicle)[number // VEHICLES])
            person = add_firefighter(f"F {number}", skills)
            ok("POST", f"/vehicles/{vehicle}/postings", {"firefighter_ids": [person], **period(0, MONTH)})
            for day in range(watch, DAYS, WATCHES):
                ok("POST", f"/firefighters/{person}/shifts", period(day * DAY, (day + 1) * DAY))


def enter_flights():
    ok("POST", "/flights/import", {"flights": [
        {
            "number": f"AB {number}",
            "scheduled_at": at(number // FLIGHTS_A_DAY * DAY + rng.randrange(15, 1425)),
            "category": rng.choices(range(1, 8), [40] * 5 + [4, 1])[0],
        }
        for number in range(DAYS * FLIGHTS_A_DAY)
    ]})


def enter_bookings():
    for day in range(DAYS):
        on_watch = 1 + day % WATCHES * WATCH_SIZE + rng.randrange(WATCH_SIZE)
        for path in [f"/vehicles/{1 + day % VEHICLES}", f"/firefighters/{on_watch}"]:
            asked = f"{span(day * DAY, (day + 1) * DAY)}&minutes=30"
            window = ok("GET", f"{path}/windows?{asked}")["items"][0]
            ok("POST", f"{path}/bookings", {**window, "reason": "planned"})


def quick_report(path, more=""):
    return report(path, more, max_seconds=10)


def check_reports():
    assert any(spell["moves"] for spell in quick_report("/assignments"))
    flights = quick_report("/coverage")
    assert len(flights) == DAYS * FLIGHTS_A_DAY
    assert any(flight["is_covered"] and flight["most_moved"] for flight in flights)


def minutes_in(periods):
    def minute(moment):
        return (parse_time(moment) - MARCH) // timedelta(minutes=1)

    return {n for each in periods for n in range(minute(each["starts_at"]), minute(each["ends_at"]))}


def check_windows():
    """The limit leaves out just the times at which removing them does move somebody."""
    left_out = set()
    for path in ["/firefighters/1", "/vehicles/1"]:
        offered = minutes_in(quick_report(f"{path}/windows"))
        quiet = minutes_in(quick_report(f"{path}/windows", "&max_moves=0"))
        ok("DELETE", path)
        assert quiet == offered - minutes_in(spell for spell in quick_report("/assignments") if spell["moves"])
        left_out |= offered - quiet
    assert left_out


with running():
    enter_station()
    enter_flights()
    enter_bookings()
    check_reports()
    check_windows()
