#!/usr/bin/env python3
"""Races bookings and postings through two copies of the built program that share one database."""
from concurrent.futures import ThreadPoolExecutor

from service import HOUR, PORT, add_firefighter, add_vehicle, at, call, listed, ok, period, report, running, set_level

PORTS = [PORT, PORT + 1]
HOURS = 200


def whole_hour(hour):
    return period(hour * HOUR, (hour + 1) * HOUR)


def enter_airport():
    """There's a flight every hour. Either truck will do for it, but each has its own driver."""
    set_level(5, 1, 6000, 400, minutes_before=0)
    for make in ["panther", "striker"]:
        add_vehicle(make, 6000, 400, [make])
        ok("POST", f"/firefighters/{add_firefighter(make, [make])}/shifts", period(0, HOURS * HOUR))
    ok("POST", "/flights/import", {
        "flights": [{"number": "AB 1", "scheduled_at": at(hour * HOUR), "category": 5} for hour in range(HOURS)],
    })


def race(pool, requests):
    """Sends a request to each copy at once. Returns "saved" or the refusal's code for each, sorted."""
    def send(request, port):
        status, reply = call(*request, port=port)
        return "saved" if status in (200, 201) else reply.get("code", f"status {status}")

    return sorted(pool.map(send, requests, PORTS))


def race_bookings(pool):
    for hour in range(HOURS):
        booking = {**whole_hour(hour), "reason": "planned"}
        answers = race(pool, [("POST", f"{path}/bookings", booking) for path in ["/vehicles/1", "/firefighters/2"]])
        assert answers == ["no_window", "saved"], (hour, answers)


def race_changes(pool):
    """One booking is moved onto each flight, while the other side's is moved there or made there."""
    bookings = listed("/bookings")
    assert len(bookings) == HOURS
    for hour, booking in enumerate(bookings):
        quiet = {**period(hour * HOUR + 30, (hour + 1) * HOUR), "reason": "put off"}
        whole = {**whole_hour(hour), "reason": "planned"}
        ok("PATCH", f"/bookings/{booking['id']}", quiet)
        rival = "POST", "/firefighters/2/bookings" if "vehicle_id" in booking else "/vehicles/1/bookings"
        if hour % 2:
            rival = "PATCH", f"/bookings/{ok(*rival, quiet)['id']}"
        answers = race(pool, [("PATCH", f"/bookings/{booking['id']}", whole), (*rival, whole)])
        assert answers == ["no_window", "saved"], (hour, answers)


def posting_request(crew, hour, first_hour=None):
    """Makes a request to post the crew for an hour, or to move a posting there from `first_hour`."""
    if first_hour is None:
        return "POST", "/vehicles/1/postings", {"firefighter_ids": crew, **whole_hour(hour)}
    earlier = ok(*posting_request([min(crew)], first_hour))["items"][0]
    return "PATCH", f"/postings/{earlier['id']}", whole_hour(hour)


def race_postings(pool):
    """Both requests add postings, for one crew in opposite orders, or one or both change a posting."""
    crew = [add_firefighter("Ann", ["panther"]) for _ in range(5)]
    for hour in range(HOURS):
        requests = [
            posting_request(crew, hour, hour - HOURS if hour % 3 > 0 else None),
            posting_request(crew[::-1], hour, hour - 2 * HOURS if hour % 3 > 1 else None),
        ]
        answers = race(pool, requests)
        assert answers == ["already_posted", "saved"], (hour, answers)
        posted = [item["firefighter_id"] for item in ok("GET", f"/postings?from={at(hour * HOUR)}")["items"]]
        assert sorted(posted) in (crew, crew[:1]), (hour, posted)


with running(PORTS), ThreadPoolExecutor(2) as pool:
    enter_airport()
    race_bookings(pool)
    race_changes(pool)
    race_postings(pool)
    assert report("/shortfalls") == []
