#!/usr/bin/env python3
"""Races bookings and postings through two copies of the built program that share one database."""
import json
import os
import subprocess
import time
import urllib.error
import urllib.request
from concurrent.futures import ThreadPoolExecutor
from datetime import datetime, timedelta

TOKEN = "a token for both of the copies"
PORTS = [int(os.environ["PORT"]), int(os.environ["PORT"]) + 1]
HOURS = 200


def call(method, path, body=None, port=PORTS[0]):
    request = urllib.request.Request(
        f"http://127.0.0.1:{port}{path}",
        None if body is None else json.dumps(body).encode(),
        {"authorization": f"Bearer {TOKEN}", "content-type": "application/json"},
        method=method,
    )
    with urllib.request.urlopen(request, timeout=60) as reply:
        return json.load(reply)


def at(hours):
    return (datetime(2027, 3, 1) + timedelta(hours=hours)).isoformat() + "Z"


def wait_until_up(port):
    for _ in range(300):
        try:
            return call("GET", "/levels", port=port)
        except OSError:
            time.sleep(0.1)
    raise SystemExit("a server didn't start")


def enter_airport():
    """There's a flight every hour. Either truck will do for it, but each has its own driver."""
    tanks = {"water_liters": 6000, "foam_liters": 400}
    call("PUT", "/levels/5", {
        "vehicles": 1, **tanks, "standby_minutes_before": 0, "standby_minutes_after": 15,
    })
    for make in ["panther", "striker"]:
        call("POST", "/vehicles", {"call_sign": make, **tanks, "seats": [make]})
        driver = call("POST", "/firefighters", {"name": make, "qualifications": [make]})
        call("POST", f"/firefighters/{driver['id']}/shifts", {"starts_at": at(0), "ends_at": at(HOURS)})
    call("POST", "/flights/import", {
        "flights": [{"number": "AB 1", "scheduled_at": at(hour), "category": 5} for hour in range(HOURS)],
    })


def attempt(method, path, body, port):
    try:
        call(method, path, body, port)
        return "saved"
    except urllib.error.HTTPError as reply:
        return json.load(reply).get("code", f"status {reply.code}")


def book(path, hour, port):
    booking = {"starts_at": at(hour), "ends_at": at(hour + 1), "reason": "planned"}
    return attempt("POST", f"{path}/bookings", booking, port)


def race_changes(pool):
    """One booking is moved onto each flight, while the other side's is moved there or made there."""
    bookings = call("GET", "/bookings?limit=500")["items"]
    assert len(bookings) == HOURS
    for hour, booking in enumerate(bookings):
        quiet = {"starts_at": at(hour + 0.5), "ends_at": at(hour + 1), "reason": "put off"}
        whole = {**quiet, "starts_at": at(hour), "reason": "planned"}
        call("PATCH", f"/bookings/{booking['id']}", quiet)
        rival = "POST", "/firefighters/2/bookings" if "vehicle_id" in booking else "/vehicles/1/bookings"
        if hour % 2:
            rival = "PATCH", f"/bookings/{call(*rival, quiet)['id']}"
        requests = [("PATCH", f"/bookings/{booking['id']}"), rival]
        answers = sorted(pool.map(lambda request, port: attempt(*request, whole, port), requests, PORTS))
        assert answers == ["no_window", "saved"], (hour, answers)


def posting_request(crew, hour, first_hour=None):
    """Makes a request to post the crew for an hour, or to move a posting there from `first_hour`."""
    period = {"starts_at": at(hour), "ends_at": at(hour + 1)}
    if first_hour is None:
        return "POST", "/vehicles/1/postings", {"firefighter_ids": crew, **period}
    earlier = call(*posting_request([min(crew)], first_hour))["items"][0]
    return "PATCH", f"/postings/{earlier['id']}", period


def race_postings(pool):
    """Both requests add postings, for one crew in opposite orders, or one or both change a posting."""
    crew = [call("POST", "/firefighters", {"name": "Ann", "qualifications": ["panther"]})["id"] for _ in range(5)]
    for hour in range(HOURS):
        requests = [
            posting_request(crew, hour, hour - HOURS if hour % 3 > 0 else None),
            posting_request(crew[::-1], hour, hour - 2 * HOURS if hour % 3 > 1 else None),
        ]
        answers = sorted(pool.map(lambda request, port: attempt(*request, port), requests, PORTS))
        assert answers == ["already_posted", "saved"], (hour, answers)
        posted = [item["firefighter_id"] for item in call("GET", f"/postings?from={at(hour)}")["items"]]
        assert sorted(posted) in (crew, crew[:1]), (hour, posted)


servers = [
    subprocess.Popen([os.environ["PROGRAM"]], env={**os.environ, "ADMIN_TOKEN": TOKEN, "PORT": str(port)})
    for port in PORTS
]
try:
    for port in PORTS:
        wait_until_up(port)
    enter_airport()
    with ThreadPoolExecutor(2) as pool:
        for hour in range(HOURS):
            answers = sorted(pool.map(book, ["/vehicles/1", "/firefighters/2"], [hour, hour], PORTS))
            assert answers == ["no_window", "saved"], (hour, answers)
        race_changes(pool)
        race_postings(pool)
    assert call("GET", f"/shortfalls?from={at(0)}&until={at(HOURS)}")["items"] == []
finally:
    for server in servers:
        server.terminate()
        server.wait()
