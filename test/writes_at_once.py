#!/usr/bin/env python3
"""Sends writes that clash to the built program at the same instant. None of them may stall."""
import random
import tempfile
import threading
import time
from concurrent.futures import ThreadPoolExecutor

from service import add_firefighter, add_vehicle, at, call, listed, ok, period, running, set_level

rng = random.Random(1)
pool = ThreadPoolExecutor(16)


def at_once(requests):
    start = threading.Barrier(len(requests))

    def send(request):
        start.wait()
        return call(*request)

    return list(pool.map(send, requests))


def add_driver():
    return add_firefighter("Ann", ["driver"])


def race_one_shift():
    path, began = f"/firefighters/{add_driver()}/shifts", time.monotonic()
    for n in range(100):
        replies = at_once([("POST", path, period(n, n + 1))] * 16)
        assert sorted(status for status, _ in replies) == [201] + [409] * 15, replies
        assert all("overlaps another" in body["error"] for status, body in replies if status == 409), replies
        assert time.monotonic() - began < 10
    print(f"100 rounds of one shift: {time.monotonic() - began:.1f} s", flush=True)
    assert len(listed("/shifts")) == 100


def race_imports():
    flights = [{"number": f"AB {n}", "scheduled_at": at(n // 3), "category": 1} for n in range(10_000)]
    requests = [("POST", "/flights/import", {"flights": rng.sample(flights, len(flights))}) for _ in range(4)]
    began = time.monotonic()
    assert at_once(requests) == [(200, {"saved": 10_000})] * 4
    print(f"four imports: {time.monotonic() - began:.1f} s", flush=True)
    assert time.monotonic() - began < 5
    assert sorted(flight["number"] for flight in listed("/flights")) == sorted(flight["number"] for flight in flights)


def random_period():
    start = rng.randrange(8)
    return period(start, start + 1 + rng.randrange(3))


# Each of these enters a few rows of a table that refuses duplicates, and draws writes among them.
def shift_writes(_):
    path = f"/firefighters/{add_driver()}/shifts"
    ids = [ok("POST", path, period(2 * n, 2 * n + 1))["id"] for n in range(3)]
    return [("PATCH", f"/shifts/{id}", random_period()) for id in ids] + [("POST", path, random_period())] * 3


def posting_writes(_):
    crew, path = [add_driver(), add_driver()], "/vehicles/1/postings"
    ids = [ok("POST", path, {"firefighter_ids": crew, **period(2 * n, 2 * n + 1)})["items"][0]["id"] for n in range(3)]
    return [("PATCH", f"/postings/{id}", random_period()) for id in ids] + [
        ("POST", path, {"firefighter_ids": rng.sample(crew, 2), **random_period()}) for _ in range(3)
    ]


def flight_writes(turn):
    flights = [{"number": f"CD {n}", "scheduled_at": at(turn), "category": 1} for n in range(100)]
    ids = [ok("POST", "/flights", flight)["id"] for flight in flights[:4]]
    return (
        [("PATCH", f"/flights/{id}", rng.choice(flights)) for id in ids[1:]]
        + [("DELETE", f"/flights/{ids[0]}"), ("POST", "/flights", rng.choice(flights))]
        + [("POST", "/flights/import", {"flights": rng.sample(flights, 90)}) for _ in range(1 + turn % 2)]
    )


def vehicle_writes(_):
    return [("PATCH", f"/vehicles/{id}", {"call_sign": f"Crash {1 + rng.randrange(7)}"}) for id in range(1, 7)]


def race_drawn_writes(log):
    for n in range(1, 7):
        add_vehicle(f"Crash {n}", 1, 1, ["driver"])
    for draw in [shift_writes, posting_writes, flight_writes, vehicle_writes]:
        for turn in range(150):
            requests = draw(turn)
            rng.shuffle(requests)
            replies = at_once(requests)
            assert "deadlock" not in log.read(), (draw.__name__, turn)
            assert all(status in (200, 201, 204, 409) for status, _ in replies), replies


with tempfile.NamedTemporaryFile() as written, open(written.name) as log, running(log=written):
    set_level(1, 1, 1, 1)
    race_imports()
    race_one_shift()
    race_drawn_writes(log)
