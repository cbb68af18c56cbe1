#!/usr/bin/env python3
"""Sends writes that clash to the built program at the same instant. None of them may stall."""
import random
import threading
import time
from concurrent.futures import ThreadPoolExecutor

from service import at, call, listed, ok, period, running, set_level

rng = random.Random(1)
pool = ThreadPoolExecutor(16)


def at_once(requests):
    start = threading.Barrier(len(requests))

    def send(request):
        start.wait()
        return call(*request)

    return list(pool.map(send, requests))


def add_firefighter():
    return ok("POST", "/firefighters", {"name": "Ann", "qualifications": ["driver"]})["id"]


def race_one_shift():
    path, began = f"/firefighters/{add_firefighter()}/shifts", time.monotonic()
    for n in range(100):
        replies = at_once([("POST", path, period(n, n + 1))] * 16)
        assert sorted(status for status, _ in replies) == [201] + [409] * 15, replies
        assert all("overlaps another" in body for status, body in replies if status == 409), replies
        assert time.monotonic() - began < 10
    print(f"100 rounds of one shift: {time.monotonic() - began:.1f} s", flush=True)
    assert len(listed("/shifts")) == 100


def race_imports():
    flights = [{"number": f"AB {n}", "scheduled_at": at(n // 3), "category": 1} for n in range(10_000)]
    requests = [("POST", "/flights/import", {"flights": rng.sample(flights, len(flights))}) for _ in range(4)]
    began = time.monotonic()
    assert at_once(requests) == [(200, {"saved": 10_000})] * 4
    print(f"four imports: {time.monotonic() - began:.1f} s", flush=True)
    assert time.monotonic() - began < 5
    assert sorted(flight["number"] for flight in listed("/flights")) == sorted(flight["number"] for flight in flights)


with running():
    set_level(1, 1, 1, 1)
    race_imports()
    race_one_shift()
