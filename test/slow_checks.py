#!/usr/bin/env python3
"""Books vehicles through the built program, at a station where each check takes seconds."""
import time
from concurrent.futures import ThreadPoolExecutor

from service import DAY, add_firefighter, add_vehicle, at, call, listed, ok, period, running, set_level

DAYS = 31


def enter_station():
    """There are crews for half of the fleet, and more water always means less foam."""
    set_level(7, 2, 12_000, 700)
    for n in range(1, 21):
        add_vehicle(f"Crash {n}", 5000 + 500 * n, 1500 - 50 * n, ["driver", "turret", "hose"])
    assert book(1, DAYS * DAY)[0] == 201  # This check is quick, since there's nobody to seat yet.
    for n in range(1, 41):
        skills = ["driver", "turret", "hose"] if n % 2 else ["hose"]
        add_firefighter(f"F {n}", skills)
        for day in range(DAYS):
            ok("POST", f"/firefighters/{n}/shifts", period(day * DAY + 360, day * DAY + 1080))
    for day in range(DAYS):
        ok("POST", "/flights", {"number": "AB 1", "scheduled_at": at(day * DAY + 600), "category": 7})


def stagger_shifts():
    for position, shift in enumerate(listed("/shifts")):
        day, extra = position // 40, shift["firefighter_id"] - 1
        ok("PATCH", f"/shifts/{shift['id']}", period(day * DAY + 360 - extra, day * DAY + 1080 + extra))


def book(vehicle, minutes):
    return call("POST", f"/vehicles/{vehicle}/bookings", {**period(0, minutes), "reason": "rebuild"})


def cancel_all():
    for booking in listed("/bookings"):
        ok("DELETE", f"/bookings/{booking['id']}")


def expect_saved(send, expected, minutes):
    began = time.monotonic()
    status, booking = send()
    print(f"a booking of {minutes} minutes: {status} in {time.monotonic() - began:.1f} s", flush=True)
    assert status == expected and booking["ends_at"] == at(minutes), (status, booking)
    assert listed("/bookings") == [booking]
    cancel_all()


def cut_beside(vehicles, minutes):
    """One caller keeps cutting vehicle 1's booking, while another books `vehicles` in turn."""
    [booking] = listed("/bookings")
    waits = []
    with ThreadPoolExecutor(1) as pool:
        others = pool.submit(lambda: [book(vehicle, minutes) for vehicle in vehicles])
        while not others.done():
            sent = time.monotonic()
            booking = ok("PATCH", f"/bookings/{booking['id']}", {"ends_at": at(DAYS * DAY - 1 - len(waits))})
            waits.append(time.monotonic() - sent)
            time.sleep(0.005)  # So that the booking's minutes outlast the checks.

    print(f"{len(waits)} cuts took up to {max(waits):.2f} s", flush=True)
    assert max(waits) < 2
    assert [status for status, _ in others.result()] == [201] * len(vehicles), others.result()
    assert listed("/bookings") == [booking] + [saved for _, saved in others.result()]


def expect_given_up(minutes):
    began = time.monotonic()
    assert book(1, minutes)[0] == 503
    assert 20 <= time.monotonic() - began < 25 and listed("/bookings") == []


with running():
    enter_station()
    cut_beside(range(2, 10), DAYS * DAY)
    cancel_all()
    expect_saved(lambda: book(1, 21 * DAY), 201, 21 * DAY)

    stagger_shifts()
    expect_saved(lambda: book(1, DAY), 201, DAY)
    _, hour = book(1, 60)
    expect_saved(lambda: call("PATCH", f"/bookings/{hour['id']}", {"ends_at": at(2 * DAY)}), 200, 2 * DAY)
    expect_given_up(DAYS * DAY)
