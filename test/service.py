"""Starts the built program for a script, and calls it."""
import json
import os
import subprocess
import time
import urllib.error
import urllib.request
from contextlib import contextmanager
from datetime import datetime, timedelta

TOKEN = "a token for the scripts"
DAY = 1440


def call(method, path, body=None):
    request = urllib.request.Request(
        os.environ["URL"] + path,
        None if body is None else json.dumps(body).encode(),
        {"authorization": f"Bearer {TOKEN}", "content-type": "application/json"},
        method=method,
    )
    try:
        with urllib.request.urlopen(request, timeout=60) as reply:
            return reply.status, None if reply.status == 204 else json.load(reply)
    except urllib.error.HTTPError as reply:
        return reply.code, reply.read().decode()


def ok(method, path, body=None):
    status, reply = call(method, path, body)
    assert status in (200, 201, 204), (method, path, status, reply)
    return reply


def listed(path):
    page = ok("GET", f"{path}?limit=500")
    items = page["items"]
    while "next" in page:
        page = ok("GET", f"{path}?limit=500&after={page['next']}")
        items += page["items"]
    return items


def at(minutes):
    """This many minutes into March 2027."""
    return (datetime(2027, 3, 1) + timedelta(minutes=minutes)).isoformat(timespec="milliseconds") + "Z"


def period(start, end):
    return {"starts_at": at(start), "ends_at": at(end)}


def set_level(category, vehicles, water, foam):
    ok("PUT", f"/levels/{category}", {
        "vehicles": vehicles, "water_liters": water, "foam_liters": foam,
        "standby_minutes_before": 15, "standby_minutes_after": 15,
    })


def wait_until_up():
    for _ in range(300):
        try:
            return ok("GET", "/levels")
        except OSError:
            time.sleep(0.1)
    raise SystemExit("the server didn't start")


@contextmanager
def running(log=None):
    server = subprocess.Popen([os.environ["PROGRAM"]], env={**os.environ, "ADMIN_TOKEN": TOKEN}, stderr=log)
    try:
        wait_until_up()
        yield
    finally:
        server.terminate()
        server.wait()
