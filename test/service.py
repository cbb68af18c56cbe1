"""Starts the built program for a script, and calls it. Times are in minutes from the start of March 2027."""
import json
import os
import subprocess
import time
import urllib.error
import urllib.request
from contextlib import contextmanager
from datetime import datetime, timedelta

TOKEN = "a token for the scripts"
PORT = int(os.environ["PORT"])
MARCH = datetime(2027, 3, 1)
HOUR, DAY, MONTH = 60, 24 * 60, 31 * 24 * 60


def call(method, path, body=None, port=PORT):
    """Returns the status and the JSON body, whether or not the request succeeds."""
    request = urllib.request.Request(
        f"http://127.0.0.1:{port}{path}",
        None if body is None else json.dumps(body).encode(),
        {"authorization": f"Bearer {TOKEN}", "content-type": "application/json"},
        method=method,
    )
    try:
        with urllib.request.urlopen(request, timeout=60) as reply:
            return reply.status, None if reply.status == 204 else json.load(reply)
    except urllib.error.HTTPError as reply:
        return reply.code, json.load(reply)


def ok(method, path, body=None, port=PORT):
    """Returns the body of a request that has to succeed."""
    status, reply = call(method, path, body, port)
    assert status in ([204] if method == "DELETE" else [200, 201]), (method, path, status, reply)
    return reply


def listed(path):
    """Returns the items of all of a list's pages."""
    page = ok("GET", f"{path}?limit=500")
    items = page["items"]
    while "next" in page:
        page = ok("GET", f"{path}?limit=500&after={page['next']}")
        items += page["items"]
    return items


def report(path, more="", max_seconds=None):
    """Returns the items of a report on the whole month. `more` is added to the query."""
    began = time.monotonic()
    items = ok("GET", f"{path}?{span(0, MONTH)}{more}")["items"]
    seconds = time.monotonic() - began
    print(f"{path}{more}: {len(items)} items in {seconds:.2f} s", flush=True)
    assert max_seconds is None or seconds < max_seconds
    return items


def at(minutes):
    return (MARCH + timedelta(minutes=minutes)).isoformat(timespec="milliseconds") + "Z"


def parse_time(text):
    return datetime.fromisoformat(text.removesuffix("Z"))


def span(start, end):
    return f"from={at(start)}&until={at(end)}"


def period(start, end):
    return {"starts_at": at(start), "ends_at": at(end)}


def set_level(category, vehicles, water, foam, minutes_before=15):
    ok("PUT", f"/levels/{category}", {
        "vehicles": vehicles, "water_liters": water, "foam_liters": foam,
        "standby_minutes_before": minutes_before, "standby_minutes_after": 15,
    })


def add_vehicle(call_sign, water, foam, seats):
    vehicle = {"call_sign": call_sign, "water_liters": water, "foam_liters": foam, "seats": seats}
    return ok("POST", "/vehicles", vehicle)["id"]


def add_firefighter(name, qualifications):
    return ok("POST", "/firefighters", {"name": name, "qualifications": qualifications})["id"]


def wait_until_up(port):
    for _ in range(300):
        try:
            return ok("GET", "/levels", port=port)
        except OSError:
            time.sleep(0.1)
    raise SystemExit("the server didn't start")


@contextmanager
def running(ports=(PORT,), log=None):
    """Runs a copy of the program on each port. They start together, and share one database."""
    settings = {**os.environ, "ADMIN_TOKEN": TOKEN}
    servers = [
        subprocess.Popen([os.environ["PROGRAM"]], env={**settings, "PORT": str(port)}, stderr=log) for port in ports
    ]
    try:
        for port in ports:
            wait_until_up(port)
        yield
    finally:
        for server in servers:
            server.terminate()
            server.wait()
