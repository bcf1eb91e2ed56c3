#!/usr/bin/env python3
"""Times refits of 1,000 contacts on a dozen dishes, which five other missions also use."""
import http.client
import json
import os
import subprocess
import time
from datetime import datetime, timezone

DISHES, CONTACTS, DAYS = 12, 1000, 90
HOUR, DAY = 3600, 86_400
ORIGIN = int(time.time()) + 2 * DAY
LOGIN = {"name": "scheduler", "password": "a long password"}
headers = {"content-type": "application/json"}


def call(method, path, body=None, status=200):
    connection.request(method, path, body and json.dumps(body), headers)
    response = connection.getresponse()
    text = response.read()
    assert response.status == status, (path, response.status, text[:300])
    return json.loads(text) if text else None


def at(second):
    return datetime.fromtimestamp(ORIGIN + second, timezone.utc).strftime("%Y-%m-%dT%H:%M:%SZ")


def round_trips(seconds, first_day=0):
    period = {"start": at(first_day * DAY), "end": at(DAYS * DAY)}
    return {"round_trips": [period | {"seconds": seconds}]}


def add_mission(name, contacts):
    """Its contacts are spread over a fortnight, and each may start up to 31 days late."""
    call("PUT", f"/spacecraft/{name}", status=204)
    call("PUT", f"/spacecraft/{name}/planners/scheduler", status=204)
    call("PUT", f"/spacecraft/{name}/round-trips", round_trips(54_000))
    for dish in range(DISHES):
        rises = [day * DAY + dish % 3 * 8 * HOUR for day in range(DAYS)]
        periods = [{"start": at(rise), "end": at(rise + 9 * HOUR)} for rise in rises]
        call("PUT", f"/spacecraft/{name}/visibility/array/{dish}", {"periods": periods})
    for number in range(contacts):
        first = number * 14 * DAY // contacts
        window = {"earliest_start": at(first), "latest_start": at(first + 31 * DAY)}
        call("POST", f"/spacecraft/{name}/contacts", window | {"sending_seconds": 300}, 201)


def cpu_seconds():
    """The server's own time, which the scripts that run beside this one don't add to."""
    with open(f"/proc/{server.pid}/stat") as stat:
        user, system = stat.read().rpartition(")")[2].split()[11:13]
    return (int(user) + int(system)) / os.sysconf("SC_CLK_TCK")


def refit(path, figures):
    began = cpu_seconds()
    refitted = call("PUT", f"/spacecraft/m0/{path}", figures | {"refit": True})["refitted"]
    seconds = cpu_seconds() - began
    moved = sum(contact["moved"] for contact in refitted)
    print(f"{path}: {len(refitted)} refitted and {moved} moved in {seconds:.2f} s")
    assert seconds < 2
    return len(refitted), moved


settings = {"SCHEDULER_NAME": LOGIN["name"], "SCHEDULER_PASSWORD": LOGIN["password"]}
with open("server.log", "a") as log:
    server = subprocess.Popen(
        [os.environ["PROGRAM"]], env=os.environ | settings, stdout=subprocess.PIPE, stderr=log
    )
try:
    assert server.stdout.readline(), "the server didn't start"
    connection = http.client.HTTPConnection("127.0.0.1", int(os.environ["PORT"]), timeout=60)
    headers["authorization"] = "Bearer " + call("POST", "/login", LOGIN)["token"]
    for number in range(DISHES):
        call("PUT", f"/stations/array/dishes/{number}", {"turning_seconds": 60})
    for number in range(6):
        add_mission(f"m{number}", 300 if number else CONTACTS)

    assert refit("round-trips", round_trips(54_001))[0] == CONTACTS
    assert refit("visibility/array/0", {"periods": []})[0] > CONTACTS // 4
    # With no round trip for the first 25 days, every contact has to search its whole window.
    assert refit("round-trips", round_trips(54_001, first_day=25)) == (CONTACTS, CONTACTS)
finally:
    server.kill()
    server.wait()
