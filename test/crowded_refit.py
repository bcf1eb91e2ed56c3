#!/usr/bin/env python3
"""Times refits of 10,000 contacts that are close together on one dish, and keep their sending."""
import http.client
import json
import os
import subprocess
import time
from datetime import datetime, timezone

CONTACTS, DAY = 10_000, 86_400
ORIGIN = (int(time.time()) // DAY + 2) * DAY
LOGIN = {"name": "scheduler", "password": "a long password"}
headers = {"content-type": "application/json"}


def call(method, path, body=None, status=200):
    connection.request(method, path, body and json.dumps(body), headers)
    response = connection.getresponse()
    text = response.read()
    assert response.status == status, (path, response.status, text[:300])
    return json.loads(text) if text else None


def at(second):
    return datetime.fromtimestamp(ORIGIN + second, timezone.utc).strftime("%Y-%m-%dT%H:%M:%SZ")


def cpu_seconds():
    """The server's own time, which the scripts that run beside this one don't add to."""
    with open(f"/proc/{server.pid}/stat") as stat:
        user, system = stat.read().rpartition(")")[2].split()[11:13]
    return (int(user) + int(system)) / os.sysconf("SC_CLK_TCK")


def time_refit(name, sendings):
    """Books each (start, seconds) on a new dish, and then adds a second to the round trip."""
    mission, period = f"/spacecraft/{name}", {"start": at(0), "end": at(40 * DAY)}
    call("PUT", f"/stations/{name}/dishes/main", {"turning_seconds": 600})
    call("PUT", mission, status=204)
    call("PUT", f"{mission}/planners/scheduler", status=204)
    call("PUT", f"{mission}/visibility/{name}/main", {"periods": [period]})
    call("PUT", f"{mission}/round-trips", {"round_trips": [period | {"seconds": 54_010}]})
    for start, seconds in sendings:
        body = {"earliest_start": at(start), "sending_seconds": seconds}
        call("POST", f"{mission}/contacts", body, 201)

    began = cpu_seconds()
    body = {"round_trips": [period | {"seconds": 54_011}], "refit": True}
    refitted = call("PUT", f"{mission}/round-trips", body)["refitted"]
    taken = cpu_seconds() - began
    print(f"{name}: {taken:.2f} s")

    assert len(refitted) == CONTACTS and not any(contact["moved"] for contact in refitted)
    [leg] = call("GET", f"{mission}/contacts/{refitted[0]['id']}")["listening"]
    assert (leg["start"], leg["end"]) == (at(54_011), at(54_011 + sendings[0][1]))
    return taken


def spaced(apart, seconds):
    return [(number * apart, seconds) for number in range(CONTACTS)]


settings = {"SCHEDULER_NAME": LOGIN["name"], "SCHEDULER_PASSWORD": LOGIN["password"]}
with open("server.log", "a") as log:
    server = subprocess.Popen(
        [os.environ["PROGRAM"]], env=os.environ | settings, stdout=subprocess.PIPE, stderr=log
    )
try:
    assert server.stdout.readline(), "the server didn't start"
    connection = http.client.HTTPConnection("127.0.0.1", int(os.environ["PORT"]), timeout=60)
    headers["authorization"] = "Bearer " + call("POST", "/login", LOGIN)["token"]
    sparse = time_refit("every-4-minutes", spaced(240, 9))
    crowded = {
        "every-20-seconds": spaced(20, 9),
        "beside-a-long-one": spaced(20, 9)[:-1] + [(4 * DAY, DAY)],
    }
    for name, sendings in crowded.items():
        assert time_refit(name, sendings) < 3 * sparse, name
finally:
    server.kill()
    server.wait()
