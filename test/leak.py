#!/usr/bin/env python3
"""Takes back a leaked password on the built server, with real hashes, kills and standard error."""
import os
import subprocess

from harness import SCHEDULER, Server

RELIEF = {"SCHEDULER_NAME": "relief", "SCHEDULER_PASSWORD": "a relief password"}
LONGEST = "x" * 4096


def change_password(status, token, old, new):
    body = {"old_password": old, "new_password": new}
    return server.call("POST", "/password", body, status, token)


def add_dish(status, token):
    server.call("PUT", "/stations/madrid/dishes/main", {"turning_seconds": 600}, status, token)


with Server() as server:
    leaked = server.log_in("scheduler", "a long password")["token"]

    # These nearly fill a body, and the accents are slow to put in order.
    for huge in ["x" * 250_000, "a" + "\u0301\u0323" * 20_000]:
        change_password(400, leaked, "a long password", huge)
        change_password(403, leaked, huge, "a longer password")
    renewed = change_password(200, leaked, "a long password", LONGEST)["token"]

for slip in ["anne", "scheduler"]:
    settings = os.environ | SCHEDULER | {"SHUT_OUT": slip}
    ended = subprocess.run([os.environ["PROGRAM"]], env=settings, capture_output=True, timeout=60)
    assert ended.returncode == 2 and slip.encode() in ended.stderr and not ended.stdout, ended

with Server() as server:
    server.log_in("scheduler", "a long password", 401)
    server.log_in("scheduler", LONGEST)
    add_dish(401, leaked)
    add_dish(200, renewed)

shutting_out = RELIEF | {"SHUT_OUT": "scheduler"}
for settings in [shutting_out, shutting_out, SCHEDULER]:
    with Server(settings) as server:
        add_dish(401, renewed)
        assert server.log_in("scheduler", LONGEST, 403)["error"] == "shut_out"
        add_dish(200, server.log_in("relief", "a relief password")["token"])
