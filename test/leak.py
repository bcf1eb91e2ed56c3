#!/usr/bin/env python3
"""Takes back a leaked password on the built server, with real hashes, kills and standard error."""
import http.client
import json
import os
import subprocess
from contextlib import contextmanager

FIRST = {"SCHEDULER_NAME": "scheduler", "SCHEDULER_PASSWORD": "a long password"}
RELIEF = {"SCHEDULER_NAME": "relief", "SCHEDULER_PASSWORD": "a relief password"}
LONGEST = "x" * 4096


@contextmanager
def serving(settings):
    with open("server.log", "a") as log:
        server = subprocess.Popen(
            [os.environ["PROGRAM"]], env=os.environ | settings, stdout=subprocess.PIPE, stderr=log
        )
    try:
        assert server.stdout.readline(), "the server didn't start"
        yield
    finally:
        server.kill()
        server.wait()


def call(status, method, path, body=None, token=None):
    connection = http.client.HTTPConnection("127.0.0.1", int(os.environ["PORT"]), timeout=60)
    headers = {"content-type": "application/json"}
    if token:
        headers["authorization"] = f"Bearer {token}"
    connection.request(method, path, body and json.dumps(body), headers)
    response = connection.getresponse()
    text = response.read()
    connection.close()
    assert response.status == status, (path, response.status, text[:300])
    return json.loads(text)


def log_in(status, name, password):
    return call(status, "POST", "/login", {"name": name, "password": password})


def change_password(status, token, old, new):
    return call(status, "POST", "/password", {"old_password": old, "new_password": new}, token)


def add_dish(status, token):
    call(status, "PUT", "/stations/madrid/dishes/main", {"turning_seconds": 600}, token)


with serving(FIRST):
    leaked = log_in(200, "scheduler", "a long password")["token"]

    # These nearly fill a body, and the accents are slow to put in order.
    for huge in ["x" * 250_000, "a" + "\u0301\u0323" * 20_000]:
        change_password(400, leaked, "a long password", huge)
        change_password(403, leaked, huge, "a longer password")
    renewed = change_password(200, leaked, "a long password", LONGEST)["token"]

for slip in ["anne", "scheduler"]:
    settings = os.environ | FIRST | {"SHUT_OUT": slip}
    ended = subprocess.run([os.environ["PROGRAM"]], env=settings, capture_output=True, timeout=60)
    assert ended.returncode == 2 and slip.encode() in ended.stderr and not ended.stdout, ended

with serving(FIRST):
    log_in(401, "scheduler", "a long password")
    log_in(200, "scheduler", LONGEST)
    add_dish(401, leaked)
    add_dish(200, renewed)

for settings in [RELIEF | {"SHUT_OUT": "scheduler"}, RELIEF | {"SHUT_OUT": "scheduler"}, FIRST]:
    with serving(settings):
        add_dish(401, renewed)
        assert log_in(403, "scheduler", LONGEST)["error"] == "shut_out"
        add_dish(200, log_in(200, "relief", "a relief password")["token"])
