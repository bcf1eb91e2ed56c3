"""What the scripts in this folder share. It has no #! line, so it isn't run as one of them."""
import http.client
import json
import os
import subprocess
import threading
import time
from datetime import datetime, timezone

HOUR, DAY = 3600, 86_400
ORIGIN = (int(time.time()) // DAY + 2) * DAY  # A midnight that's at least a day away.
SCHEDULER = {"SCHEDULER_NAME": "scheduler", "SCHEDULER_PASSWORD": "a long password"}


def at(second):
    return datetime.fromtimestamp(ORIGIN + second, timezone.utc).strftime("%Y-%m-%dT%H:%M:%SZ")


def period(start, end):
    return {"start": at(start), "end": at(end)}


class Server:
    """Runs the built program for the length of a `with` block, which ends by killing it."""

    def __init__(self, settings=SCHEDULER):
        self.settings = settings
        self.token = None

    def __enter__(self):
        self.start()
        return self

    def __exit__(self, *_):
        self.kill()

    def start(self):
        program, env = os.environ["PROGRAM"], os.environ | self.settings
        with open("server.log", "a") as log:
            self.process = subprocess.Popen([program], env=env, stdout=subprocess.PIPE, stderr=log)
        assert self.process.stdout.readline(), "the server didn't start"
        self.this_thread = threading.local()

    def kill(self):
        self.process.kill()
        self.process.wait()

    def cpu_seconds(self):
        """The server's own time, which the scripts that run beside this one don't add to."""
        with open(f"/proc/{self.process.pid}/stat") as stat:
            user, system = stat.read().rpartition(")")[2].split()[11:13]
        return (int(user) + int(system)) / os.sysconf("SC_CLK_TCK")

    def call(self, method, path, body=None, status=200, token=None):
        """Checks the reply's status, and returns its JSON. Each thread keeps one connection."""
        if not hasattr(self.this_thread, "connection"):
            port = int(os.environ["PORT"])
            self.this_thread.connection = http.client.HTTPConnection("127.0.0.1", port, timeout=60)
        headers = {"content-type": "application/json"}
        if bearer := token or self.token:
            headers["authorization"] = f"Bearer {bearer}"
        self.this_thread.connection.request(method, path, body and json.dumps(body), headers)
        response = self.this_thread.connection.getresponse()
        text = response.read()
        assert response.status == status, (method, path, response.status, text[:300])
        return json.loads(text) if text else None

    def log_in(self, name, password, status=200):
        return self.call("POST", "/login", {"name": name, "password": password}, status)

    def act_as_scheduler(self):
        """From now on, a call that's given no token is the scheduler's."""
        name, password = self.settings["SCHEDULER_NAME"], self.settings["SCHEDULER_PASSWORD"]
        self.token = self.log_in(name, password)["token"]

    def add_mission(self, name):
        """The scheduler plans for it too."""
        self.call("PUT", f"/spacecraft/{name}", status=204)
        self.call("PUT", f"/spacecraft/{name}/planners/scheduler", status=204)
