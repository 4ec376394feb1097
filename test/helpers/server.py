"""Starts the built server and sends it requests, for the scripts in test/ and slow/."""
import http.client
import json
import os
import socket
import subprocess
import sys
import tempfile
import threading
from concurrent.futures import ThreadPoolExecutor

# These are the same as in src/scene.tests.
ANN, BEA = "+14155550101", "+14155550102"
DAN, ELI = "+14155550201", "+14155550202"
RED, BLUE = "+14155550901", "+14155550902"
LARGE_POOL = ",".join(f"+14155550{n}" for n in range(900, 930))
DISPATCH_TOKEN, PHONE_TOKEN = "dispatch-token-for-tests", "phone-system-token-for-tests"

CLIENTS = 16


def free_port():
    with socket.create_server(("127.0.0.1", 0)) as listener:
        return listener.getsockname()[1]


# `stet test --scripts` gives a script these. One that's run by hand has the program as its argument.
PROGRAM = os.environ.get("PROGRAM") or sys.argv[1]
PORT = os.environ.get("PORT") or str(free_port())


class Server:
    """`with server:` runs it, and then kills it. Each run has the same settings and data.

    The settings are environment variables. POOL is one number, and DATA is a new folder, unless
    they're given. A request returns the reply's status and its parsed body."""

    def __init__(self, **settings):
        self.scratch = tempfile.TemporaryDirectory()
        self.env = os.environ | {
            "PORT": PORT,
            "DATA": self.scratch.name,
            "POOL": RED,
            "DISPATCH_TOKENS": f"dispatch:{DISPATCH_TOKEN}",
            "PHONE_TOKENS": f"phones:{PHONE_TOKEN}",
        } | settings

    def __enter__(self):
        self.thread = threading.local()
        self.log = tempfile.TemporaryFile("w+")
        self.process = subprocess.Popen(PROGRAM, env=self.env, stdout=subprocess.PIPE, stderr=self.log)
        if not self.process.stdout.readline().startswith(b"ready"):
            self.process.kill()
            self.log.seek(0)
            raise AssertionError(f"the server didn't start:\n{self.log.read()}")
        return self

    def __exit__(self, *_):
        self.process.kill()
        self.process.wait()
        self.log.close()

    def stop(self):
        """Ends the run as an operator would, with SIGTERM."""
        self.process.terminate()
        self.process.wait()

    def check_start_refused(self, setting):
        run = subprocess.run(PROGRAM, env=self.env, capture_output=True, text=True, timeout=60)
        assert (run.returncode, run.stdout) == (2, "") and setting in run.stderr, run

    def send(self, method, path, body=None, *, key=None, token=DISPATCH_TOKEN):
        if not hasattr(self.thread, "connection"):
            self.thread.connection = http.client.HTTPConnection("127.0.0.1", PORT, timeout=60)
        headers = {"authorization": f"Bearer {token}", "content-type": "application/json"}
        if key:
            headers["idempotency-key"] = key
        encoded = None if body is None else json.dumps(body).encode()
        self.thread.connection.request(method, path, encoded, headers)
        reply = self.thread.connection.getresponse()
        return reply.status, json.loads(reply.read())

    def ask(self, trip, rider, driver, *, key=None):
        return self.send("PUT", f"/grants/{trip}", {"rider": rider, "driver": driver}, key=key)

    def show(self, trip):
        return self.send("GET", f"/grants/{trip}")

    def change_driver(self, trip, driver, *, key=None):
        return self.send("PUT", f"/grants/{trip}/driver", {"driver": driver}, key=key)

    def end(self, trip, *, key=None):
        return self.send("POST", f"/grants/{trip}/end", key=key)

    def reopen(self, trip, *, key=None):
        return self.send("POST", f"/grants/{trip}/reopen", key=key)

    def withdraw(self, trip, *, key=None):
        return self.send("DELETE", f"/grants/{trip}", key=key)

    def block(self, block, rider, driver, *, key=None):
        return self.send("PUT", f"/blocks/{block}", {"rider": rider, "driver": driver}, key=key)

    def show_block(self, block):
        return self.send("GET", f"/blocks/{block}")

    def lift(self, block, *, key=None):
        return self.send("DELETE", f"/blocks/{block}", key=key)

    def reached(self, caller, stand_in):
        """Returns who the phone system is told to ring, or None."""
        call = {"caller": caller, "stand_in": stand_in}
        status, body = self.send("POST", "/calls/route", call, token=PHONE_TOKEN)
        if status != 200:
            check((status, body), 404, error="no_route")
            return None
        assert body == {"connect_to": body["connect_to"], "caller_id": stand_in}, body
        return body["connect_to"]

    def are_connected(self, rider, driver, stand_in):
        return self.reached(rider, stand_in) == driver and self.reached(driver, stand_in) == rider

    def are_cut_off(self, rider, driver, stand_in):
        return self.reached(rider, stand_in) is None and self.reached(driver, stand_in) is None


def check(reply, expected_status, **fields):
    """Checks a reply's status and these fields of its body, and returns the body."""
    status, body = reply
    assert status == expected_status and fields.items() <= body.items(), reply
    return body


def in_parallel(action, items):
    """Has the clients share out the items, and returns the action's results in order."""
    with ThreadPoolExecutor(CLIENTS) as clients:
        return list(clients.map(action, items))
