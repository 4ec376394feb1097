#!/usr/bin/env python3
"""Ends 20,000 trips, and stops the built server until their retention has ended. From its first
request after that, it has to treat them as gone. This takes about a minute, so the gate leaves it
out. Run `stet build && slow/long_stop.py tmp/main`."""
import http.client
import json
import os
import socket
import subprocess
import sys
import tempfile
import threading
import time
from concurrent.futures import ThreadPoolExecutor
from contextlib import contextmanager

STAND_IN, RIDER, DRIVER = "+14155550901", "+14155550102", "+14155550202"
DISPATCH, PHONES = "dispatch-token-for-tests", "phone-system-token-for-tests"
TRIPS, RETENTION = 20_000, 40
local = threading.local()

with socket.create_server(("127.0.0.1", 0)) as free:
    PORT = free.getsockname()[1]


@contextmanager
def server(data):
    env = dict(os.environ, POOL=STAND_IN, DATA=data, PORT=str(PORT),
               LINGER="0s", COOLING="1s", RETENTION=f"{RETENTION}s",
               DISPATCH_TOKENS=f"dispatch:{DISPATCH}", PHONE_TOKENS=f"phones:{PHONES}")
    process = subprocess.Popen(sys.argv[1], env=env, stdout=subprocess.PIPE, stderr=subprocess.DEVNULL)
    try:
        assert process.stdout.readline().startswith(b"ready")
        yield
    finally:
        process.terminate()
        process.wait()


def send(method, path, body=None, token=DISPATCH):
    if not hasattr(local, "connection"):
        local.connection = http.client.HTTPConnection("127.0.0.1", PORT, timeout=60)
    headers = {"authorization": f"Bearer {token}", "content-type": "application/json"}
    local.connection.request(method, path, body and json.dumps(body), headers)
    reply = local.connection.getresponse()
    return reply.status, json.loads(reply.read())


def open_and_end(trip):
    people = {"rider": f"+4420{trip:08}", "driver": f"+3310{trip:08}"}
    assert send("PUT", f"/grants/{trip}", people)[0] == 201
    assert send("POST", f"/grants/{trip}/end")[0] == 200


shown, reopened, reused = last = range(TRIPS, TRIPS + 3)
with tempfile.TemporaryDirectory() as data:
    with server(data), ThreadPoolExecutor(16) as clients:
        list(clients.map(open_and_end, range(TRIPS)))
        list(clients.map(open_and_end, last))

    time.sleep(RETENTION + 1)
    with server(data):
        for status, body in [send("GET", f"/grants/{shown}"), send("POST", f"/grants/{reopened}/reopen")]:
            assert (status, body.get("error")) == (404, "no_grant"), body
        status, body = send("PUT", f"/grants/{reused}", {"rider": RIDER, "driver": DRIVER})
        assert (status, body.get("stand_in")) == (201, STAND_IN), body

        time.sleep(15)  # The cleanup takes a few seconds.
        assert send("GET", f"/grants/{reused}")[1]["status"] == "active"
        call = {"caller": RIDER, "stand_in": STAND_IN}
        assert send("POST", "/calls/route", call, PHONES)[1]["connect_to"] == DRIVER
