#!/usr/bin/env python3
"""Opens 200,000 trips on the built server, and checks that blocking a pair or withdrawing a grant
then takes about as long as opening a trip. Then it blocks two people who have 20,000 trips together.
This takes over a minute, so the gate leaves it out. Run `stet build && slow/many_grants.py tmp/main`."""
import http.client
import json
import os
import socket
import subprocess
import sys
import tempfile
import threading
import time
from concurrent.futures import ThreadPoolExecutor

STAND_IN, RIDER, DRIVER = "+14155550901", "+14155550101", "+14155550201"
DISPATCH, PHONES = "dispatch-token-for-tests", "phone-system-token-for-tests"
TRIPS, TIMED, TOGETHER = 200_000, 1_000, 20_000
local = threading.local()

with socket.create_server(("127.0.0.1", 0)) as free:
    PORT = free.getsockname()[1]


def send(method, path, body=None):
    if not hasattr(local, "connection"):
        local.connection = http.client.HTTPConnection("127.0.0.1", PORT, timeout=60)
    headers = {"authorization": f"Bearer {DISPATCH}", "content-type": "application/json"}
    local.connection.request(method, path, body and json.dumps(body), headers)
    reply = local.connection.getresponse()
    return reply.status, json.loads(reply.read())


def parties(trip):
    return {"rider": f"+4420{trip:08}", "driver": f"+3310{trip:08}"}


def open_trip(trip):
    assert send("PUT", f"/grants/{trip}", parties(trip))[0] == 201


def block(trip):
    reply = send("PUT", f"/blocks/b{trip}", parties(trip))
    assert reply == (201, {"block": f"b{trip}", "trips": [str(trip)]}), reply


def withdraw(trip):
    status, body = send("DELETE", f"/grants/{trip}")
    assert (status, body.get("status")) == (200, "closed"), body


def seconds(action, *args):
    began = time.monotonic()
    action(*args)
    return time.monotonic() - began


# With no cooling, the rider's number is free again once the trip's driver has been changed.
def add_trip_together(n):
    path = f"/grants/{n:x>200}"
    assert send("PUT", path, {"rider": RIDER, "driver": parties(n)["driver"] + "0"})[0] == 201
    assert send("PUT", path + "/driver", {"driver": DRIVER})[1]["status"] == "needs_number"
    if n % 2:
        assert send("POST", path + "/end")[0] == 200


def block_together():
    status, body = send("PUT", "/blocks/together", {"rider": RIDER, "driver": DRIVER})
    assert status == 201, body
    assert body["trips"] == sorted(f"{n:x>200}" for n in range(0, TOGETHER, 2))


with tempfile.TemporaryDirectory() as data:
    env = dict(os.environ, POOL=STAND_IN, DATA=data, PORT=str(PORT), COOLING="0s", LINGER="1h",
               DISPATCH_TOKENS=f"dispatch:{DISPATCH}", PHONE_TOKENS=f"phones:{PHONES}")
    process = subprocess.Popen(sys.argv[1], env=env, stdout=subprocess.PIPE, stderr=subprocess.DEVNULL)
    try:
        assert process.stdout.readline().startswith(b"ready")
        with ThreadPoolExecutor(16) as clients:
            list(clients.map(open_trip, range(TRIPS)))

        # They take turns, so that a busy machine slows both alike.
        opening = blocking = withdrawing = 0
        for n in range(TIMED):
            opening += seconds(open_trip, TRIPS + n)
            blocking += seconds(block, n * (TRIPS // TIMED))
            withdrawing += seconds(withdraw, n * (TRIPS // TIMED) + 1)
        print(f"{TIMED} trips took {opening:.2f} s, {TIMED} blocks {blocking:.2f} s, "
              f"and {TIMED} withdrawals {withdrawing:.2f} s")
        assert blocking < 2 * opening and withdrawing < 2 * opening

        for n in range(TOGETHER):
            add_trip_together(n)
        print(f"a block on {TOGETHER} trips took {seconds(block_together):.2f} s")
        for n in range(1, TOGETHER, 2):
            assert send("GET", f"/grants/{n:x>200}")[1]["status"] == "closed"
    finally:
        process.terminate()
        process.wait()
