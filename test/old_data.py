#!/usr/bin/env python3
"""Starts the built server on data that was saved before there were blocks, and blocks its people.

The old build wrote before_blocks.tar.xz. With just X in POOL, it opened t9 for R and D, and changed
its driver to E, which left it without a number. With X and Y, it then opened t10 for Q and D, on Y.
Neither trip has ended, so the data doesn't go stale."""
import http.client
import json
import os
import subprocess
import tarfile
from pathlib import Path

R, Q, D, E = "+14155550101", "+14155550102", "+14155550201", "+14155550202"
X, Y = "+14155550901", "+14155550902"
DISPATCH, PHONES = "dispatch-token-for-tests", "phone-system-token-for-tests"


def send(method, path, body, token=DISPATCH):
    connection = http.client.HTTPConnection("127.0.0.1", os.environ["PORT"], timeout=60)
    headers = {"authorization": f"Bearer {token}", "content-type": "application/json"}
    connection.request(method, path, json.dumps(body), headers)
    reply = connection.getresponse()
    return reply.status, json.loads(reply.read())


def call(caller, stand_in):
    return send("POST", "/calls/route", {"caller": caller, "stand_in": stand_in}, PHONES)[1]


with tarfile.open(Path(__file__).with_name("before_blocks.tar.xz")) as saved:
    saved.extractall()

env = dict(os.environ, POOL=f"{X},{Y}", DATA="data",
           DISPATCH_TOKENS=f"dispatch:{DISPATCH}", PHONE_TOKENS=f"phones:{PHONES}")
process = subprocess.Popen(os.environ["PROGRAM"], env=env, stdout=subprocess.PIPE)
try:
    assert process.stdout.readline().startswith(b"ready")
    reply = send("PUT", "/blocks/b1", {"rider": R, "driver": E})
    assert reply == (201, {"block": "b1", "trips": ["t9"]}), reply
    status, body = send("PUT", "/grants/t9/driver", {"driver": E})
    assert (status, body.get("error")) == (409, "blocked"), body

    assert call(Q, Y) == {"connect_to": D, "caller_id": Y}
    reply = send("PUT", "/blocks/b2", {"rider": D, "driver": Q})
    assert reply == (201, {"block": "b2", "trips": ["t10"]}), reply
    assert call(Q, Y).get("error") == call(D, Y).get("error") == "no_route"
finally:
    process.kill()
    process.wait()
