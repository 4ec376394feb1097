#!/usr/bin/env python3
"""With DATA_THERE=1, the built server won't start without its data. A backup that's made as
README.md says brings the blocks back."""
import http.client
import json
import os
import subprocess
from contextlib import contextmanager

PEOPLE = {"rider": "+14155550101", "driver": "+14155550201"}
DISPATCH, PHONES = "dispatch-token-for-tests", "phone-system-token-for-tests"
ENV = dict(os.environ, POOL="+14155550901",
           DISPATCH_TOKENS=f"dispatch:{DISPATCH}", PHONE_TOKENS=f"phones:{PHONES}")


@contextmanager
def server(**settings):
    process = subprocess.Popen(os.environ["PROGRAM"], env=ENV | settings, stdout=subprocess.PIPE)
    try:
        assert process.stdout.readline().startswith(b"ready")
        yield
    finally:
        process.terminate()
        process.wait()


def put(path, key):
    connection = http.client.HTTPConnection("127.0.0.1", os.environ["PORT"], timeout=60)
    headers = {"authorization": f"Bearer {DISPATCH}", "content-type": "application/json",
               "idempotency-key": key}
    connection.request("PUT", path, json.dumps(PEOPLE), headers)
    reply = connection.getresponse()
    return reply.status, json.loads(reply.read()).get("error")


with server(DATA="data"):
    assert put("/blocks/b1", "k1") == (201, None)
subprocess.run(["cp", "-a", "data", "backup"], check=True)

# A refused start mustn't leave a store behind for the next one to find.
os.mkdir("empty")
for folder in ["empty", "empty", "missing", "missing"]:
    refused = subprocess.run(os.environ["PROGRAM"], env=ENV | {"DATA": folder, "DATA_THERE": "1"},
                             capture_output=True, timeout=60)
    assert (refused.returncode, refused.stdout) == (2, b""), refused
    assert b"DATA_THERE" in refused.stderr, refused

for folder in ["data", "backup"]:
    with server(DATA=folder, DATA_THERE="1"):
        assert put("/grants/t1", "k2") == (409, "blocked")
        assert put("/blocks/b1", "k1") == (201, None)

# Without the setting, an empty folder looks like a first start.
with server(DATA="empty"):
    assert put("/grants/t1", "k2") == (201, None)
