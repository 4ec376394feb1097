#!/usr/bin/env python3
"""Runs the built server: clients race until the pool runs out, the answers outlast a kill, and
people can still be cut off or blocked, and grants withdrawn, once memory is full."""
import http.client
import itertools
import json
import os
import subprocess
import threading
from collections import Counter
from concurrent.futures import ThreadPoolExecutor
from contextlib import contextmanager

POOL = [f"+1415555{n:04}" for n in range(20)]
DRIVERS = int(os.environ.get("DRIVERS", 100))
TRIPS_EACH = len(POOL) + 2
DISPATCH, PHONES = "dispatch-token-for-tests", "phone-system-token-for-tests"
local = threading.local()


@contextmanager
def server(data="data", **settings):
    env = dict(os.environ, POOL=",".join(POOL), DATA=data, **settings,
               DISPATCH_TOKENS=f"dispatch:{DISPATCH}", PHONE_TOKENS=f"phones:{PHONES}")
    with open("server.log", "a") as log:
        process = subprocess.Popen(os.environ["PROGRAM"], env=env, stdout=subprocess.PIPE, stderr=log)
    try:
        assert process.stdout.readline().startswith(b"ready")
        with ThreadPoolExecutor(16) as clients:
            yield clients
    finally:
        process.kill()
        process.wait()


def send(token, method, path, body, key=None):
    if not hasattr(local, "connection"):
        local.connection = http.client.HTTPConnection("127.0.0.1", os.environ["PORT"], timeout=60)
    headers = {"authorization": f"Bearer {token}", "content-type": "application/json"}
    if key:
        headers["idempotency-key"] = key
    local.connection.request(method, path, None if body is None else json.dumps(body), headers)
    reply = local.connection.getresponse()
    return reply.status, json.loads(reply.read())


def parties(trip):
    return {"rider": f"+4420{trip:08}", "driver": f"+3310{trip // TRIPS_EACH:08}"}


def ask(trip):
    status, body = send(DISPATCH, "PUT", f"/grants/{trip}", parties(trip))
    assert status == 201 or (status, body["error"]) == (409, "no_number_free"), body
    return body.get("stand_in")


def check_connected(people, stand_in):
    for caller, callee in [("rider", "driver"), ("driver", "rider")]:
        reply = send(PHONES, "POST", "/calls/route", {"caller": people[caller], "stand_in": stand_in})
        assert reply == (200, {"connect_to": people[callee], "caller_id": stand_in}), reply


def check_largest_inputs():
    path = "/grants/" + "x" * 200
    people = {"rider": "+" + "9" * 15, "driver": "+" + "8" * 15}
    assert send(DISPATCH, "PUT", path, people)[0] == 201
    people["driver"] = "+" + "7" * 15
    assert send(DISPATCH, "PUT", path + "/driver", {"driver": people["driver"]})[0] == 200
    assert send(DISPATCH, "POST", path + "/end", {})[0] == 200
    check_connected(people, send(DISPATCH, "POST", path + "/reopen", {})[1]["stand_in"])
    assert send(DISPATCH, "PUT", path + "x", people)[0] == 404
    assert send(DISPATCH, "PUT", path, dict(people, rider="+" + "9" * 65_000))[0] == 400


def check_largest_block():
    name = "x" * 200
    path = "/blocks/" + name
    people = {"rider": "+" + "9" * 15, "driver": "+" + "7" * 15}
    assert send(DISPATCH, "PUT", path, people) == (201, {"block": name, "trips": []})
    assert send(DISPATCH, "GET", "/grants/" + name, None)[1]["status"] == "closed"
    for method in ["GET", "DELETE"]:
        assert send(DISPATCH, method, path, None) == (200, {"block": name, "trips": []})
    assert send(DISPATCH, "PUT", path + "x", people)[0] == 404
    assert send(DISPATCH, "PUT", path, dict(people, rider="+" + "9" * 65_000))[0] == 400


def check_largest_withdrawal():
    path = "/grants/" + "%22" * 200
    people = {"rider": "+" + "6" * 15, "driver": "+" + "5" * 15}
    assert send(DISPATCH, "PUT", path, people)[0] == 201
    assert send(DISPATCH, "DELETE", path + "x", None)[0] == 404
    status, body = send(DISPATCH, "DELETE", path, None, key="largest")
    assert (status, body["trip"]) == (200, '"' * 200), body
    assert send(DISPATCH, "DELETE", path, None, key="largest") == (status, body)


def fill_memory(client):
    for n in itertools.count(client, 16):
        people = {"rider": f"+4930{n:08}", "driver": f"+3491{n:08}"}
        status, body = send(DISPATCH, "PUT", f"/grants/{n:x>200}", people)
        if status != 201:
            return status, body["error"]


def check_cut_off_when_full(trip, stand_in):
    people = parties(trip)
    check_connected(people, stand_in)
    status, body = send(DISPATCH, "PUT", f"/grants/{trip}/driver", {"driver": f"+3906{trip:08}"})
    assert status == 200, body
    call = {"caller": people["driver"], "stand_in": stand_in}
    assert send(PHONES, "POST", "/calls/route", call)[0] == 404
    status, body = send(DISPATCH, "POST", f"/grants/{trip}/end", {})
    assert status == 200, body


def check_blocked_when_full(trip, stand_in):
    people = parties(trip)
    check_connected(people, stand_in)
    reply = send(DISPATCH, "PUT", f"/blocks/{trip}", people)
    assert reply == (201, {"block": str(trip), "trips": [str(trip)]}), reply
    call = {"caller": people["driver"], "stand_in": stand_in}
    assert send(PHONES, "POST", "/calls/route", call)[0] == 404


def check_withdrawn_when_full(trip, stand_in):
    people = parties(trip)
    check_connected(people, stand_in)
    status, body = send(DISPATCH, "DELETE", f"/grants/{trip}", None, key=f"withdraw-{trip}")
    assert (status, body.get("status")) == (200, "closed"), body
    assert send(DISPATCH, "DELETE", f"/grants/{trip}", None, key=f"withdraw-{trip}") == (status, body)
    call = {"caller": people["driver"], "stand_in": stand_in}
    assert send(PHONES, "POST", "/calls/route", call)[0] == 404


with server() as clients:
    stand_ins = clients.map(ask, range(DRIVERS * TRIPS_EACH))
    granted = [(parties(trip), stand_in) for trip, stand_in in enumerate(stand_ins) if stand_in]

# Each driver got each number exactly once.
uses = Counter((people["driver"], stand_in) for people, stand_in in granted)
assert len(uses) == len(granted) == DRIVERS * len(POOL)

with server() as clients:
    list(clients.map(lambda grant: check_connected(*grant), granted))
    check_largest_inputs()
    check_largest_block()
    check_largest_withdrawal()

# Under a much lower limit, the requests that are in flight would use up the reserve.
with server("small", STET_MEMORY="64M") as clients:
    trips = range(len(POOL))
    stand_ins = list(clients.map(ask, trips))
    to_block = range(TRIPS_EACH, TRIPS_EACH + len(POOL))
    to_stop = list(clients.map(ask, to_block))
    to_withdraw = range(2 * TRIPS_EACH, 2 * TRIPS_EACH + len(POOL))
    to_free = list(clients.map(ask, to_withdraw))
    refusals = set(clients.map(fill_memory, range(16)))
    assert refusals == {(507, "memory")}, refusals
    list(clients.map(check_cut_off_when_full, trips, stand_ins))
    list(clients.map(check_blocked_when_full, to_block, to_stop))
    list(clients.map(check_withdrawn_when_full, to_withdraw, to_free))
