#!/usr/bin/env python3
"""Fills the built server's memory with trips, and then with their endings. People can still be cut
off after that, and after a restart. Long ids make this quick, and slow/memory_at_size.py uses its
helpers to do the same with UUIDs."""
import http.client
import itertools
import json
import os
import subprocess
import threading
import uuid
from collections import deque
from concurrent.futures import ThreadPoolExecutor

POOL = [f"+1415555{n:04}" for n in range(900, 930)]
DISPATCH, PHONES = "dispatch-token-for-tests", "phone-system-token-for-tests"
CLIENTS = 16


class Server:
    def __init__(self, program, port, data, memory):
        self.program, self.port = program, port
        self.env = dict(os.environ, POOL=",".join(POOL), DATA=data, PORT=str(port), STET_MEMORY=memory,
                        DISPATCH_TOKENS=f"dispatch:{DISPATCH}", PHONE_TOKENS=f"phones:{PHONES}")
        self.people = itertools.count()
        self.under_way = deque()

    def __enter__(self):
        self.local = threading.local()
        self.process = subprocess.Popen(self.program, env=self.env, stdout=subprocess.PIPE,
                                        stderr=subprocess.DEVNULL)
        assert self.process.stdout.readline().startswith(b"ready")
        return self

    def __exit__(self, *_):
        self.process.kill()
        self.process.wait()

    def send(self, method, path, body=None, key=None, token=DISPATCH):
        if not hasattr(self.local, "connection"):
            self.local.connection = http.client.HTTPConnection("127.0.0.1", self.port, timeout=60)
        headers = {"authorization": f"Bearer {token}", "content-type": "application/json"}
        if method != "GET":
            headers["idempotency-key"] = key or str(uuid.uuid4())
        self.local.connection.request(method, path, body and json.dumps(body).encode(), headers)
        reply = self.local.connection.getresponse()
        return reply.status, json.loads(reply.read())

    def new_person(self):
        # Real numbers don't come in order, and tables take more memory at a restart if they don't.
        return f"+4420{next(self.people) * 2_654_435_761 % 10**8:08}"

    def open_trip(self, id_size):
        """Returns the trip, or None if there was no room."""
        trip = str(uuid.uuid4()).ljust(id_size, "x")
        people = {"rider": self.new_person(), "driver": self.new_person()}
        status, body = self.send("PUT", f"/grants/{trip}", people)
        assert status == 201 or (status, body["error"]) == (507, "memory"), body
        return (trip, people, body["stand_in"]) if status == 201 else None

    def end_trip(self, trip):
        status, body = self.send("POST", f"/grants/{trip[0]}/end")
        assert status == 200 or (status, body["error"]) == (507, "memory"), body
        return status == 200

    def fill(self, id_size=36, ends_most=False, limit=None):
        """Returns how many trips were opened. With `ends_most`, 19 in 20 are ended at once."""
        opened = itertools.count(1)

        def add_trip():
            trip = self.open_trip(id_size)
            if trip and ends_most and next(opened) % 20:
                assert self.end_trip(trip)
            elif trip:
                self.under_way.append(trip)
            return trip is not None

        return until_refused(add_trip, 320, limit)[0]

    def end_all_but(self, left):
        """Returns how many endings succeeded, and how many were refused."""
        def end_one():
            trip = self.under_way.pop()
            has_ended = self.end_trip(trip)
            if not has_ended:
                self.under_way.appendleft(trip)
            return has_ended

        return until_refused(end_one, 160, len(self.under_way) - left)

    def cut_off(self, how):
        trip, people, stand_in = self.under_way.pop()
        call = {"caller": people["driver"], "stand_in": stand_in}
        assert self.send("POST", "/calls/route", call, token=PHONES)[0] == 200
        status, body = self.send(*{
            "block": ("PUT", f"/blocks/{trip}", people),
            "change": ("PUT", f"/grants/{trip}/driver", {"driver": self.new_person()}),
            "withdraw": ("DELETE", f"/grants/{trip}"),
        }[how])
        assert status == (201 if how == "block" else 200), (how, status, body)
        assert self.send("POST", "/calls/route", call, token=PHONES)[1]["error"] == "no_route"

    def cut_off_each_way(self, count):
        with ThreadPoolExecutor(CLIENTS) as clients:
            list(clients.map(self.cut_off, ["block", "change", "withdraw"] * count))


def until_refused(action, in_a_row, limit):
    """Has every client repeat the action until that many in a row are refused, or `limit` have
    succeeded. Returns how many succeeded, and how many were refused."""
    lock = threading.Lock()
    begun = refused = streak = 0

    def repeat(_):
        nonlocal begun, refused, streak
        while True:
            with lock:
                if streak >= in_a_row or begun - refused == limit:
                    return
                begun += 1
            has_succeeded = action()
            with lock:
                refused += not has_succeeded
                streak = 0 if has_succeeded else streak + 1

    with ThreadPoolExecutor(CLIENTS) as clients:
        list(clients.map(repeat, range(CLIENTS)))
    return begun - refused, refused


if __name__ == "__main__":
    server = Server(os.environ["PROGRAM"], os.environ["PORT"], "data", "64M")
    with server:
        server.fill(id_size=200)
        ended, refused = server.end_all_but(2_000)
        assert ended >= 100 and refused >= 160, (ended, refused)
        server.cut_off_each_way(50)
    with server:
        server.cut_off_each_way(50)
