#!/usr/bin/env python3
"""Fills 128 MB with trips on the built server, and checks how many fit, how much room is kept, and
what a repeat gets when there was no room for its reply.
This takes some minutes, so the gate leaves it out. Run `stet build && slow/memory_at_size.py tmp/main`."""
import socket
import sys
import tempfile
from pathlib import Path

sys.dont_write_bytecode = True
sys.path.insert(0, str(Path(__file__).parent.parent / "test"))
from full_memory import Server


def full_of_trips_under_way(server):
    with server:
        opened = server.fill()
        ended, _ = server.end_all_but(2_000)
        print(f"{opened} trips under way fit, and then {ended} endings")
        server.cut_off_each_way(250)
    with server:
        server.cut_off_each_way(250)


def full_of_ended_trips(server):
    with server:
        opened = server.fill(ends_most=True)
        print(f"{opened} trips fit, with 19 in 20 ended")
        assert opened >= 77_000
        _, refused = server.end_all_but(1_000)
        assert refused == 0
    with server:
        server.cut_off_each_way(250)


def long_reply_to_a_block(server):
    people = {"rider": "+14155550101", "driver": "+14155550201"}
    trips = [str(n) * 200 for n in range(10)]
    with server:
        for trip in trips:
            assert server.send("PUT", f"/grants/{trip}", people)[0] == 201
        assert server.fill(ends_most=True, limit=70_000) == 70_000

        block = {"block": "b1", "trips": trips}
        assert server.send("PUT", "/blocks/b1", people, key="k1") == (201, block)
        assert server.send("PUT", "/blocks/b1", people, key="k1") == (200, block)
        assert server.send("DELETE", "/blocks/b1", key="k2") == (200, block)
        for status, body in [server.send("PUT", "/blocks/b1", people, key="k1"),
                             server.send("DELETE", "/blocks/b1", key="k2"),
                             server.send("GET", "/blocks/b1")]:
            assert (status, body["error"]) == (404, "no_block"), body


for check in [full_of_trips_under_way, full_of_ended_trips, long_reply_to_a_block]:
    with socket.create_server(("127.0.0.1", 0)) as free:
        port = free.getsockname()[1]
    with tempfile.TemporaryDirectory() as data:
        check(Server(sys.argv[1], port, data, "128M"))
