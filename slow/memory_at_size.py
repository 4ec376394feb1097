#!/usr/bin/env python3
"""Fills 128 MB with trips on the built server, and checks how many fit and how much room is kept.
This takes some minutes, so the gate leaves it out. Run `stet build && slow/memory_at_size.py tmp/main`."""
import socket
import sys
import tempfile
from pathlib import Path

sys.dont_write_bytecode = True
sys.path.insert(0, str(Path(__file__).parent.parent / "test"))
from full_memory import Server


def full_of_trips_under_way(server):
    with server:
        opened = server.fill()
        ended, _ = server.end_all_but(2_000)
        print(f"{opened} trips under way fit, and then {ended} endings")
        server.cut_off_each_way(250)
    with server:
        server.cut_off_each_way(250)


def full_of_ended_trips(server):
    with server:
        opened = server.fill(ends_most=True)
        print(f"{opened} trips fit, with 19 in 20 ended")
        assert opened >= 77_000
        _, refused = server.end_all_but(1_000)
        assert refused == 0
    with server:
        server.cut_off_each_way(250)


for check in [full_of_trips_under_way, full_of_ended_trips]:
    with socket.create_server(("127.0.0.1", 0)) as free:
        port = free.getsockname()[1]
    with tempfile.TemporaryDirectory() as data:
        check(Server(sys.argv[1], port, data, "128M"))
