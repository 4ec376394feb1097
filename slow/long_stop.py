#!/usr/bin/env python3
"""Ends 20,000 trips, and stops the built server until their retention has ended. From its first
request after that, it has to treat them as gone. This takes about a minute, so the gate leaves it
out. Run `stet build && slow/long_stop.py tmp/main`."""
import time

from helpers.server import BEA, ELI, RED, Server, check, in_parallel

TRIPS, RETENTION = 20_000, 40
server = Server(LINGER="0s", COOLING="1s", RETENTION=f"{RETENTION}s")


def open_and_end(trip):
    check(server.ask(trip, f"+4420{trip:08}", f"+3310{trip:08}"), 201)
    check(server.end(trip), 200)


shown, reopened, reused = last = range(TRIPS, TRIPS + 3)
with server:
    in_parallel(open_and_end, range(TRIPS))
    in_parallel(open_and_end, last)
    server.stop()

time.sleep(RETENTION + 1)
with server:
    check(server.show(shown), 404, error="no_grant")
    check(server.reopen(reopened), 404, error="no_grant")
    check(server.ask(reused, BEA, ELI), 201, stand_in=RED)

    time.sleep(15)  # The cleanup takes a few seconds.
    check(server.show(reused), 200, status="active")
    assert server.reached(BEA, RED) == ELI
