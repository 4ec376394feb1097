#!/usr/bin/env python3
"""Runs the built server: clients race until the pool runs out, the answers outlast a kill, and each
route takes the largest id and numbers."""
import os
from collections import Counter

from helpers.server import Server, check, in_parallel

POOL = [f"+1415555{n:04}" for n in range(20)]
DRIVERS = int(os.environ.get("DRIVERS", 100))
TRIPS_EACH = len(POOL) + 2
TOO_LONG_A_NUMBER = "+" + "9" * 65_000
server = Server(POOL=",".join(POOL))


def ask(trip):
    """Returns the rider, the driver and their stand-in, or None if the pool had run out."""
    rider, driver = f"+4420{trip:08}", f"+3310{trip // TRIPS_EACH:08}"
    reply = server.ask(trip, rider, driver)
    if reply[0] != 201:
        check(reply, 409, error="no_number_free")
        return None
    return rider, driver, reply[1]["stand_in"]


def longest_number(digit):
    return "+" + digit * 15


def check_largest_grant_and_block():
    name, rider, driver = "x" * 200, longest_number("9"), longest_number("7")
    check(server.ask(name, rider, longest_number("8")), 201)
    check(server.change_driver(name, driver), 200)
    check(server.end(name), 200)
    assert server.are_connected(rider, driver, check(server.reopen(name), 200)["stand_in"])

    block = {"block": name, "trips": []}
    assert server.block(name, rider, driver) == (201, block)
    check(server.show(name), 200, status="closed")
    assert server.show_block(name) == (200, block)
    assert server.lift(name) == (200, block)

    for put in [server.ask, server.block]:
        check(put(name + "x", rider, driver), 404)
        check(put(name, TOO_LONG_A_NUMBER, driver), 400)


def check_largest_withdrawal():
    trip = "%22" * 200
    check(server.ask(trip, longest_number("6"), longest_number("5")), 201)
    check(server.withdraw(trip + "x"), 404)
    reply = server.withdraw(trip, key="largest")
    check(reply, 200, trip='"' * 200)
    assert server.withdraw(trip, key="largest") == reply


with server:
    granted = [grant for grant in in_parallel(ask, range(DRIVERS * TRIPS_EACH)) if grant]

# Each driver got each number exactly once.
uses = Counter((driver, stand_in) for _, driver, stand_in in granted)
assert len(uses) == len(granted) == DRIVERS * len(POOL)

with server:
    assert all(in_parallel(lambda grant: server.are_connected(*grant), granted))
    check_largest_grant_and_block()
    check_largest_withdrawal()
