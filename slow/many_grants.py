#!/usr/bin/env python3
"""Opens 200,000 trips on the built server, and checks that blocking a pair or withdrawing a grant
then takes about as long as opening a trip. Then it blocks two people who have 20,000 trips together.
This takes over a minute, so the gate leaves it out. Run `stet build && slow/many_grants.py tmp/main`."""
import time

from helpers.server import ANN, DAN, Server, check, in_parallel

TRIPS, TIMED, TOGETHER = 200_000, 1_000, 20_000
server = Server(COOLING="0s", LINGER="1h")


def parties(trip):
    return f"+4420{trip:08}", f"+3310{trip:08}"


def open_trip(trip):
    check(server.ask(trip, *parties(trip)), 201)


def block(trip):
    assert server.block(f"b{trip}", *parties(trip)) == (201, {"block": f"b{trip}", "trips": [str(trip)]})


def withdraw(trip):
    check(server.withdraw(trip), 200, status="closed")


def seconds(action, *args):
    began = time.monotonic()
    action(*args)
    return time.monotonic() - began


def check_speed_among_other_trips():
    in_parallel(open_trip, range(TRIPS))

    # They take turns, so that a busy machine slows both alike.
    opening = blocking = withdrawing = 0
    for n in range(TIMED):
        opening += seconds(open_trip, TRIPS + n)
        blocking += seconds(block, n * (TRIPS // TIMED))
        withdrawing += seconds(withdraw, n * (TRIPS // TIMED) + 1)
    print(f"{TIMED} trips took {opening:.2f} s, {TIMED} blocks {blocking:.2f} s, "
          f"and {TIMED} withdrawals {withdrawing:.2f} s")
    assert blocking < 2 * opening and withdrawing < 2 * opening


def check_block_on_many_trips():
    trips = [f"{n:x>200}" for n in range(TOGETHER)]
    under_way, ended = trips[::2], trips[1::2]

    # With no cooling, the rider's number is free again once the trip's driver has been changed.
    for n, trip in enumerate(trips):
        check(server.ask(trip, ANN, f"+3491{n:08}"), 201)
        check(server.change_driver(trip, DAN), 200, status="needs_number")
    for trip in ended:
        check(server.end(trip), 200)

    took = seconds(lambda: check(server.block("together", ANN, DAN), 201, trips=sorted(under_way)))
    print(f"a block on {TOGETHER} trips took {took:.2f} s")
    for trip in ended:
        check(server.show(trip), 200, status="closed")


with server:
    check_speed_among_other_trips()
    check_block_on_many_trips()
