#!/usr/bin/env python3
"""Fills 128 MB with trips on the built server, and checks how many fit, how much room is kept, and
what a repeat gets when there was no room for its reply.
This takes some minutes, so the gate leaves it out. Run `stet build && slow/memory_at_size.py tmp/main`."""
from helpers.crowd import Crowd
from helpers.server import ANN, DAN, LARGE_POOL, Server, check


def check_full_of_trips_under_way(server):
    crowd = Crowd(server)
    with server:
        opened = crowd.fill()
        ended, _ = crowd.end_all_but(2_000)
        print(f"{opened} trips under way fit, and then {ended} endings")
        crowd.cut_off_each_way(250)
    with server:
        crowd.cut_off_each_way(250)


def check_full_of_ended_trips(server):
    crowd = Crowd(server)
    with server:
        opened = crowd.fill(ends_most=True)
        print(f"{opened} trips fit, with 19 in 20 ended")
        assert opened >= 77_000
        _, refused = crowd.end_all_but(1_000)
        assert refused == 0
    with server:
        crowd.cut_off_each_way(250)


def check_long_reply_to_a_block(server):
    crowd = Crowd(server)
    trips = [str(n) * 200 for n in range(10)]
    with server:
        for trip in trips:
            check(server.ask(trip, ANN, DAN, key=crowd.key()), 201)
        assert crowd.fill(ends_most=True, limit=70_000) == 70_000

        block = {"block": "b1", "trips": trips}
        assert server.block("b1", ANN, DAN, key="k1") == (201, block)
        assert server.block("b1", ANN, DAN, key="k1") == (200, block)
        assert server.lift("b1", key="k2") == (200, block)
        check(server.block("b1", ANN, DAN, key="k1"), 404, error="no_block")
        check(server.lift("b1", key="k2"), 404, error="no_block")
        check(server.show_block("b1"), 404, error="no_block")


for run in [check_full_of_trips_under_way, check_full_of_ended_trips, check_long_reply_to_a_block]:
    run(Server(POOL=LARGE_POOL, STET_MEMORY="128M"))
