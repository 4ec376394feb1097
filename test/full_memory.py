#!/usr/bin/env python3
"""Fills the built server's memory, and checks that people can still be cut off, and a block lifted.
Long ids make this quick, and slow/memory_at_size.py does the same with UUIDs."""
from helpers.crowd import Crowd
from helpers.server import ANN, DAN, LARGE_POOL, Server, check, in_parallel


def check_full_of_trips_and_their_endings(server):
    crowd = Crowd(server, id_size=200)
    with server:
        stand_in = check(server.ask("t1", ANN, DAN), 201)["stand_in"]
        check(server.block("b1", ANN, DAN), 201)
        crowd.fill()
        ended, refused = crowd.end_all_but(2_000)
        assert ended >= 100 and refused >= 160, (ended, refused)

        assert server.lift("b1", key="k1") == (200, {"block": "b1", "trips": ["t1"]})
        check(server.change_driver("t1", DAN, key="k2"), 200, status="active", stand_in=stand_in)
        assert server.are_connected(ANN, DAN, stand_in)
        crowd.cut_off_each_way(50)
    with server:
        crowd.cut_off_each_way(50)


def check_full_of_trips_with_no_keys(server):
    crowd = Crowd(server, id_size=200, sends_keys=False)
    with server:
        crowd.fill()
        changed = in_parallel(crowd.cut_off, [crowd.change_driver] * 20)
        assert all(in_parallel(crowd.end_trip, changed))
        crowd.cut_off_each_way(20)


# Under a much lower limit, the requests that are in flight would use up the reserve.
for run in [check_full_of_trips_and_their_endings, check_full_of_trips_with_no_keys]:
    run(Server(POOL=LARGE_POOL, STET_MEMORY="64M"))
