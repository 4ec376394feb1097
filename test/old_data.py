#!/usr/bin/env python3
"""Starts the built server on data that was saved before there were blocks, and blocks its people.

The old build wrote before_blocks.tar.xz. With just red in POOL, it opened t9 for Ann and Dan, and
changed its driver to Eli, which left it without a number. With red and blue, it then opened t10 for
Bea and Dan, on blue. Neither trip has ended, so the data doesn't go stale."""
import tarfile
from pathlib import Path

from helpers.server import ANN, BEA, BLUE, DAN, ELI, RED, Server, check

with tarfile.open(Path(__file__).with_name("before_blocks.tar.xz")) as saved:
    saved.extractall()

with Server(POOL=f"{RED},{BLUE}", DATA="data") as server:
    assert server.block("b1", ANN, ELI) == (201, {"block": "b1", "trips": ["t9"]})
    check(server.change_driver("t9", ELI), 409, error="blocked")

    assert server.reached(BEA, BLUE) == DAN
    assert server.block("b2", DAN, BEA) == (201, {"block": "b2", "trips": ["t10"]})
    assert server.are_cut_off(BEA, DAN, BLUE)
