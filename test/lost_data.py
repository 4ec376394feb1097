#!/usr/bin/env python3
"""With DATA_THERE=1, the built server won't start without its data. A backup that's made as
README.md says brings the blocks back."""
import os
import subprocess

from helpers.server import ANN, DAN, Server, check

with Server(DATA="data") as server:
    check(server.block("b1", ANN, DAN, key="k1"), 201)
    server.stop()
subprocess.run(["cp", "-a", "data", "backup"], check=True)

# A refused start mustn't leave a store behind for the next one to find.
os.mkdir("empty")
for folder in ["empty", "empty", "missing", "missing"]:
    Server(DATA=folder, DATA_THERE="1").check_start_refused("DATA_THERE")

for folder in ["data", "backup"]:
    with Server(DATA=folder, DATA_THERE="1") as server:
        check(server.ask("t1", ANN, DAN, key="k2"), 409, error="blocked")
        check(server.block("b1", ANN, DAN, key="k1"), 201)

# Without the setting, an empty folder looks like a first start.
with Server(DATA="empty") as server:
    check(server.ask("t1", ANN, DAN, key="k2"), 201)
