#!/usr/bin/env python3
"""A start with a bad setting makes no folder for its data, and a good one keeps its data private."""
import os
import stat
from pathlib import Path

from helpers.server import ANN, DAN, Server, check

data = Path("data")

for setting, value in [("HOST", "not a host"), ("DISPATCH_TOKENS", ""), ("PHONE_TOKENS", "")]:
    Server(DATA=str(data), **{setting: value}).check_start_refused(setting)
    assert not data.exists(), setting

os.umask(0o022)
with Server(DATA=str(data)) as server:
    check(server.ask("t1", ANN, DAN), 201)

files = list(data.rglob("*"))
assert files
for path in [data] + files:
    assert path.stat().st_mode & (stat.S_IRWXG | stat.S_IRWXO) == 0, path
