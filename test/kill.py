#!/usr/bin/env python3
"""Kills the built program at random moments of a load, and checks the store after each.

It goes on until enough kills have fallen inside a commit, and fails if they never do.
"""
import random
import subprocess
import time

from program import read_store, run_ok
from versions import LOAD, holds, write_batch

MARKERS, MIN_ROUNDS, MAX_ROUNDS, WANTED_INSIDE = 300, 150, 3000, 10
HEADER_BYTES = 2 * 4096

run_ok("init", "db")
write_batch(1, MARKERS)
started = time.monotonic()
subprocess.check_output(LOAD)
load_seconds = time.monotonic() - started

current, kills_inside = 1, 0
for version in range(2, 2 + MAX_ROUNDS):
    write_batch(version, MARKERS)
    before = read_store()
    load = subprocess.Popen(LOAD, stdout=subprocess.PIPE)
    time.sleep(random.uniform(0, 1.5 * load_seconds))
    load.kill()
    was_reported = load.communicate()[0].startswith(b"saved")
    assert load.returncode in (0, -9), f"batch {version} exited with {load.returncode}"
    if holds(version, MARKERS):
        current = version
    else:
        assert not was_reported, f"batch {version} was reported as saved, and is lost"
        assert holds(current, MARKERS), f"batch {version} is neither whole nor absent"

        # Recovery only cuts pages off, so any other difference is a page of the unfinished batch.
        kills_inside += not before[HEADER_BYTES:].startswith(read_store()[HEADER_BYTES:])

    # This keeps the kills spread over a load, even if the machine's speed changes.
    load_seconds *= 0.9 if was_reported else 1.05
    if version > MIN_ROUNDS and kills_inside >= WANTED_INSIDE:
        break

print(f"{kills_inside} of {version - 1} kills fell inside a commit")
assert kills_inside >= WANTED_INSIDE, "too few kills fell inside a commit"
