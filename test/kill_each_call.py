#!/usr/bin/env python3
"""Kills the built program before each write, sync and truncation of a load, by strace. It then
kills the next load before each of its own, which begin with those of recovery."""
import itertools
import os
import subprocess
import sys

from program import read_store, run_ok
from versions import LOAD, holds, write_batch

MARKERS = 2
STRACE = ["strace", "-f", "-o", os.devnull]

if subprocess.run(" ".join(STRACE + ["true"]), shell=True).returncode != 0:
    with open(os.environ["SKIP_FILE"], "w") as reason:
        reason.write("strace is missing, or may not trace a child")
    sys.exit(0)


def killed_loads(version):
    """Yields after each killed load of this version. Each starts from the store as it is now."""
    start = read_store()
    for call in ("pwrite64", "fsync", "ftruncate"):
        for count in itertools.count(1):
            with open("db", "wb") as store:
                store.write(start)
            write_batch(version, MARKERS)
            inject = ["-e", f"inject={call}:signal=KILL:when={count}"]
            load = subprocess.run(STRACE + inject + LOAD, capture_output=True)
            if load.returncode == 0:
                assert count > 1, f"a load never calls {call}, so this script is out of date"
                assert load.stdout.startswith(b"saved") and holds(version, MARKERS)
                break
            assert load.returncode == -9 and not load.stdout, f"{call} {count}: {load}"
            yield f"{call} {count}"


run_ok("init", "db")
for version in (1, 2):  # The second frees pages, for the others to reuse.
    write_batch(version, MARKERS)
    subprocess.check_output(LOAD)

outcomes = set()
for first_kill in killed_loads(3):
    survivor = 3 if holds(3, MARKERS) else 2
    assert holds(survivor, MARKERS), f"a batch is neither whole nor absent after {first_kill}"
    for second_kill in killed_loads(4):
        last = 4 if holds(4, MARKERS) else survivor
        assert holds(last, MARKERS), f"the store is wrong after {first_kill} and {second_kill}"
        outcomes.add((survivor, last))

assert outcomes == {(2, 2), (2, 4), (3, 3), (3, 4)}, "the kills missed one side of a commit"
