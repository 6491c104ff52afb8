#!/usr/bin/env python3
"""Kills the built program at random moments of a load, and checks the store after each."""
import os
import random
import subprocess
import time

PROGRAM = os.environ["PROGRAM"]
ACCESSIONS, MARKERS, ROUNDS = 20, 300, 150


def write_batch(version):
    """Every call in a batch is its version, so a store that mixes two batches shows it."""
    with open("batch.csv", "w") as batch:
        batch.write("accession,marker,call\n")
        for accession in range(ACCESSIONS):
            batch.writelines(f"p{accession},m{marker},v{version}\n" for marker in range(MARKERS))


def holds(version):
    query = " and ".join(f"m{marker}=v{version}" for marker in range(MARKERS))
    found = subprocess.check_output([PROGRAM, "search", "db", query]).split()
    return len(found) == ACCESSIONS


subprocess.check_call([PROGRAM, "init", "db"])
write_batch(0)
started = time.monotonic()
subprocess.check_output([PROGRAM, "load", "db", "batch.csv"])
load_seconds = time.monotonic() - started

current = 0
for version in range(1, ROUNDS + 1):
    write_batch(version)
    load = subprocess.Popen([PROGRAM, "load", "db", "batch.csv"], stdout=subprocess.PIPE)
    time.sleep(random.uniform(0, 1.5 * load_seconds))
    load.kill()
    was_reported = load.communicate()[0].startswith(b"saved")
    assert load.returncode in (0, -9), f"batch {version} exited with {load.returncode}"
    if holds(version):
        current = version
    else:
        assert not was_reported, f"batch {version} was reported as saved, and is lost"
        assert holds(current), f"batch {version} is neither whole nor absent"
