#!/usr/bin/env python3
"""Changes a store of a million accessions while scripts keep searching it."""
import threading
from concurrent.futures import ThreadPoolExecutor

from program import HEADER, run_ok

ACCESSIONS, VARIANTS, SCRIPTS = 1_000_000, 1000, 8

# This is far longer than a turn takes, as other tests may share the machine.
PATIENCE_SECONDS = 40


def among_searches(*arguments, input=None):
    """Runs a command once each script has had an answer, and while they go on searching."""
    all_started, is_over = threading.Barrier(SCRIPTS + 1), threading.Event()

    def search():
        return run_ok("search", "db", "s0 has 152", timeout=PATIENCE_SECONDS)

    def script():
        search()
        all_started.wait(PATIENCE_SECONDS)
        while not is_over.is_set():
            assert search().startswith("p52\n")

    with ThreadPoolExecutor(SCRIPTS) as pool:
        scripts = [pool.submit(script) for _ in range(SCRIPTS)]
        try:
            all_started.wait(PATIENCE_SECONDS)
            output = run_ok(*arguments, input=input, timeout=PATIENCE_SECONDS)
        finally:
            is_over.set()
    for each in scripts:
        each.result()
    return output


run_ok("init", "db", timeout=PATIENCE_SECONDS)
rows = (f"p{number},s0,{100 + number % VARIANTS}/2000\n" for number in range(ACCESSIONS))
run_ok("load", "db", "-", input=HEADER + "".join(rows), timeout=PATIENCE_SECONDS)

assert among_searches("load", "db", "-", input=HEADER + "p0,s0,1/2\n").startswith("saved")
assert among_searches("delete", "db", "p1").startswith("saved")
