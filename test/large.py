#!/usr/bin/env python3
"""Runs each command on a store with a million accessions, and on one with 20,000 markers."""
import fcntl
import random

from program import HEADER, run, run_ok

rng = random.Random(1)


def batch(results):
    return HEADER + "".join(f"p{a},m{m},{call}\n" for a, m, call in results)


def load(store, calls, results):
    for accession, marker, call in results:
        calls[marker][accession] = call
    run_ok("load", store, "-", input=batch(results))


def check_list(store, calls, results):
    last = {(a, f"m{m}"): (calls[m][a], call) for a, m, call in results}
    expected = [
        f"p{a},{marker},{stored},{call}"
        for (a, marker), (stored, call) in sorted(last.items())
        if stored not in ("", call)
    ]
    assert run_ok("preview", store, "-", "--list", input=batch(results)).split()[1:] == expected


def check(store, accessions, markers):
    def random_call():
        return rng.choice(["A", "T", "A/T", ""])

    run_ok("init", store)
    calls = [[""] * accessions for _ in range(markers)]
    load(store, calls, [(a, m, random_call()) for a in range(accessions) for m in range(markers)])

    retest = [(a, m, random_call()) for a in reversed(range(accessions)) for m in range(markers)]
    check_list(store, calls, retest)

    last = markers - 1
    corrected = rng.choices(range(accessions), k=accessions // 10)
    load(store, calls, [(a, rng.choice([0, last]), random_call()) for a in corrected])

    deleted = set(rng.sample(range(accessions), accessions // 100 + 1))
    run_ok("delete", store, *(f"p{a}" for a in deleted))

    messages = [
        f"seedbits: the batch has a result for p{a}, which was deleted"
        for a in sorted(deleted, reverse=True)
    ]
    for command in ("preview", "load"):
        done = run(command, store, "-", input=batch(retest))
        assert (done.returncode, done.stdout) == (1, "")
        assert done.stderr.splitlines() == messages

    expected = [
        f"p{a}"
        for a in range(accessions)
        if a not in deleted and (calls[0][a] in ("T", "A/T") or calls[last][a] == "T")
    ]
    assert run_ok("search", store, f"not (m0=A and m{last}!=T)").split() == expected

    expected = [
        f"p{a}"
        for a in range(accessions)
        if a not in deleted and (calls[0][a] in ("A", "A/T") or calls[last][a] == "A")
    ]
    assert run_ok("search", store, f"m0 has A or not m{last} has T").split() == expected

    live = accessions - len(deleted)
    summary = f"ok: {live:,} accessions, {len(deleted)} deleted, {markers:,} markers\n"
    assert run_ok("check", store) == summary


def check_summary(store):
    """Its numbers have commas, and it doesn't wait for another reader."""
    run_ok("init", store)
    run_ok("load", store, "-", input=batch((0, m, "A") for m in range(3000)))
    retest = batch((0, m, "T" if m < 1000 else "A") for m in range(4500))
    with open(store) as reader:
        fcntl.flock(reader, fcntl.LOCK_SH)
        assert run_ok("preview", store, "-", input=retest).splitlines() == [
            "would save: 4,500 results for 1 accession",
            "new: 0 accessions, 1,500 markers",
            "calls: 1,500 added, 2,000 confirmed, 1,000 changed, 0 blanked, 0 kept, 0 still missing",
            "new variant at 1,500 markers: A",
            "new variant at 1,000 markers: T",
            "differs at 1,000 of 3,000 markers: p0",
        ]


check_summary("one")
check("tall", accessions=1_000_000, markers=2)
check("wide", accessions=20, markers=20_000)
