#!/usr/bin/env python3
"""Runs each command on a store with a million accessions, and on one with 20,000 markers."""
import os
import random
import subprocess

PROGRAM = os.environ["PROGRAM"]
rng = random.Random(1)


def run(*arguments, input=None):
    return subprocess.check_output([PROGRAM, *arguments], input=input, text=True)


def load(store, calls, results):
    rows = []
    for accession, marker, call in results:
        calls[marker][accession] = call
        rows.append(f"p{accession},m{marker},{call}\n")
    run("load", store, "-", input="accession,marker,call\n" + "".join(rows))


def check(store, accessions, markers):
    def random_call():
        return rng.choice(["A", "T", "A/T", ""])

    run("init", store)
    calls = [[""] * accessions for _ in range(markers)]
    load(store, calls, ((a, m, random_call()) for a in range(accessions) for m in range(markers)))

    last = markers - 1
    corrected = rng.choices(range(accessions), k=accessions // 10)
    load(store, calls, ((a, rng.choice([0, last]), random_call()) for a in corrected))

    deleted = set(rng.sample(range(accessions), accessions // 100 + 1))
    run("delete", store, *(f"p{a}" for a in deleted))

    expected = [
        f"p{a}"
        for a in range(accessions)
        if a not in deleted and (calls[0][a] in ("T", "A/T") or calls[last][a] == "T")
    ]
    assert run("search", store, f"not (m0=A and m{last}!=T)").split() == expected
    live = accessions - len(deleted)
    assert run("check", store) == f"ok: {live:,} accessions, {len(deleted)} deleted, {markers:,} markers\n"


check("tall", accessions=1_000_000, markers=2)
check("wide", accessions=20, markers=20_000)
