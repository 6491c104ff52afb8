"""Batches for the scripts that kill the program, and a way to tell which of them a store has."""
from program import HEADER, PROGRAM, run_ok

LOAD = [PROGRAM, "load", "db", "batch.csv"]
ACCESSIONS = 20


def carriers(version):
    """Each version has other carriers, so its pages can't pass for another's."""
    return [f"p{accession}" for accession in range(ACCESSIONS) if version >> accession & 1]


def write_batch(version, markers):
    """Every known call in a batch is its version, so a store that mixes two batches shows it."""
    with open("batch.csv", "w") as batch:
        batch.write(HEADER)
        for name in (f"p{accession}" for accession in range(ACCESSIONS)):
            call = f"v{version}" if name in carriers(version) else ""
            batch.writelines(f"{name},m{marker},{call}\n" for marker in range(markers))


def search(query):
    return run_ok("search", "db", query).split()


def holds(version, markers):
    each = [f"m{marker}=v{version}" for marker in range(markers)]
    with_others = [f"m{marker}!=v{version}" for marker in range(markers)]
    return (
        search(" and ".join(each)) == carriers(version)
        and search(" or ".join(each + with_others)) == carriers(version)
    )
