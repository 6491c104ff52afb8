"""Runs the built program, for the scripts in this folder."""
import os
import subprocess

PROGRAM = os.environ["PROGRAM"]
HEADER = "accession,marker,call\n"


def run(*arguments, **options):
    """Returns how the command ended, and what it printed. The options are subprocess.run's."""
    return subprocess.run([PROGRAM, *arguments], capture_output=True, text=True, **options)


def run_ok(*arguments, **options):
    """Runs a command that has to succeed, and returns its standard output."""
    done = run(*arguments, **options)
    assert done.returncode == 0, f"{arguments[0]} exited with {done.returncode}: {done.stderr}"
    return done.stdout


def read_store():
    with open("db", "rb") as store:
        return store.read()
