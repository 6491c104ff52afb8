#!/usr/bin/env python3
"""Cuts a batch at each byte of its last line, and sends it to the built program in each way.

Only an ordinary file that's given by its name may lack its last line break.
"""
import os
import pty
import threading

from program import HEADER, read_store, run, run_ok

START, LAST_LINE = HEADER + "PI1,m1,T\n", "PI2,m1,A/T\n"


def write(name, data):
    with open(name, "w") as file:
        file.write(data)


def dash(command, data):
    return run(command, "db", "-", input=data)


def piped_stdin(command, data):
    return run(command, "db", "/dev/stdin", input=data)


def substituted_process(command, data):
    reader, writer = os.pipe()
    write(writer, data)
    with open(reader):
        return run(command, "db", f"/dev/fd/{reader}", pass_fds=[reader])


def named_pipe(command, data):
    threading.Thread(target=write, args=("pipe.csv", data), daemon=True).start()
    return run(command, "db", "link.csv")


def terminal(command, data):
    keyboard, device = pty.openpty()
    with open(keyboard), open(device):
        # The first Ctrl-D sends an unfinished line.
        os.write(keyboard, data.encode() + b"\x04\x04")
        return run(command, "db", "/dev/stdin", stdin=device)


def file_as_dash(command, data):
    write("batch.csv", data)
    with open("batch.csv") as file:
        return run(command, "db", "-", stdin=file)


def named_file(command, data):
    write("batch.csv", data)
    return run(command, "db", "batch.csv")


def file_as_stdin(command, data):
    write("batch.csv", data)
    with open("batch.csv") as file:
        return run(command, "db", "/dev/stdin", stdin=file)


run_ok("init", "db")
os.mkfifo("pipe.csv")
os.symlink("pipe.csv", "link.csv")

for command in ("preview", "load"):
    for send in (dash, piped_stdin, substituted_process, named_pipe, terminal, file_as_dash):
        before = read_store()
        for size in range(1, len(LAST_LINE)):
            done = send(command, START + LAST_LINE[:size])
            assert done.returncode == 1 and "line 3: there's no line break" in done.stderr, (
                f"{send.__name__}: {done}"
            )
        assert read_store() == before
        done = send(command, START + LAST_LINE)
        assert done.returncode == 0 and "2 results" in done.stdout, f"{send.__name__}: {done}"

    for send in (named_file, file_as_stdin):
        done = send(command, START + LAST_LINE[:-1])
        assert done.returncode == 0 and "2 results" in done.stdout, f"{send.__name__}: {done}"
