#!/usr/bin/env python3
# Changes the input file of the built program, $PROGRAM, while it waits for its answers to be read.
import os
import shutil
import subprocess
import time
from pathlib import Path

PROGRAM = os.environ["PROGRAM"]
LOBBY = "".join(f"lobby 1 {n} A3 -1\n" for n in range(1, 50_001))
DOCK = "".join(f"dock 7 {n} B1 +20\n" for n in range(1, 60_001))


def run(*arguments, input=""):
    return subprocess.check_output([PROGRAM, *arguments], input=input, text=True)


def feed_during(change, how):
    """Feeds LOBBY to a new store, and calls `change` after the first answer."""
    shutil.rmtree("stock", ignore_errors=True)
    heading = "machine generation sequence slot change\n" if how == "partly read" else ""
    Path("in").write_text(heading + LOBBY)
    with open("in", "r+b" if how == "writable" else "rb", buffering=0) as file:
        file.seek(len(heading))
        feeder = subprocess.Popen(
            [PROGRAM, "feed", "stock"] + (["in"] if how == "named" else []),
            stdin=subprocess.DEVNULL if how == "named" else file,
            stdout=subprocess.PIPE,
            stderr=subprocess.PIPE,
            text=True,
        )
    assert feeder.stdout.readline() == "lobby 1 1 applied\n"
    time.sleep(0.2)  # By now it has filled the pipe, so the whole change falls between two reads.
    change()
    _, errors = feeder.communicate()
    return feeder.returncode, errors


def overwrite():
    Path("in").write_text(DOCK)


def append():
    with open("in", "a") as file:
        file.write(DOCK)


def move():
    Path("next").write_text(DOCK)
    os.rename("next", "in")


# All but the first are on standard input.
for how in ("named", "redirected", "partly read", "writable"):
    code, errors = feed_during(overwrite, how)
    assert code == 2 and "the input changed" in errors, (how, code, errors)
    run("feed", "stock", input=LOBBY + DOCK)
    assert run("counts", "stock") == "dock B1 1200000\nlobby A3 -50000\n", how

    for change in (append, move):
        code, errors = feed_during(change, how)
        assert code == 0, (how, change, code, errors)
        assert run("counts", "stock") == "lobby A3 -50000\n", (how, change)
