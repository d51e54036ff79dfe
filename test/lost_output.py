#!/usr/bin/env python3
"""Runs the built program, $PROGRAM, with streams that can't be written. It runs in an empty folder."""
import itertools
import os
import signal
import subprocess
from pathlib import Path

house = Path(__file__).parent / "../samples/house.txt"
broken = ["full", "closed", "reader gone", "read-only"]
summary = "73 parts in 14 assemblies (6 distinct), saved in 274 bytes\n"
warning = "parts: the index is saved, but its summary couldn't be printed\n"


def set_up(stream, state):
    if state == "full":
        os.dup2(os.open("/dev/full", os.O_WRONLY), stream)
    elif state == "closed":
        os.set_inheritable(stream, False)
    elif state == "reader gone":
        os.dup2(os.pipe()[1], stream)  # The reading end isn't inherited.
    elif state == "read-only":
        os.dup2(os.open("/dev/null", os.O_RDONLY), stream)
    elif state == "a file":
        os.dup2(os.open("errors", os.O_WRONLY | os.O_CREAT | os.O_TRUNC), stream)


def run(*words, stdout="working", stderr="working"):
    done = subprocess.run(
        [os.environ["PROGRAM"], *words],
        capture_output=True,
        text=True,
        preexec_fn=lambda: (set_up(1, stdout), set_up(2, stderr)),
    )
    return done.returncode, done.stdout, done.stderr


assert run("fold", house, "house.idx") == (0, summary, "")
index = Path("house.idx").read_bytes()

# A fold that has saved its index has succeeded.
for stdout, stderr in itertools.product(["working", *broken], repeat=2):
    Path("new.idx").write_bytes(b"")
    found = run("fold", house, "new.idx", stdout=stdout, stderr=stderr)
    if stdout == "working":
        assert found == (0, summary, ""), (stderr, found)
    else:
        assert found == (0, "", warning if stderr == "working" else ""), (stdout, stderr, found)
    assert Path("new.idx").read_bytes() == index, (stdout, stderr)

# The warning never lands in the index.
assert run("fold", house, "errors", stdout="full", stderr="a file") == (0, "", "")
assert Path("errors").read_bytes() == index
for output in ["/dev/stderr", "/dev/fd/2"]:
    assert run("fold", house, output, stdout="full", stderr="a file") == (2, "", ""), output
    assert Path("errors").read_bytes() == b"", output

assert run("fold", house, "new.idx", stdout="full", stderr="a file") == (0, "", "")
assert Path("errors").read_text() == warning

# A query whose answer is lost has failed. A shell shows SIGPIPE as 141.
queries = [["count"], ["locate", "1"], ["number", "floor:1/slab:1"], ["outliers"], ["plans"]]
for verb, *operands in queries:
    for stdout in broken:
        code, _, _ = run(verb, "house.idx", *operands, stdout=stdout)
        assert code == (-signal.SIGPIPE if stdout == "reader gone" else 101), (verb, stdout, code)
