#!/usr/bin/env python3
"""Times a built program on an estate of 50 million parts: python3 estate.py PROGRAM [TOWERS]

It folds the model, lists its outliers and plans, asks about all its floors at once, and asks 2,000
questions, each in a run of its own. Their times include Python's cost of starting a process. It
needs 1.4 GB of temporary space.
"""
import os
import random
import subprocess
import sys
import tempfile
import time

program = os.path.abspath(sys.argv[1])
generator = os.path.join(os.path.dirname(__file__), "../samples/make_estate.py")
rng = random.Random(1)


def run(*words):
    return subprocess.check_output([program, *words], text=True)


def timed(name, work):
    start = time.perf_counter()
    result = work()
    print(f"{name}: {time.perf_counter() - start:.3f} s")
    return result


def counts(index, *words):
    lines = run("count", index, *words).splitlines()
    return {name: int(count) for name, count in map(str.split, lines)}


def ask_about_every_floor(index):
    towers = counts(index, "--by", "kind")["tower"]
    levels = counts(index, "tower:1", "--by", "kind")["floor"]
    floors = [f"tower:{t + 1}/floor:{f + 1}" for t in range(towers) for f in range(levels)]
    rng.shuffle(floors)
    for verb in ["count", "plans"]:
        answer = timed(f"{verb} of {len(floors):,} floors", lambda: run(verb, index, *floors))
        assert answer == run(verb, index)


def ask(index):
    by_kind, parts = counts(index, "--by", "kind"), sum(counts(index).values())
    for question in range(666):
        kind = rng.choice(["door", "hinge", "room", "screw", "tile"]) if question % 2 else None
        option = ["--kind", kind] if kind else []
        number = rng.randint(1, by_kind[kind] if kind else parts)
        path = run("locate", index, str(number), *option).split()[0]
        assert int(run("number", index, path, *option)) == number
        above = "/".join(path.split("/")[: rng.randint(1, 4)])
        assert counts(index, above, "--by", "kind" if kind else "material")


with tempfile.TemporaryDirectory() as folder:
    model, index = f"{folder}/estate.txt", f"{folder}/estate.idx"
    with open(model, "w") as out:
        subprocess.check_call([sys.executable, generator, *sys.argv[2:]], stdout=out)
    print(timed("fold", lambda: run("fold", model, index)), end="")
    timed("outliers", lambda: run("outliers", index))
    print(timed("plans", lambda: run("plans", index)).splitlines()[-1])
    timed("2,000 queries", lambda: ask(index))
    ask_about_every_floor(index)
