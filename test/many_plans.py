#!/usr/bin/env python3
"""Runs the built program, $PROGRAM, on models in which nearly every design is a plan, for each way
that designs can be far apart. It runs in an empty folder.

Each takes about a second, and minutes if every pair of plans is compared.
"""
import os
import random
import resource
import subprocess

rng = random.Random(1)
MATERIALS = [f"m{n}" for n in range(40)]


def grid(size, x=0, z=0):
    return [f"tile clay 1 at {x + n % 20 * 200} {n // 20 * 200} {z}" for n in range(size)]


def assembly(kind, x, lines):
    return [f"{kind} at {x} 0 0 {{", *lines, "}"]


def fittings(material):
    spots = [(rng.randrange(9000), rng.randrange(9000), rng.randrange(1, 2600)) for _ in range(12)]
    return [f"hook {material()} 1 at {x} {y} {z}" for x, y, z in spots]


def a_few_moved(n):
    lines = grid(200)
    for at in rng.sample(range(200), 8):
        lines[at] = f"tile clay 1 at {at} {n} 0"
    return lines


def with_gaps(_):
    return rng.sample(grid(1000), 988)


def two_hinges(n):
    """Each of its parts is in many other designs."""
    heights = [10 * (n % 200), 5000, 6000 + 10 * (n // 200)]
    return [f"screw steel 1 at {x} 0 {z}" for z in heights for x in range(7)]


families = {
    "one line elsewhere": (60000, lambda n: [f"tile clay 9 at {n} 0 0"]),
    "all parts elsewhere": (6000, lambda n: grid(200, 12000 * (n % 20), 3000 * (n // 20))),
    "shared rooms elsewhere": (6000, lambda n: assembly("room", n, grid(200))),
    "a few parts elsewhere": (6000, a_few_moved),
    "gaps elsewhere": (3000, with_gaps),
    "common parts in rare pairs": (20000, two_hinges),
    "other fittings": (40000, lambda n: grid(30) + fittings(lambda: rng.choice(MATERIALS))),
    "huge quantities": (30000, lambda n: ["sand quartz 1000000000 at 0 0 0", *fittings(lambda: "tin")]),
}

slow = []
for name, (count, design) in families.items():
    # Every hundredth design has a variant, with one more part. Those come last.
    designs = [design(n) for n in range(count)]
    designs += [lines + ["lamp glass 1 at 0 0 9999"] for lines in designs[::100]]
    text = "\n".join(line for x, lines in enumerate(designs) for line in assembly("flat", x, lines))
    subprocess.run([os.environ["PROGRAM"], "fold", "-", "a.idx"], input=text, text=True, check=True)

    done = subprocess.run(
        [os.environ["PROGRAM"], "plans", "a.idx", "--kind", "flat"],
        capture_output=True,
        text=True,
        preexec_fn=lambda: resource.setrlimit(resource.RLIMIT_CPU, (20, 20)),
    )
    if done.returncode < 0:
        slow.append(name)
        continue

    expected = []
    for n in range(count):
        expected.append(f"plan {n + 1}: 1 copy, first flat:{n + 1}")
        if n % 100 == 0:
            expected.append("  variant: 1 copy, differs by 1 part")
            expected += [f"    flat:{count + n // 100 + 1}", "    + lamp glass 1 at 0 0 9999"]
    expected.append(f"{len(designs):,} assemblies: {count:,} plans, {count // 100} variants")
    assert done.returncode == 0 and done.stdout.splitlines() == expected, (name, done.stderr)

assert not slow, f"these took over 20 s: {slow}"
