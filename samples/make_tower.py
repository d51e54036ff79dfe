"""Prints the model of a tower: python3 make_tower.py [FLOORS]

Each floor has 20 apartments of two plans, with about 2,700 parts and 7 doors in each. Everything is
listed in a shuffled order. On every 25th floor, the third apartment's front door lacks a hinge.
"""
import functools
import random
import sys

rng = random.Random(1)


def assembly(kind, x, y, z, contents):
    return f"{kind} at {x} {y} {z} {{\n{contents}}}\n"


def shuffled(items):
    return "".join(rng.sample(items, len(items)))


def door(x, y, hinges=3):
    parts = ["leaf oak 1 at 0 0 0\n", "handle brass 2 at 820 0 1050\n"]
    parts += [f"hinge steel 1 at 0 0 {z}\n" for z in [200, 1000, 1800][:hinges]]
    parts += [f"screw steel 6 at 0 10 {z}\n" for z in [200, 1000, 1800]]
    return assembly("door", x, y, 0, shuffled(parts))


@functools.cache
def tiles(material, columns, rows, _order):
    """A room's tiles, in one of many orders. Caching them keeps this script quick."""
    cells = [(300 * i, 300 * j) for i in range(columns) for j in range(rows)]
    return shuffled([f"tile {material} 1 at {x} {y} 0\n" for x, y in cells])


def apartment(x, is_large, lacks_hinge):
    items = [door(1000, 0, hinges=2 if lacks_hinge else 3)]
    for room, material in enumerate(["slate", "ceramic", "ceramic", "cork", "cork", "cork"]):
        contents = tiles(material, 24 if is_large else 20, 20, rng.randrange(100)) + door(0, 900)
        items.append(assembly("room", 0, 6200 * room, 0, contents))
    return assembly("apartment", x, 0, 0, shuffled(items))


def floor(number):
    items = [apartment(8000 * i, i % 5 == 0, number % 25 == 0 and i == 2) for i in range(20)]
    items.append("slab concrete 1 at 0 0 -200\n")
    return assembly("floor", 0, 0, 3000 * (number - 1), shuffled(items))


floors = int(sys.argv[1]) if len(sys.argv) > 1 else 100
for number in rng.sample(range(1, floors + 1), floors):
    sys.stdout.write(floor(number))
