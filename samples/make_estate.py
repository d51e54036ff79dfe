"""Prints the model of an estate: python3 make_estate.py [TOWERS [FLOORS]]

Each floor has 20 apartments in eight plans, with about 2,500 parts in each. Half of the assemblies
are listed in a steady order, and the rest are shuffled. One apartment in ten is off its plan by a
few parts, and one in fifty is fitted out like no other. Ten towers of 100 floors take 1.4 GB.
"""
import random
import sys

rng = random.Random(1)

METALS = "steel brass zinc iron alloy chrome nickel copper bronze tin".split()
FINISHES = "oak ash elm pine cork clay slate marble glass vinyl".split()
FITTINGS = "hook rail tap lamp plug vent knob clip shelf pipe valve bolt stud cap peg bracket".split()
ROOMS = 6


class Assembly:
    """Its items are the lines of its parts, and pairs of a position and an assembly."""

    def __init__(self, kind, items):
        self.kind, self.items = kind, items

    def text(self, position):
        items = [item if isinstance(item, str) else item[1].text(item[0]) for item in self.items]
        if rng.random() < 0.5:
            rng.shuffle(items)
        return f"{self.kind} at {position} {{\n{''.join(items)}}}\n"


def fitting():
    x, y, z = rng.randrange(6000), rng.randrange(5000), rng.randrange(1, 2600)
    return f"{rng.choice(FITTINGS)} {rng.choice(METALS)} 1 at {x} {y} {z}\n"


def door():
    metal = rng.choice(METALS)
    items = [f"leaf {rng.choice(FINISHES)} 1 at 0 0 0\n", f"handle {metal} 2 at 820 0 1050\n"]
    for z in [rng.randrange(150, 300), 1000, rng.randrange(1700, 1900)]:
        items.append(f"hinge {metal} 1 at 0 0 {z}\n")
        items += [f"screw {metal} 1 at {x} 10 {z + dz}\n" for x in [0, 20] for dz in [10, 40, 70]]
    return Assembly("door", items)


def room():
    columns, side = rng.randrange(14, 22), rng.choice([200, 250, 300])
    finishes = rng.sample(FINISHES, rng.choice([1, 1, 2, 3]))
    cells = [(side * i, side * j) for j in range(300 // columns) for i in range(columns)]
    items = [f"tile {rng.choice(finishes)} 1 at {x} {y} 0\n" for x, y in cells]
    items += [fitting() for _ in range(rng.randrange(85, 110))]
    return Assembly("room", items + [(f"{rng.randrange(4000)} 0 0", door())])


def apartment():
    rooms = [(f"{6000 * (i % 2)} {5000 * (i // 2)} 0", room()) for i in range(ROOMS)]
    return Assembly("apartment", rooms + [("1000 0 0", door())])


def altered(assembly):
    """A copy in which one part, at any depth, is missing, extra or swapped."""
    items = list(assembly.items)
    at = rng.randrange(len(items))
    if not isinstance(items[at], str):
        items[at] = (items[at][0], altered(items[at][1]))
    else:
        items[at : at + 1] = rng.choice([[], [items[at], fitting()], [fitting()]])
    return Assembly(assembly.kind, items)


def fitted(plan):
    chance = rng.random()
    if chance < 0.02:
        return apartment()
    for _ in range(rng.randint(1, 4) if chance < 0.12 else 0):
        plan = altered(plan)
    return plan


towers = int(sys.argv[1]) if len(sys.argv) > 1 else 10
floors = int(sys.argv[2]) if len(sys.argv) > 2 else 100
plans = [apartment() for _ in range(8)]
for tower in range(towers):
    layout = rng.sample(plans + rng.choices(plans, k=12), 20)
    sys.stdout.write(f"tower at {300000 * tower} 0 0 {{\n")
    for level in range(floors):
        items = [(f"{12000 * i} 0 0", fitted(plan)) for i, plan in enumerate(layout)]
        floor = Assembly("floor", items + ["slab concrete 1 at 0 0 -200\n"])
        sys.stdout.write(floor.text(f"0 0 {3000 * level}"))
    sys.stdout.write("}\n")
