# parts

Folds a building's repeated rooms and floors into a small index, and then counts, numbers and locates millions of parts without unfolding them.

Build it with `stet build -o parts`, and try the sample:

    $ ./parts fold samples/house.txt house.idx
    73 parts in 14 assemblies (6 distinct), saved in 380 bytes
    $ ./parts count house.idx floor:1
    ceramic 3
    concrete 1
    oak 3
    steel 30
    $ ./parts locate house.idx 5 --kind door
    floor:2/apartment:2/door:1 at 9000 0 3000
    $ ./parts number house.idx floor:2/apartment:2/door:1 --kind door
    5
    $ ./parts outliers house.idx
    floor:2/apartment:2 differs by 2 parts from apartment:1 (2 of 3 siblings)
      - tile ceramic 1 at 300 2000 0
      - hinge steel 1 at 1000 0 1800
      + tile marble 1 at 300 2000 0

Or a tower of 100 floors, whose model is 141 MB:

    $ python3 samples/make_tower.py | ./parts fold - tower.idx
    5,328,096 parts in 28,100 assemblies (13 distinct), saved in 17,556 bytes
    $ ./parts locate tower.idx 10000 --kind door
    floor:72/apartment:9/room:3/door:1 at 64000 13300 213000

From a file, that fold takes about 0.6 s and under 15 MB of memory, and a query about a millisecond. Five million parts with nothing repeated take about a second and 400 to 800 MB to fold, and under half a second to query.

## The model

    door at 1000 0 0 {              # an assembly: KIND at X Y Z {
      hinge steel 1 at 0 0 200      # a part: KIND MATERIAL QUANTITY at X Y Z
      screw steel 6 at 0 10 200
    }

Assemblies nest to any depth, and their contents can be in any order. A position is in whole millimetres from the origin of the enclosing assembly, with z upward. A quantity is a number of pieces.

## Commands

| Command | What it does |
|-|-|
| `fold MODEL INDEX` | Saves the model's index. `-` reads standard input. |
| `count INDEX [PATH]` | Counts the parts at and under a path by material. With `--by kind`, it counts parts and assemblies by kind. |
| `locate INDEX NUMBER` | Prints a part's path, and its position in the whole model. With `--kind door`, it numbers only doors, whether they're parts or assemblies. |
| `number INDEX PATH` | Does the reverse, and takes the same `--kind`. |
| `outliers INDEX` | Lists apartments within 5 parts of their most common sibling, with what's missing (`-`) and extra (`+`), at positions from the apartment's origin. `--kind` and `--within` change those defaults. |

Siblings are in order of z, then y, then x, so `floor:2/apartment:3` is the third apartment of the second floor from the bottom. Numbers start at 1 and follow that order, with an assembly before its contents.

The exit code is 1 if the model doesn't have what you asked for, and 2 for a bad argument, model or index. NOTES.md has the finer rules, and src/index_file.stet describes the file.

## What's proved

- Whenever a number gives a path, that path gives the same number back. Printing and parsing the path's text is only tested, and so is that every number in range has a path.
- The totals that a fold works out for each assembly are what you'd count by going through every copy of everything in it. Saving them, and grouping them by material or kind, is only tested.
- Two assemblies are stored as one only if their kinds and their whole lists of placed contents are equal. Making those lists from the model's lines, and renumbering them afterward, is only tested.
- No file can make reading an index crash, short of running out of memory, or give an assembly that contains itself.

Outside the reading of lines and of an index, overflow and bounds are checked at run time where they aren't proved.

## What's only tested

On random models, the tests compare what's shared, and every count, number, path, position and outlier, with those of a plain unfolded model (src/plain.tests). They also check that the order of a listing never changes the index, that a file that's cut short or has a flipped bit is refused, and that a crash during a fold leaves the old index or the new one. test/large.sh runs the built program on the tower, and on very deep and very wide models.

An index's checksum catches accidents, and not forgery. One that's made by hand can hold wrong totals, or describe a model so vast that `outliers` never finishes.
