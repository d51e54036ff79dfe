# parts

Folds a building's repeated rooms and floors into a small index, and then counts, numbers and locates millions of parts without unfolding them.

Build it with `stet build -o parts`, and try the sample:

    $ ./parts fold samples/house.txt house.idx
    73 parts in 14 assemblies (6 distinct), saved in 274 bytes
    $ ./parts count house.idx floor:1
    ceramic 3
    concrete 1
    oak 3
    steel 30
    $ ./parts locate house.idx 5 --kind door
    floor:2/apartment:2/door:1 at 9000 0 3000
    $ ./parts number house.idx floor:2/apartment:2/door:1 --kind door
    5
    $ ./parts outliers house.idx
    floor:2/apartment:2 differs by 2 parts from apartment:1 (2 of 3 siblings)
      - tile ceramic 1 at 300 2000 0
      - hinge steel 1 at 1000 0 1800
      + tile marble 1 at 300 2000 0

Or a tower of 100 floors, whose model is 141 MB:

    $ python3 samples/make_tower.py | ./parts fold - tower.idx
    5,328,096 parts in 28,100 assemblies (13 distinct), saved in 849 bytes
    $ ./parts locate tower.idx 10000 --kind door
    floor:72/apartment:9/room:3/door:1 at 64000 13300 213000

## Speed

samples/make_estate.py makes ten towers with 50 million parts, in 1.4 GB of text. `slow/estate.py PROGRAM` times them. On one core of a cloud machine, with the model in the page cache:

| | Time | Memory |
|-|-|-|
| Folding it into a 2.1 MB index | 0.8 s | 11 MB |
| `outliers` | 0.03 s | 5 MB |
| One `count`, `locate` or `number` | under 1 ms | under 1 MB |

A fold parses only the lines that it hasn't met before. A query checks the whole index's checksum, which takes about 0.15 ms a megabyte, and then unpacks only the assemblies on its path. The program uses one core on purpose: the runtime for threads adds 0.25 to 0.4 ms to every start, and over 2,000 queries that's about what four cores could save a fold.

A model with nothing repeated gains little. Five million such parts take 1 to 2.5 s and up to 600 MB to fold. A query unpacks each assembly on its path whole, which takes 0.2 s if those parts are all in one.

## The model

    door at 1000 0 0 {              # an assembly: KIND at X Y Z {
      hinge steel 1 at 0 0 200      # a part: KIND MATERIAL QUANTITY at X Y Z
      screw steel 6 at 0 10 200
    }

Assemblies nest to any depth, and their contents can be in any order. A position is in whole millimetres from the origin of the enclosing assembly, with z upward. A quantity is a number of pieces.

## Commands

| Command | What it does |
|-|-|
| `fold MODEL INDEX` | Saves the model's index. `-` reads standard input. |
| `count INDEX [PATH]` | Counts the parts at and under a path by material. With `--by kind`, it counts parts and assemblies by kind. |
| `locate INDEX NUMBER` | Prints a part's path, and its position in the whole model. With `--kind door`, it numbers only doors, whether they're parts or assemblies. |
| `number INDEX PATH` | Does the reverse, and takes the same `--kind`. |
| `outliers INDEX` | Lists apartments within 5 parts of their most common sibling, with what's missing (`-`) and extra (`+`), at positions from the apartment's origin. `--kind` and `--within` change those defaults. |

Siblings are in order of z, then y, then x, so `floor:2/apartment:3` is the third apartment of the second floor from the bottom. Numbers start at 1 and follow that order, with an assembly before its contents.

The exit code is 1 if the model doesn't have what you asked for, and 2 for a bad argument, model or index. NOTES.md has the finer rules, and src/index_file.stet describes the file. An index from before that format still opens, but slowly, so fold its model again.

## What's proved

- Within one assembly, the step that's made for a child, such as `door:2`, leads back to that same child.
- Within one assembly, the child that a number falls in has exactly as many numbers before it as are counted on the way back. Finding how many numbers each child takes, and joining the steps into a path, is only tested.
- Decoding an index of the older format can't crash, short of running out of memory, or give an assembly that contains itself. For the current format, that's only tested.
- In the plain fold that the tests compare with (src/plain_fold.stet and src/plain_totals.stet), two assemblies are stored as one only if their kinds and their whole lists of placed contents are equal, and the totals are what you'd count by going through every copy of everything. That the program's own fold agrees with it is only tested.

Overflow and bounds are checked at run time where they aren't proved.

## What's only tested

On random models, the tests compare what's shared, and every count, number, path, position and outlier, with those of a plain unfolded model (src/plain.tests). That includes going from a number to its path and back. They compare each index with the plain fold's, and check that recognizing repeated lines changes neither the index nor the mistake that's reported.

They also check that the order of a listing never changes the index, that a file that's cut short or has a flipped bit is refused, that forged files don't crash a query, and that a crash during a fold leaves the old index or the new one. test/large.sh runs the built program on towers, on very deep and very wide models, and on one that overflows the fold's cache.

An index's checksum catches accidents, and not forgery. One that's made by hand can hold wrong totals, or describe a model so vast that `outliers` never finishes. Nonsense in it is only noticed by a query that reads that assembly.
