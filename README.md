# parts

Folds a building's repeated rooms and floors into a small index, and then counts, numbers and locates millions of parts without unfolding them.

Build it with `stet build -o parts`, and try the sample:

    $ ./parts fold samples/house.txt house.idx
    73 parts in 14 assemblies (6 distinct), saved in 274 bytes
    $ ./parts count house.idx floor:1
    ceramic 3
    concrete 1
    oak 3
    steel 30
    $ ./parts locate house.idx 5 --kind door
    floor:2/apartment:2/door:1 at 9000 0 3000
    $ ./parts number house.idx floor:2/apartment:2/door:1 --kind door
    5
    $ ./parts outliers house.idx
    floor:2/apartment:2 differs by 2 parts from apartment:1 (2 of 3 siblings)
      - tile ceramic 1 at 300 2000 0
      - hinge steel 1 at 1000 0 1800
      + tile marble 1 at 300 2000 0
    $ ./parts plans house.idx
    plan 1: 5 copies, first floor:1/apartment:1
      variant: 1 copy, differs by 2 parts
        floor:2/apartment:2
        - tile ceramic 1 at 300 2000 0
        - hinge steel 1 at 1000 0 1800 in door:1
        + tile marble 1 at 300 2000 0
    6 assemblies: 1 plan, 1 variant

`count` and `plans` take any number of paths, and your shell can write out a range of them:

    $ ./parts count house.idx floor:2/apartment:{1..3} floor:1/slab:1
    ceramic 2
    concrete 1
    marble 1
    oak 3
    steel 29
    $ ./parts plans house.idx floor:2/apartment:2 floor:1
    plan 1: 3 copies, first floor:1/apartment:1
      variant: 1 copy, differs by 2 parts
        floor:2/apartment:2
        - tile ceramic 1 at 300 2000 0
        - hinge steel 1 at 1000 0 1800 in door:1
        + tile marble 1 at 300 2000 0
    4 assemblies: 1 plan, 1 variant

Here's a tower of 100 floors, whose model is 141 MB:

    $ python3 samples/make_tower.py | ./parts fold - tower.idx
    5,328,096 parts in 28,100 assemblies (13 distinct), saved in 849 bytes
    $ ./parts locate tower.idx 10000 --kind door
    floor:72/apartment:9/room:3/door:1 at 64000 13300 213000

## Speed

samples/make_estate.py makes ten towers with 50 million parts, in 1.4 GB of text. `slow/estate.py PROGRAM` times them. On one core of a cloud machine, with the model in the page cache:

| | Time | Memory |
|-|-|-|
| Folding it into a 2.1 MB index | 0.8 s | 11 MB |
| `outliers` | 0.03 s | 5 MB |
| `plans`, for its 20,000 apartments | 0.2 s | 12 MB |
| One `count`, `locate` or `number` | under 1 ms | under 1 MB |
| `count`, with its 1,000 floors as paths | 0.01 s | 2 MB |
| `plans`, with the same paths | 0.3 s | 13 MB |

A fold parses only the lines that it hasn't met before. A query checks the whole index's checksum, which takes about 0.15 ms a megabyte, and then unpacks only the assemblies on its path. The program uses one core on purpose: the runtime for threads adds 0.25 to 0.4 ms to every start, and over 2,000 queries that's about what four cores could save a fold.

A model with nothing repeated gains little. Five million such parts take 1 to 2.5 s and up to 600 MB to fold. A query unpacks each assembly on its path whole, which takes 0.2 s if those parts are all in one. It does that again for each path, so 1,000 paths into an assembly with 200,000 children take 5 s.

Two unusual models cost far more than their size. Each assembly has a total for every kind and material in it, so 20,000 materials that are nested 20,000 deep make a 157 MB index. And `outliers` goes through the usual apartment's lines once for each other design with about as many parts, so one of 20,000 lines among 20,000 one-line siblings takes 7 s.

While there are few plans, `plans` checks each design against all the earlier ones. Once that stops paying, it unfolds each design, files each plan under its rarest parts, and checks only the plans that share enough of those. It then costs about 0.1 s for each million lines in the designs. `slow/many_plans.py PROGRAM` times these:

| | Plans | Time | Memory |
|-|-|-|-|
| A tower in the building's coordinates, whose 2,000 apartments have the same 2,500 tiles in different places | 2,000 | 0.5 s | 10 MB |
| `--kind room`, on four of the estate's towers with every apartment fitted out like no other | 48,000 | 2 s | 340 MB |
| `--kind door`, on the same | 39,211 | 1.2 s | 150 MB |

Ten such towers take 5 to 7 s and up to 820 MB, for their apartments, rooms or doors. The time still grows with the square of the plans if no part in them is rare, or if most pairs are only just past the limit. For example, 20,000 plans that have the same eight lines in different quantities take 3 s.

`plans` works out every difference before it prints, so a huge `--within` is costly: with 100000, the estate's report is 470 MB, and takes 7 s and 1.4 GB. And a difference of 50,000 lines among 50,000 sibling assemblies takes 18 s.

## The model

    door at 1000 0 0 {              # an assembly: KIND at X Y Z {
      hinge steel 1 at 0 0 200      # a part: KIND MATERIAL QUANTITY at X Y Z
      screw steel 6 at 0 10 200
    }

Assemblies nest to any depth, and their contents can be in any order. A position is in whole millimetres from the origin of the enclosing assembly, with z upward. A quantity is a number of pieces. Names are compared by their bytes, so `grès` with its accent as one character, and as two, are different materials.

A model has to have at least one part or assembly, so an export that's empty, or has only comments, is refused and leaves your index alone. But a model has no end line, so an export that's cut short where no assembly is open can pass for a smaller building. To be safe, export to a file, and fold only if the export succeeded:

    your-export > tower.txt && parts fold tower.txt tower.idx

## Commands

| Command | What it does |
|-|-|
| `fold MODEL INDEX` | Saves the model's index. `-` reads standard input. |
| `count INDEX [PATHS...]` | Counts the parts at and under the paths by material, in one list. With `--by kind`, it counts parts and assemblies by kind. |
| `locate INDEX NUMBER` | Prints a part's path, and its position in the whole model. With `--kind door`, it numbers only doors, whether they're parts or assemblies. |
| `number INDEX PATH` | Does the reverse, and takes the same `--kind`. |
| `outliers INDEX` | Lists apartments within 5 parts of their most common sibling, with what's missing (`-`) and extra (`+`), at positions from the apartment's origin. `--kind` and `--within` change those defaults. |
| `plans INDEX [PATHS...]` | Sorts all the apartments at or under the paths, however deep, into one report of plans and their variants. It takes the same `--kind` and `--within`. |

Siblings are in order of z, then y, then x, so `floor:2/apartment:3` is the third apartment of the second floor from the bottom. Numbers start at 1 and follow that order, with an assembly before its contents.

An export in the building's coordinates places every floor at `0 0 0`. Among siblings at one position, parts come first, along with assemblies that have no part at any depth. The other assemblies follow, whatever their kinds, by where their lowest part is: the one, at any depth, with the least z, then y, then x. Just that one part counts, so a floor whose pipe hangs lower than the floor beneath it goes ahead of that floor. An index keeps the order that it was saved with, so if an earlier version folded such an export, fold it again.

With no path, `count` and `plans` take the whole model. Several paths may be of any depths, may name parts, and may come in any order. What more than one of them covers is counted once, so `floor:3 floor:3/apartment:1` is the same as `floor:3`. If any path is badly written or isn't in the model, there's no answer at all.

For `plans`, assemblies that are stored as one are copies of one *design*, and the designs with the most copies go first. One that's within the limit of an earlier *plan* is a *variant* of the nearest, and any other is the next plan. A plan's copies don't include its variants'. A variant lists the paths of all its copies, and then its difference as `outliers` would. The `in` on a line names the assembly that directly holds the part, from the apartment down: in the plan for `-`, and in the variant for `+`. It's left off if the apartment itself holds the part.

A line names only one holder. If several assemblies hold such a part at that position, the line stays whole, and goes by the first of those parts in the order of numbering. So that assembly may hold fewer than the line's quantity, and may not be the one that changed.

Give `fold` the index's own name, or a link to it. An output that names an open descriptor, such as `/dev/fd/3`, `/dev/stdin` or `/dev/stderr`, is refused however it's spelled, and the file behind it is left as it was. A failed fold's message is left out if it would land in the output's file.

The exit code is 1 if the model doesn't have what you asked for, and 2 for a bad argument, model or index. Once `fold` has saved the index it exits with 0, and if it can't print its summary, it says so on standard error. For the other commands, an answer that can't be printed is a failure, with 101, or 141 for a closed pipe.

NOTES.md has the finer rules, and src/file/index_file.stet describes the file. An index from before that format still opens, but slowly, so fold its model again.

## What's proved

These are proved of the code that the program runs, and are numbered as the rules in NOTES.md are. They all have the same limits:

- The proofs start after the command line is read, and stop short of printing. So it's only tested that all your paths and options reach the proved code, that an answer is printed and how it's written, and which exit code you get.
- What's said of a query's answer is for an index that this version's `fold` saved, and that nothing has changed since.
- The proofs take it that memory doesn't run out, and that a file doesn't change while it's being read. Any read may fail, and is then reported as that.
- It's only tested that `fold` accepts every valid model, that `outliers` and `plans` never refuse a good index, and that those three finish without crashing.

1. **Sharing.** If a fold succeeds, its index holds just the model that you'd get by reading the text one line at a time, whatever shortcuts the fold took. Two assemblies are stored as one exactly if they have the same kind, and the same things in the same quantities at the same positions. That each single line is understood rightly is only tested.
2. **Order of listing.** Neither the order of an assembly's lines nor how a quantity is split changes what's shared. An assembly's contents are numbered by position, and parts at one position by kind and material. Where an assembly has the same position as something else, their order is only tested, and so is that floors at one position go by their lowest parts.
3. **Counts.** What `count` finds at and under its paths is what you'd count in the unfolded model, by material or by kind. So are the numbers of parts and assemblies that `fold` reports. Its number of distinct assemblies is only tested.
4. **Numbers.** With or without `--kind`, a number is out of range exactly if it's below 1 or above the count. For any other, `locate` finds the path and the position that have that number in the unfolded model, and `number` turns that path into the same number. `number` can read any path that `locate` writes, if its kinds are valid names. That a model's kinds are valid is only tested.
5. **Outliers.** When a set of siblings is compared, the one that's taken as usual is among the most common. Each different one is picked out exactly if it's within the limit of that one, with just the parts that are missing and extra. The rest is only tested: gathering the siblings, breaking a tie, and listing those that were picked out, with their paths and "2 of 3 siblings".
6. **Refusals.**
   - No file, of either format and however it's damaged or forged, can crash `count`, `locate` or `number`, or give an assembly that contains itself. A file of the current format opens only if its checksum is right, and those three commands never call a good index damaged.
   - No bytes can crash the parsing of a line. A model with a line that can't be parsed, or with unmatched braces, is never folded.
   - The only change that `fold` makes to any file is one save, by a call that never writes a file in place. That save writes the finished index, and nothing else. Between reading the model and saving, it checks that the output is a regular file or doesn't exist. Telling an index from other files, from standard output and from a descriptor is only tested, and so is keeping a failure's message out of it. A file that another program writes during the save itself can still be replaced.
   - `fold` never saves an index with no part and no assembly in it. That blank lines and comments add neither is only tested.
   - `fold` succeeds exactly if its save reports success, and printing the summary can't fail or crash it. What the save leaves on the disk is only tested. If the disk fails at the save's last step, the fold fails though the new index is in place.
7. **Counting into plans.** The plans and variants have between them just the copies of each design that you'd count in the unfolded model, at or under the paths. The order of the designs, and the copies' paths, are only tested.
8. **The limit.** No two plans are within the limit of each other. Each variant is within the limit of its plan, and the size of its difference is right. The search among the earlier plans finds the nearest, or the earliest of those that tie. That the variant is then listed under that one is only tested. The shortcuts that `plans` takes never pass over a plan that's within the limit and nearer than those before it, so 7 to 9 hold whichever of them it uses. How long it takes is only tested.
9. **A variant's lines.** A plan's parts, less the `-` lines and with the `+` lines, are exactly its variant's. The assembly that a line names, or the apartment if it names none, directly holds at least one such part at that position. That it's the first to do so, and the order of the lines, are only tested.
10. **Overlaps and order.** What's proved in 3 and 7 to 9 holds for any number of paths. Whatever several paths cover is counted once, and nothing else is counted. The paths' order changes neither the counts nor whether a path is found to be missing. That it doesn't change the rest of the report of plans is only tested.
11. **A wrong path.** If any path isn't in the model, even one that's under another, neither `count` nor `plans` gets as far as an answer. Refusing a badly written path, and which path the message names, are only tested.

To check what the claims mean, read src/spec/: reading.stet for a model's text, unfolded.stet for counts, paths.stet for paths, numbers and positions, pieces.stet for differences, and copies.stet for a design's copies. src/queries/scope.stet says what several paths cover.

## What's checked at run time

A few steps of the proof of a fold rest on checks that it makes every time. If one failed, it would stop before saving anything.

- The index's order has each label and each assembly once, with contents before what holds them and the root last.
- Each part has a material, and no assembly does.
- The index's table of names reads back as it was written.
- Nothing overflows or is out of bounds, wherever that isn't proved. This goes for `outliers` and `plans` too.

## What's only tested

On random models, the tests compare what's shared, and every count, number, path, position, outlier and report of plans, with those of a plain unfolded model (src/testing/plain.tests). They compare each index with that of a plain fold (src/testing/plain_fold.stet), and check that the cache changes neither the index nor the mistake that's reported. Besides what's named above, these rest on tests alone:

- Every listing of a model gives the same file, byte for byte. That's tried on random models, and on any three of some similar things at one position, in every order.
- A mistake is reported with the right line and message, and a model with too many parts is refused.
- An index of the older format gives the right answers, and one of either format keeps the order that it was saved with.
- The checksum notices a file that's cut short or has a flipped bit.
- A crash during a fold leaves the old index or the new one. A fold can run at the same time as a query or another fold.
- The command line is read rightly, and each failure has the right exit code.

test/large.sh runs the built program on towers, with thousands of paths, on very deep and very wide models, and on one that overflows the fold's cache. test/many_plans.py times it on thousands of plans that differ in eight ways. test/lost_output.py runs it with standard output and standard error full, closed or without a reader. test/outputs.py gives `fold` dozens of names for one index, with a bad model, a full disk, and standard error in that index.

An index's checksum catches accidents, and not forgery. One that's made by hand can hold wrong totals, or describe a model so vast that `outliers` or `plans` never finishes, or `plans` runs out of memory. It can also make a query take about 6 GB of memory for each megabyte of its size. Nonsense in it is only noticed by a query that reads that assembly.

## The source

| Where | What's there |
|-|-|
| src/main.stet | It runs a command, and turns a failure into a message and an exit code. |
| src/commands/ | The command line, the commands, the wording of their answers, and the guard on `fold`'s output. No other folder prints or saves. |
| src/model/ | A model's lines, shapes, names and positions, which all the rest share. |
| src/folding/ | Turning a model's text into distinct shapes. Start at fold.stet. |
| src/file/ | Writing and reading an index. index_file.stet describes the format, and index.stet is what the queries ask. |
| src/queries/ | Paths, numbers, differences and outliers. Its folder plans/ has what only `plans` needs. |
| src/spec/ | What the claims mean, and the lemmas that prove them. None of it runs. |
| src/testing/ | The tests' helpers and plain models, which the program doesn't use. |
| src/end_to_end/ | Tests that run whole commands on a simulated machine. A module's own tests are beside it. |
| test/ and slow/ | Scripts that run the built program. Those in slow/ are run by hand. |
