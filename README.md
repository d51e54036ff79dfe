# parts

An architect's model of an apartment tower lists every hinge and tile, though most of its floors are alike. `parts` folds such a model into a small index, in which each repeated room or floor is stored once. From that index it counts the materials under any floor, finds the ten-thousandth door, and shows which apartments are a few parts off the usual ones, all without unfolding the model.

## Getting started

Build the program, and fold the sample house into an index. Run these from the project's top folder.

    $ stet build -o parts
    $ ./parts fold samples/house.txt house.idx
    73 parts in 14 assemblies (6 distinct), saved in 274 bytes

Now ask the index what the first floor is made of, where the fifth door is, and which number that door has.

    $ ./parts count house.idx floor:1
    ceramic 3
    concrete 1
    oak 3
    steel 30
    $ ./parts locate house.idx 5 --kind door
    floor:2/apartment:2/door:1 at 9000 0 3000
    $ ./parts number house.idx floor:2/apartment:2/door:1 --kind door
    5

One apartment isn't like its neighbors. It lacks a hinge, and has a marble tile in place of a ceramic one.

    $ ./parts outliers house.idx
    floor:2/apartment:2 differs by 2 parts from apartment:1 (2 of 3 siblings)
      - tile ceramic 1 at 300 2000 0
      - hinge steel 1 at 1000 0 1800
      + tile marble 1 at 300 2000 0

The same commands work on a tower of 100 floors, whose model is 141 MB.

    $ python3 samples/make_tower.py | ./parts fold - tower.idx
    5,328,096 parts in 28,100 assemblies (13 distinct), saved in 849 bytes
    $ ./parts locate tower.idx 10000 --kind door
    floor:72/apartment:9/room:3/door:1 at 64000 13300 213000

## Writing a model

A model is a text file of parts, and of assemblies that hold parts and other assemblies.

    door at 1000 0 0 {              # an assembly: KIND at X Y Z {
      hinge steel 1 at 0 0 200      # a part: KIND MATERIAL QUANTITY at X Y Z
      screw steel 6 at 0 10 200
    }

Assemblies nest to any depth, and their contents can be in any order. A position is in whole millimetres from the origin of the enclosing assembly, with z upward. A quantity is a number of pieces. Names are compared by their bytes, so `grès` with its accent as one character, and as two, are different materials.

A model has to have at least one part or assembly, so an export that's empty, or has only comments, is refused and leaves your index alone. But a model has no end line, so an export that's cut short where no assembly is open can pass for a smaller building. To be safe, export to a file, and fold only if the export succeeded:

    your-export > tower.txt && parts fold tower.txt tower.idx

## Commands

| Command | What it does |
|-|-|
| `fold MODEL INDEX` | Saves the model's index. `-` reads standard input. |
| `count INDEX [PATHS...]` | Counts the parts at and under the paths by material, in one list. With `--by kind`, it counts parts and assemblies by kind. |
| `locate INDEX NUMBER` | Prints a part's path, and its position in the whole model. With `--kind door`, it numbers only doors, whether they're parts or assemblies. |
| `number INDEX PATH` | Does the reverse, and takes the same `--kind`. |
| `outliers INDEX` | Lists apartments within 5 parts of their most common sibling, with what's missing (`-`) and extra (`+`), at positions from the apartment's origin. `--kind` and `--within` change those defaults. |
| `plans INDEX [PATHS...]` | Sorts all the apartments at or under the paths, however deep, into one report of plans and their variants. It takes the same `--kind` and `--within`. |

The exit code is 1 if the model doesn't have what you asked for, and 2 for a bad argument, model or index. Once `fold` has saved the index it exits with 0, and if it can't print its summary, it says so on standard error. For the other commands, an answer that can't be printed is a failure, with 101, or 141 for a closed pipe. NOTES.md has the finer rules.

### Paths and numbers

A path names a part or an assembly by the steps that lead to it. Siblings are in order of z, then y, then x, so `floor:2/apartment:3` is the third apartment of the second floor from the bottom. Numbers start at 1 and follow that order, with an assembly before its contents.

An export in the building's coordinates places every floor at `0 0 0`. Among siblings at one position, parts come first, along with assemblies that have no part at any depth. The other assemblies follow, whatever their kinds, by where their lowest part is: the one, at any depth, with the least z, then y, then x. Just that one part counts, so a floor whose pipe hangs lower than the floor beneath it goes ahead of that floor. An index keeps the order that it was saved with, so if an earlier version folded such an export, fold it again.

### Several paths

With no path, `count` and `plans` take the whole model. Several paths may be of any depths, may name parts, and may come in any order. What more than one of them covers is counted once, so `floor:3 floor:3/apartment:1` is the same as `floor:3`. If any path is badly written or isn't in the model, there's no answer at all.

Your shell can write out a range of paths. This is in bash:

    $ ./parts count house.idx floor:2/apartment:{1..3} floor:1/slab:1
    ceramic 2
    concrete 1
    marble 1
    oak 3
    steel 29

### Plans and variants

`outliers` compares an apartment only with its siblings, while `plans` sorts all the apartments that you ask about.

    $ ./parts plans house.idx
    plan 1: 5 copies, first floor:1/apartment:1
      variant: 1 copy, differs by 2 parts
        floor:2/apartment:2
        - tile ceramic 1 at 300 2000 0
        - hinge steel 1 at 1000 0 1800 in door:1
        + tile marble 1 at 300 2000 0
    6 assemblies: 1 plan, 1 variant

For `plans`, assemblies that are stored as one are copies of one *design*, and the designs with the most copies go first. One that's within the limit of an earlier *plan* is a *variant* of the nearest, or of the earliest of those that tie, and any other is the next plan. A plan's copies don't include its variants'. A variant lists the paths of all its copies, and then its difference as `outliers` would. The `in` on a line names the assembly that directly holds the part, from the apartment down: in the plan for `-`, and in the variant for `+`. It's left off if the apartment itself holds the part.

A line names only one holder. If several assemblies hold such a part at that position, the line stays whole, and goes by the first of those parts in the order of numbering. So that assembly may hold fewer than the line's quantity, and may not be the one that changed.

### The index file

Give `fold` the index's own name, or a link to it. An output that names an open descriptor, such as `/dev/fd/3`, `/dev/stdin` or `/dev/stderr`, is refused however it's spelled, and the file behind it is left as it was. A failed fold's message is left out if it would land in the output's file.

Every query checks the whole index, and refuses one that's damaged even where it doesn't look. An index in the format of earlier versions still gives the same answers, but slowly, so fold its model again.

## What's proved

Stet's prover checks these statements for every input, against the code that the program runs. They're numbered like the rules in NOTES.md. The next section says what each one leaves to tests.

1. **Sharing.** If a fold succeeds, its index holds just the model that you'd get by reading the text one line at a time. Two assemblies are stored as one exactly if they have the same kind, and the same things in the same quantities at the same positions.
2. **Order of listing.** Neither the order of an assembly's lines nor how a quantity is split changes what's shared. An assembly's contents are numbered by position, and parts at one position by kind and material.
3. **Counts.** What `count` finds at and under its paths is what you'd count in the unfolded model. So are the total numbers of parts and assemblies that `fold` reports.
4. **Numbers.** For each number from 1 to the count, `locate` finds the path and the position that have it in the unfolded model, and `number` turns that path back into the same number. Any other number is out of range. `number` can read any path that `locate` writes, if its kinds are valid names.
5. **Outliers.** When a set of siblings is compared, the one that's taken as usual is among the most common. Each different one is picked out exactly if it's within the limit of that one, with just the parts that are missing and extra.
6. **Refusing and saving.**
   - No bytes can crash the parsing of a line. A model is never folded if it has a line that can't be parsed, or unmatched braces, and an index with no part and no assembly is never saved.
   - The only change that `fold` makes to any file is one save, which writes the finished index and nothing else. After reading the model, and before that save, it checks that the output is a regular file or doesn't exist.
   - `fold` succeeds exactly if its save does, and printing the summary can't fail or crash it.
   - No file, however it's damaged or forged, can crash `count`, `locate` or `number`, or give an assembly that contains itself. A file of the current format opens only if its checksum is right, and those three commands never call a good index damaged.
7. **Copies.** The plans and their variants have between them just the copies of each design that the unfolded model has at or under the paths.
8. **The limit.** No two plans are within the limit of each other. Each variant is within the limit of its plan, and the size of its difference is right. Whichever shortcuts it takes, the search among the earlier plans finds the nearest, or the earliest of those that tie.
9. **A variant's lines.** A plan's parts, less the `-` lines and with the `+` lines, are exactly its variant's. The assembly that a line names, or the apartment if it names none, directly holds at least one such part at that position.
10. **Several paths.** Whatever the paths cover is counted once, and nothing else is counted. Their order changes neither the counts nor whether a path is found to be missing.
11. **A wrong path.** If any path isn't in the model, neither `count` nor `plans` gets as far as an answer.

The proofs start after the command line is read, and stop short of printing. What they say of an answer is for an index that this version saved, and that nothing has changed since. They take it that memory doesn't run out, that a file doesn't change while it's being read, and that Stet's own save replaces a file whole, as it's documented to. Any read may fail, and is then reported as that.

A few steps in the proof of a fold rest on checks that it makes every time, and if one failed, it would stop before saving anything. It checks that the index has each label and each assembly once, with contents before what holds them and the root last. It checks that each part has a material and no assembly does, and that the table of names reads back. In every command, an overflow or a read out of bounds that isn't ruled out by proof is checked for as it runs.

To see what the claims mean, read src/spec/. It has reading.stet for a model's text, unfolded.stet for counts, paths.stet for paths and numbers, pieces.stet for differences, and copies.stet for a design's copies. src/queries/scope.stet says what several paths cover.

## What's only tested

On random models, the tests compare what's shared, and every count, number, path, position, outlier and report of plans, with those of a plain unfolded model. They also compare each index with that of a plain fold. The scripts in test/ run the built program on very large, deep and wide models, with streams that can't be written, and with dozens of names for one output.

Everything that isn't in the list above rests on tests alone, and that includes the following.

- **Reading a model.** Tests show that each single line is understood rightly, that blank lines and comments add nothing, and that every valid model is accepted. They show that a bad name or too many parts is refused, and that a mistake is reported with the right line and message.
- **Order.** Tests cover the order of an assembly and anything else at its position, and so that floors at one position go by their lowest parts. They show that every listing of a model gives the same file, byte for byte.
- **Saving.** Tests show that `fold` tells an index from other files, from standard output and from a descriptor, and keeps a failure's message out of it. They show that a crash leaves the old index or the new one, and that a fold can run beside a query or another fold.
- **Indexes.** Tests show that the checksum notices a cut or a flipped bit, that the older format gives the right answers, and that an index keeps the order that it was saved with.
- **Outliers.** Tests cover gathering the siblings, breaking a tie, and listing the outliers with their paths and "2 of 3 siblings".
- **Plans.** Tests cover the order of the designs and of the lines, the copies' paths, and that a variant is listed under the plan that the search found. They show that a line names the first of its holders, and that the paths' order doesn't change the report.
- **The command line and the output.** Tests show that your paths and options reach the proved code, and that a badly written path is refused. They cover how each answer and message is written, `fold`'s number of distinct assemblies, and every exit code.
- **Finishing.** Tests show that `fold`, `outliers` and `plans` finish without crashing, that the last two never refuse a good index, and that `plans` stays quick with thousands of plans.

## Costs and limits

### Folding and queries

samples/make_estate.py makes ten towers with 50 million parts, in 1.4 GB of text. `slow/estate.py PROGRAM` times them. On one core of a cloud machine, with the model in the page cache:

| | Time | Memory |
|-|-|-|
| Folding it into a 2.1 MB index | 0.8 s | 11 MB |
| `outliers` | 0.03 s | 5 MB |
| `plans`, for its 20,000 apartments | 0.2 s | 12 MB |
| One `count`, `locate` or `number` | under 1 ms | under 1 MB |
| `count`, with its 1,000 floors as paths | 0.01 s | 2 MB |
| `plans`, with the same paths | 0.3 s | 13 MB |

A fold parses only the lines that it hasn't met before. A query checks the whole index's checksum, which takes about 0.15 ms a megabyte, and then unpacks only the assemblies on its path. The program uses one core on purpose: the runtime for threads adds 0.25 to 0.4 ms to every start, and over 2,000 queries that's about what four cores could save a fold.

A model with nothing repeated gains little. Five million such parts take 1 to 2.5 s and up to 600 MB to fold. A query unpacks each assembly on its path whole, which takes 0.2 s if those parts are all in one. It does that again for each path, so 1,000 paths into an assembly with 200,000 children take 5 s.

Two unusual models cost far more than their size. Each assembly has a total for every kind and material in it, so 20,000 materials that are nested 20,000 deep make a 157 MB index. And `outliers` goes through the usual apartment's lines once for each other design with about as many parts, so one of 20,000 lines among 20,000 one-line siblings takes 7 s.

### Plans

While there are few plans, `plans` checks each design against all the earlier ones. Once that stops paying, it unfolds each design, files each plan under its rarest parts, and checks only the plans that share enough of those. It then costs about 0.1 s for each million lines in the designs. `slow/many_plans.py PROGRAM` times these:

| | Plans | Time | Memory |
|-|-|-|-|
| A tower in the building's coordinates, whose 2,000 apartments have the same 2,500 tiles in different places | 2,000 | 0.5 s | 10 MB |
| `--kind room`, on four of the estate's towers with every apartment fitted out like no other | 48,000 | 2 s | 340 MB |
| `--kind door`, on the same | 39,211 | 1.2 s | 150 MB |

Ten such towers take 5 to 7 s and up to 820 MB, for their apartments, rooms or doors. The time still grows with the square of the plans if no part in them is rare, or if most pairs are only just past the limit. For example, 20,000 plans that have the same eight lines in different quantities take 3 s.

`plans` works out every difference before it prints, so a huge `--within` is costly: with 100000, the estate's report is 470 MB, and takes 7 s and 1.4 GB. And a difference of 50,000 lines among 50,000 sibling assemblies takes 18 s.

### What can still go wrong

If the disk fails at a save's last step, the fold fails though the new index is in place. A file that another program writes at the output's name during the save itself can still be replaced.

An index's checksum catches accidents, and not forgery. One that's made by hand can hold wrong totals, or describe a model so vast that `outliers` or `plans` never finishes, or `plans` runs out of memory. It can also make a query take about 6 GB of memory for each megabyte of its size. Nonsense in it is only noticed by a query that reads that assembly.

## The source

| Where | What's there |
|-|-|
| src/main.stet | It runs a command, and turns a failure into a message and an exit code. |
| src/commands/ | The command line, the commands, the wording of their answers, and the guard on `fold`'s output. No other folder prints or saves. |
| src/model/ | A model's lines, shapes, names and positions, which all the rest share. |
| src/folding/ | Turning a model's text into distinct shapes. Start at fold.stet. |
| src/file/ | Writing and reading an index. index_file.stet describes the format, and index.stet is what the queries ask. |
| src/queries/ | Paths, numbers, differences and outliers. Its folder plans/ has what only `plans` needs. |
| src/spec/ | What the claims mean, and the lemmas that prove them. None of it runs. |
| src/testing/ | The tests' helpers and plain models, which the program doesn't use. |
| src/end_to_end/ | Tests that run whole commands on a simulated machine. A module's own tests are beside it. |
| test/ and slow/ | Scripts that run the built program. Those in slow/ are run by hand. |
