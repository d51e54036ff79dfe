# Reviews

## 2027-01-08, at 1d038f0

Three bugs: two in saving to a name such as `/dev/fd/3`, and one slow case of `plans`. I found no wrong count, number, path or report from an index that was left alone.

### Bugs

**1. A fold that fails destroys the old index, if the output is named by a descriptor.** The limit on file size stands in for a full disk.

    seq -f 'tile m%g 1 at 0 0 0' 3000 > big.txt
    ./parts fold samples/house.txt a.idx
    (ulimit -f 1; ./parts fold big.txt /dev/fd/3 3< a.idx)
    ./parts count a.idx

- Right: the fold exits with 2, and a.idx is still the house's index, as it is when the output is written as `a.idx`. Rule 6 says that a fold that fails leaves my files as they were.
- Seen: the fold exits with 2, and a.idx is now 1,024 bytes of the new index. `count` says "this index is damaged". The same happens with `/dev/stdin < a.idx` and `/dev/stderr 2>> a.idx`.

**2. A fold to `/dev/stderr` can exit with 0, and leave neither the old index nor the new one.**

    ./parts fold samples/house.txt a.idx
    ./parts fold samples/house.txt /dev/stderr 2>> a.idx
    ./parts count a.idx

- Right: either the fold exits with 0 and a.idx is the new index (rule 8), or it's refused and a.idx is as it was (rule 6). NOTES.md allows saving to standard error.
- Seen: it prints "saved in 274 bytes" and exits with 0, but a.idx has 548 bytes, and `count` says "this index is damaged". The same happens with `2<> a.idx` over a longer index, and with two folds under one plain `2> a.idx`.

**3. `plans` takes minutes on one tower whose apartments have the same parts in different places.** This is an export in the building's coordinates, with 2,000 apartments and 5 million parts, which is the size of the sample tower.

    python3 -c "
    for f in range(100):
      print('floor at 0 0 0 {')
      for a in range(20):
        print('apartment at 0 0 0 {')
        for t in range(2500): print('tile clay 1 at', 12000*a + t%50*200, t//50*200, 3000*f)
        print('}')
      print('}')" | ./parts fold - slow.idx
    ./parts plans slow.idx

- Right: "2,000 plans, 0 variants" in seconds. The index is 148 KB, the fold takes 0.5 s and `outliers` 0.2 s. With a different material in each apartment, `plans` takes 0.01 s.
- Seen: that answer, after 154 s with nothing printed. 200 apartments take 2 s, and 400 take 6 s. With positions from each apartment's origin, and six rooms of 400 tiles that are shifted a little in each, 2,000 apartments take 32 s. README.md warns of this kind of model, but its figure is 70 s for ten times as many plans.

### For the owner to decide

README.md or NOTES.md names each of these gaps. I tried them, and each could hurt a user.

- **An export that's cut short between floors replaces the index.** The house's first floor alone folds with exit 0, as 37 parts in place of 73, so an order from it would be short. Should a model have an end line?
- **Copying over an index during a query can give an answer from neither.** I took two indexes of the same size and layout, for which 1,000 paths count as `clay 5000` and `sand 6000`. With a `cp` of one over the other during the count, it printed `clay 6000` and exited with 0. With different layouts it said "damaged". Replacing an index by `fold` or `mv` is safe.
- **The `in` on a line can name the wrong assembly to inspect.** A door has 1 screw and a frame has 4, all at one position. In a variant the frame has only 1, and `plans` prints `- screw steel 3 at 0 0 0 in door:1`, though the door hasn't changed.
- **Names that look alike are counted apart.** The two spellings of `grès` give two lines that both read `grès 1`. So does `oak` with and without U+17B4, which is invisible, and isn't a joiner or a variation selector.
- **An index that's edited and given a new checksum can give wrong counts with exit 0.** 232 of the 2,096 one-bit changes to the house's index did. None crashed `count`, `plans` or `outliers`.

### What I tried

- About 20,000 random models against a separate unfolded model in Python, comparing the whole output and exit code of every command. They had ties, empty and nested apartments, extreme coordinates, odd names and spacing, and overlapping, missing and badly written paths. About 3,000 were on indexes of the older format, saved by the build of fa55537. Two listings of each model gave the same file.
- The estate in both formats, with its 1,000 floors and its 20,000 apartments as paths. Each took under 0.3 s, and `plans` printed what the build before this ticket does for the whole estate.
- 200,000 kinds, materials or levels, a 5 MB name, quantities at the limit, and large models with one mistake planted, which was reported on the right line.
- 300 cuts and flipped bits in the estate's index, which were all refused.
- Folding through links, onto the model, past a limit on file size, from a slow pipe, four at once, with output full or closed, and with a signal during the read. With an ordinary name for the output, no file was lost.

## 2027-01-08, a second review, at baac8fe

The code is as it was for the review above, so its three bugs are still open. I looked where it didn't, and found one more slow case of `plans`. I found no wrong answer, lost file or crash.

### Bugs

**4. `plans` takes minutes on many one-off rooms, even though their totals differ.** This is the sample estate cut to four towers, with every apartment fitted out like no other. It has 20 million parts.

    sed 's/chance < 0.02/True/' samples/make_estate.py | python3 - 4 | ./parts fold - oneoff.idx
    ./parts plans oneoff.idx --kind room

- Right: "48,000 plans, 0 variants" in seconds. `outliers --kind room` takes 0.9 s on that index. Unlike the apartments in bug 3, these rooms have different parts, as `count` of a few of them shows. README.md says that totals then settle it "at once", and gives 0.7 s for 20,000 plans of one line.
- Seen: that answer, after 342 s. One tower's 12,000 rooms take 9 s, and I stopped ten towers after 300 s. With `--kind door`, four towers take 361 s, though that may be partly bug 3. With the default kind, the ten towers' 20,000 apartments take 25 s.

### For the owner to decide

README.md or NOTES.md gives each of these rules or gaps, and each could hurt a user.

- **If floors are all placed at `0 0 0`, `floor:1` needn't be the lowest.** An export in the building's coordinates places them so. They're then ordered by how many levels they have inside, and so `floor:{3..12}` can order the wrong floors' materials, with no warning. Here `count INDEX floor:1` prints `timber 1`, which is the upper floor. Should such a tie go by where the parts are?

      floor at 0 0 0 {
        slab concrete 1 at 0 0 0
        door at 0 0 0 {
          leaf oak 1 at 0 0 0
        }
      }
      floor at 0 0 0 {
        slab timber 1 at 0 0 3000
      }

- **Loose parts beside the floors make many paths slow.** With a million bricks of facade added to the sample tower, this `count` takes 75 s, and `plans` 84 s. Without the bricks the `count` takes 0.01 s. The 100 floors as paths take 4 s.

      { python3 samples/make_tower.py; seq -f 'brick clay 1 at %.0f 0 0' 1000000; } | ./parts fold - faced.idx
      ./parts count faced.idx floor:{1..100}/apartment:{1..20}

- **A missing door can be reported as "only in its grouping".** That's so if the door is an empty assembly, as a placeholder would be. `outliers` and `plans` both say it, and neither names the door.

### What I tried

- About 2,400 larger random models, averaging 110,000 lines, with near copies, long names, long comments, braces in comments, and numbers around powers of two. A third had indexes of over 32 KB. `count`, `locate` and `outliers` agreed with the build of fa55537, numbers led back to themselves, and `plans` agreed on both formats. A shuffled listing, and the build of 721c6a6, gave the same bytes. Nine listings ended in a lone CR, and were rightly refused.
- About 14,000 corrupted copies of those models. Each was refused on the same line as by fa55537, or accepted with the same summary.
- Indexes that three earlier builds saved, of an empty model and of names that are now refused. They still open and answer.
- Every Unicode character but NUL and LF in a name: each accepted material printed unchanged, and a sample of kinds went from `locate` to `number`. A path that starts with `-` needs `--` before it. Also UTF-16, odd numbers, odd file names, and options in other places and forms.
- The tower with a GUID on each line, CR LF, tabs, deep indents and padded numbers. Each gave the same index, in under 3 s.
- A model from a non-blocking pipe, a reset socket, a terminal that hangs up, and a half-read file; an index from a pipe; and output to a non-blocking pipe. No failed read passed for the end of the model. A `cp` over the model during a fold was refused, all six times.
- 1,500 folds that were sent SIGINT, SIGTERM or SIGKILL at random moments. Each left the old index or the new one. Outputs with `..`, a trailing slash, or a dangling or looping link cost no file.
