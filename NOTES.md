# Notes

## Rules that must always hold
1. Two assemblies are stored as one only if all their parts, quantities and relative positions agree.
2. The order in which I list things changes nothing: not what's shared, and not any number or path. Floors that are placed at one position are numbered by their lowest parts, from the bottom up.
3. Every count is the one that I'd get by going through the unfolded model.
4. Going from a part's number to its path and back gives the same number, and the position is where that part really is.
5. `outliers` reports an apartment exactly when it differs from its most common sibling by only a few parts, and those are the parts that I'm shown.
6. A model with a mistake, an empty export and a damaged index are all refused. Whatever I call the output, a fold either saves the new index and exits with 0, even if it has trouble printing, or fails and leaves my files as they were. The one exception is a disk that fails at the save's last step, the sync of the folder: the new index is in place, but a power cut could bring the old one back, so the fold fails, with 2.
7. `plans` counts every apartment that I asked about exactly once, as a copy of a plan or of a variant.
8. No two plans are within the limit of each other, and each variant is within the limit of its plan. No speed-up changes which designs are plans, or which plan a variant belongs to.
9. A plan's parts, less the `-` lines and with the `+` lines, are exactly its variant's, and each assembly that a line names really holds that part.
10. The order in which I give the paths never changes what's printed on standard output, or the exit code.
11. One wrong path means no answer at all, and never the total of the rest.

## Other rules

### Models
- A model has no rotations, so a turned or mirrored apartment is a different assembly. Assemblies of different kinds are never shared, nor are those whose contents are all shifted from the origin.
- Assemblies have no names, such as "12B", and may be empty.
- A name is UTF-8, and has no space of any kind, control character, `#`, `/`, `:` or brace. Nor has it an invisible character, apart from the joiners and variation selectors that some scripts need. A material can't be called `at`.
- A line ends with LF or CR LF, and not with CR alone. A byte-order mark is allowed only at the very start of a model.
- A quantity is at least 1, and each of its pieces is a part with its own number. Lines for the same part at the same position add up, so 2 screws and 2 more are the same as 4.
- Each coordinate has to fit in a signed 64-bit number, and a model can have at most 2^63 - 2 parts and assemblies in all.
- Where lowest parts don't settle the order of things at one position, they go by how many levels they have inside, and then by kind, material and contents. That comparison of contents takes no account of lowest parts, at any depth.

### Folding
- `fold` replaces an index or an empty file, and refuses any other file, any device or pipe, and its own standard output. It looks at the output before it reads the model, and again just before it saves.
- An output names a descriptor if it leads to one or through one, by any links, so `/dev/fd/4/a.idx` is refused too. So is a file that's kept in /dev or /sys, apart from /dev/shm, since it can't be replaced whole.
- If standard error is a file, a link to that file or a path to it through /proc is refused as the output, but its own name isn't. If it's a terminal or a pipe, it always gets a failed fold's message.
- A mistake in a line, or an output that may not be replaced, is reported ahead of "the model is empty". No save is tried for an empty model, so what only a save would find, such as a missing folder, isn't reported.

### Paths
- If any path is badly written, the exit code is 2. Otherwise, if any isn't in the model, it's 1, and the message names the first such path that was given, as far as its first step that isn't there. Damage that's found on the way to any of the paths is reported ahead of that.

### Outliers and plans
- The size of a difference is the fewest parts to add, remove or change, so a part that's moved or swapped counts once. An apartment with the same parts in other sub-assemblies is reported as differing "only in its grouping".
- Both commands compare only assemblies, so a door that's a part isn't counted, and a path to a part has nothing of any kind.
- An apartment's siblings are the apartments directly in the same assembly, such as one floor, and not all those in the tower. If siblings tie for most common, the one that's more common in the whole model wins, and then the first.
- `outliers` exits with 0 whether or not it finds any, and with 1 if the model has no assembly of that kind.
- For `plans`, a path with no assembly of the kind is fine if another has one. If none has, it exits with 1, and the message names the kind, and the path if there's just one. If a path and the kind are both lacking, the message names the path.
- A design's turn in `plans` goes by its copies at or under the paths, and no others. A tie goes to the one whose first copy comes first. First copies and lists of copies go by the order of numbering.
- A design is compared only with earlier plans, so being near a variant, or a later plan, counts for nothing.
