# Notes

## Open questions
- When two siblings' lowest parts tie, the ticket says that "today's rule decides", and that rule compares their contents in order. For now the contents are compared in the order that they had then, so two such siblings keep the order that they always had.

## Rules that must always hold
1. Two assemblies are stored as one only if all their parts, quantities and relative positions agree.
2. The order in which I list things changes nothing: not what's shared, and not any number or path.
3. Every count is the one that I'd get by going through the unfolded model.
4. Going from a part's number to its path and back gives the same number, and the position is where that part really is.
5. `outliers` reports an apartment exactly when it differs from its most common sibling by only a few parts, and those are the parts that I'm shown.
6. A model with a mistake, or a damaged index, is refused, and a fold that fails leaves my files as they were, whatever I call the output. The one exception is a disk that fails at the save's last step, the sync of the folder: the new index is in place, but a power cut could bring the old one back, so the fold fails, with 2.
7. An empty export never costs me my index.
8. If `fold` exits with 0, the new index is saved, whatever I call the output, and trouble with printing never makes a saved fold look like a failed one.
9. `plans` counts every apartment that I asked about exactly once, as a copy of a plan or of a variant.
10. No two plans are within the limit of each other, and each variant is within the limit of its plan.
11. A plan's parts, less the `-` lines and with the `+` lines, are exactly its variant's, and each assembly that a line names really holds that part.
12. With one path or none, `count` and `plans` answer as they did before they took several.
13. The order in which I give the paths never changes what's printed on standard output, or the exit code.
14. One wrong path means no answer at all, and never the total of the rest.
15. Floors that are placed at one position are numbered by their lowest parts, from the bottom up, however I list them.
16. No speed-up changes which designs are plans, or which plan a variant belongs to.

## Other rules
- A model is in the text format that README.md gives. It has no rotations, so a turned or mirrored apartment is a different assembly.
- Assemblies have no names, such as "12B". A path says "the second apartment of the twelfth floor".
- A quantity is a number of pieces, and not a weight or an area. Four screws are four parts, with four numbers.
- An apartment's siblings are the apartments directly in the same assembly, such as one floor, and not all those in the tower.
- "A few parts" is five, unless the user gives another number.
- Every query checks the whole index, and refuses one that's damaged even where it doesn't look.
- Names are compared by their bytes, and aren't normalized.
- A name is UTF-8, is case-sensitive, and has no space of any kind, control character, `#`, `/`, `:` or brace. Nor has it an invisible character, apart from the joiners and variation selectors that some scripts need. A material can't be called `at`.
- A line ends with LF or CR LF, and not with CR alone. A byte-order mark is allowed only at the very start of a model.
- A quantity is at least 1. Lines for the same part at the same position add up, so 2 screws and 2 more are the same as 4.
- Each coordinate has to fit in a signed 64-bit number, and a model can have at most 2^63 - 2 parts and assemblies in all.
- An assembly may be empty, but a model with no part and no assembly is refused, as "the model is empty". A mistake in a line, or an output that may not be replaced, is reported ahead of that. No save is tried, so what only a save would find, such as a missing folder, isn't.
- A model needs no end line.
- Where lowest parts don't settle the order of things at one position, they go by how many levels they have inside, and then by kind, material and contents. That comparison of contents takes no account of lowest parts.
- Assemblies of different kinds are never shared, nor are those whose contents are all shifted from the origin.
- The size of a difference is the fewest parts to add, remove or change, so a part that's moved or swapped counts once.
- An apartment with its sibling's parts in other sub-assemblies is reported as differing "only in its grouping".
- If siblings tie for most common, the one that's more common in the whole model wins, and then the first.
- `outliers` compares only assemblies. It exits with 0 whether or not it finds any, and with 1 if the model has no assembly of that kind.
- `count` and `plans` take any number of paths, of any depths, to assemblies or to parts. A path that's repeated, or is under another, adds nothing, but still has to be in the model.
- If any path is badly written, the exit code is 2. Otherwise, if any isn't in the model, it's 1, and the message names the first such path that was given, as far as its first step that isn't there. Damage that's found on the way to any of the paths is reported ahead of that.
- `plans` sorts the assemblies of all its paths into one report, in which ties, first copies and lists of copies go by the order of numbering. A path with no assembly of the kind is fine if another has one. If none has, it exits with 1, and the message names the kind, and the path if there's just one.
- `plans` takes only assemblies, so a door that's a part isn't counted, and a path to a part has nothing of any kind. If a path and the kind are both lacking, the message names the path.
- `plans` takes the designs with the most copies first, counting only copies at or under the paths. A tie goes to the one whose first copy comes first in the order of numbering.
- A design is a variant of the nearest earlier plan that's within the limit, or of the earliest of those that tie, and is otherwise the next plan. Being near a variant, or a later plan, counts for nothing.
- `fold` replaces an index or an empty file, and refuses any other file, any device or pipe, and its own standard output. It looks at the output before it reads the model, and again just before it saves.
- An output names a descriptor if it leads to one or through one, by any links, so `/dev/fd/4/a.idx` is refused too. So is a file that's kept in /dev or /sys, apart from /dev/shm, since it can't be replaced whole.
- If standard error is the output's own file, a fold that fails says nothing, whatever went wrong. A terminal or a pipe still gets the message. A link to that file, or a path to it through /proc, is refused, but its own name isn't.
- An index that an earlier version of the program saved still gives the same answers, in the order that it was saved with, until its model is folded again.
