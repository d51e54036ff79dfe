# Notes

## Open questions
- **What does the firm's model look like?** The spec names no format, so the program reads a text format of its own, with positions in whole millimetres from the enclosing assembly. It has no rotations, so a turned or mirrored apartment is a different assembly.
- **Do assemblies have names, such as "12B"?** A name of its own would make every apartment different, so we assume not. A path says "the second apartment of the twelfth floor".
- **Is a quantity a number of pieces?** We assume so, and not a weight or an area. Four screws are four parts, with four numbers.
- **Who are an apartment's siblings?** We take them to be the apartments directly in the same assembly, such as one floor, and not all those in the tower.
- **How many is "a few parts"?** Five, unless the user gives another number.

## Rules that must always hold
1. Two assemblies are stored as one only if all their parts, quantities and relative positions agree.
2. The order in which I list things changes nothing: not what's shared, and not any number or path.
3. Every count is the one that I'd get by going through the unfolded model.
4. Going from a part's number to its path and back gives the same number, and the position is where that part really is.
5. An apartment is reported exactly when it differs from its most common sibling by only a few parts, and those are the parts that I'm shown.
6. A model with a mistake, or a damaged index, is refused, and a fold that fails leaves my files as they were.
