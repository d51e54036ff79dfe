#!/bin/sh
# Tries the built program, $PROGRAM, on the sample house. It runs in an empty folder.
set -eu
samples=$(dirname "$0")/../samples

"$PROGRAM" fold "$samples/house.txt" house.idx
cat "$samples/house.txt" | "$PROGRAM" fold - piped.idx
cmp house.idx piped.idx
