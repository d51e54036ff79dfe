#!/bin/sh
# Tries the built program, $PROGRAM, on the sample house. It runs in an empty folder.
set -eu
samples=$(dirname "$0")/../samples

"$PROGRAM" fold "$samples/house.txt" house.idx
cat "$samples/house.txt" | "$PROGRAM" fold - piped.idx
cmp house.idx piped.idx

# A model isn't overwritten, even when it's only named by a redirection.
cp "$samples/house.txt" house.txt
code=0
"$PROGRAM" fold - house.txt < house.txt || code=$?
[ "$code" -eq 2 ]
cmp house.txt "$samples/house.txt"

# The summary goes to standard output, so the index can't.
code=0
"$PROGRAM" fold house.txt /dev/stdout > printed.idx || code=$?
[ "$code" -eq 2 ] || { echo "a fold into standard output exited with $code"; exit 1; }
[ ! -s printed.idx ]
[ -z "$("$PROGRAM" fold house.txt /dev/stdout)" ]
