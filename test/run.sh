#!/bin/sh
# Tries the built program, $PROGRAM, on the sample house. It runs in an empty folder.
set -eu
samples=$(dirname "$0")/../samples

"$PROGRAM" fold "$samples/house.txt" house.idx
cat "$samples/house.txt" | "$PROGRAM" fold - piped.idx
cmp house.idx piped.idx

# A model isn't overwritten, even when it's only named by a redirection.
cp "$samples/house.txt" house.txt
code=0
"$PROGRAM" fold - house.txt < house.txt || code=$?
[ "$code" -eq 2 ]
cmp house.txt "$samples/house.txt"

# The summary goes to standard output, so the index can't, by whatever name.
ln -s /dev/stdout link
for output in /dev/stdout /dev/fd/1 /dev/./stdout link printed.idx; do
  code=0
  "$PROGRAM" fold house.txt "$output" > printed.idx || code=$?
  [ "$code" -eq 2 ] || { echo "a fold into $output exited with $code"; exit 1; }
  [ ! -s printed.idx ]
  [ -z "$("$PROGRAM" fold house.txt "$output" | grep -a PARTSIX)" ]
done
