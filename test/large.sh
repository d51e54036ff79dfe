#!/bin/sh
# Runs the built program, $PROGRAM, on large models, and checks answers that are worked out by hand
# or by awk. It runs in an empty folder.
set -eu
samples=$(dirname "$0")/../samples

expect() {
  expected=$1
  shift
  actual=$("$PROGRAM" "$@")
  [ "$actual" = "$expected" ] || { echo "$*: expected '$expected', but got '$actual'"; exit 1; }
}

# A tower of five million parts folds into a few pages.
python3 "$samples/make_tower.py" 100 > tower.txt
"$PROGRAM" fold tower.txt tower.idx
[ "$(wc -c < tower.idx)" -lt 20000 ]
counts=$(awk '$4 == "at" { n[$2] += $3 } END { for (m in n) print m, n[m] }' tower.txt | sort)
expect "$counts" count tower.idx
rm tower.txt

# With 140 doors on a floor and 7 in an apartment, 9,999 doors are 71 floors, 8 apartments and 3
# more: the front door, and those of two rooms. (The first room is at the apartment's origin.)
door=floor:72/apartment:9/room:3/door:1
expect "$door at 64000 13300 213000" locate tower.idx 10000 --kind door
expect 10000 number tower.idx "$door" --kind door
for number in 1 2500000 5328096; do
  found=$("$PROGRAM" locate tower.idx "$number")
  expect "$number" number tower.idx "${found%% *}"
done

expect "$(for floor in 25 50 75 100; do
  echo "floor:$floor/apartment:3 differs by 1 part from apartment:2 (15 of 20 siblings)"
  echo "  - hinge steel 1 at 1000 0 1800"
done)" outliers tower.idx
expect "plan 1: 1,596 copies, first floor:1/apartment:2
  variant: 4 copies, differs by 1 part
$(for floor in 25 50 75 100; do echo "    floor:$floor/apartment:3"; done)
    - hinge steel 1 at 1000 0 1800 in door:1
plan 2: 400 copies, first floor:1/apartment:1
2,000 assemblies: 2 plans, 1 variant" plans tower.idx

# All its floors, from the top down, are the whole tower. So are they with all their apartments.
floors=$(seq 100 -1 1 | sed 's/^/floor:/')
apartments=$(for floor in $floors; do seq 20 | sed "s|^|$floor/apartment:|"; done)
expect "$counts" count tower.idx $floors
expect "$counts" count tower.idx $apartments $floors
expect "$("$PROGRAM" plans tower.idx)" plans tower.idx $floors
expect "$("$PROGRAM" plans tower.idx)" plans tower.idx $apartments

# Two boxes that are nested 200,000 deep, with a different bead in each.
awk 'BEGIN { for (x = 0; x < 2; x++) {
  for (i = 0; i < 200000; i++) print "box at " (i ? 0 : x) " 0 1 {"
  print "bead glass " x + 1 " at 0 0 0"
  for (i = 0; i < 200000; i++) print "}"
} }' | "$PROGRAM" fold - deep.idx
expect "glass 2" count deep.idx box:2/box:1
inner=$(awk 'BEGIN { for (i = 0; i < 20000; i++) printf "/box:1" }')
expect "glass 3" count deep.idx "box:2$inner" "box:1$inner/box:1" "box:1$inner"
found=$("$PROGRAM" locate deep.idx 3)
[ "${found##*/}" = "bead:2 at 1 0 200000" ]
expect "box:2 differs by 1 part from box:1 (1 of 2 siblings)
  + bead glass 1 at 0 0 199999" outliers deep.idx --kind box

# The same depth between two flats and their bags, so that a holder or a copy has a long path.
awk 'BEGIN { for (x = 0; x < 2; x++) {
  print "flat at " x " 0 0 {"
  for (i = 0; i < 200000; i++) print "box at 0 0 1 {"
  print "bag at 0 0 0 {\nbead glass " x + 1 " at 0 0 0\n}"
  for (i = 0; i <= 200000; i++) print "}"
} }' | "$PROGRAM" fold - flats.idx
boxes=$(awk 'BEGIN { for (i = 0; i < 200000; i++) printf "box:1/" }')
expect "plan 1: 1 copy, first flat:1
  variant: 1 copy, differs by 1 part
    flat:2
    + bead glass 1 at 0 0 200000 in ${boxes}bag:1
2 assemblies: 1 plan, 1 variant" plans flats.idx --kind flat
expect "plan 1: 1 copy, first flat:1/${boxes}bag:1
  variant: 1 copy, differs by 1 part
    flat:2/${boxes}bag:1
    + bead glass 1 at 0 0 0
2 assemblies: 1 plan, 1 variant" plans flats.idx --kind bag

# 200,000 siblings, no two of which are alike.
awk 'BEGIN { for (i = 0; i < 200000; i++) {
  print "apartment at " i " 0 0 {\ntile clay 1 at " i " 0 0\n}"
} }' | "$PROGRAM" fold - wide.idx
expect "apartment:200000/tile:1 at 399998 0 0" locate wide.idx 200000
"$PROGRAM" outliers wide.idx > report
[ "$(grep -c 'differs by 1 part' report)" -eq 199999 ]
"$PROGRAM" plans wide.idx > report
[ "$(tail -n 1 report)" = "200,000 assemblies: 1 plan, 199,999 variants" ]

# A brace in a comment makes a line be read the plain way, which has to give the same index.
folds_plainly() {
  "$PROGRAM" fold "$1" fast.idx
  sed 's/$/ # }/' "$1" | "$PROGRAM" fold - plain.idx
  cmp fast.idx plain.idx
  counts=$(awk '$4 == "at" { n[$2] += $3 } END { for (m in n) print m, n[m] }' "$1" | sort)
  expect "$counts" count fast.idx
}

# Forty floors, whose index is read in pieces. Damage is refused wherever it is.
python3 "$samples/make_estate.py" 2 20 > estate.txt
folds_plainly estate.txt
for number in 1 777777 1900000; do
  found=$("$PROGRAM" locate fast.idx "$number")
  expect "$number" number fast.idx "${found%% *}"
done

# Each room is counted once, and no path is listed twice.
"$PROGRAM" plans fast.idx --kind room > report
[ "$(tr -d , < report | awk '/^plan/ { n += $3 } /^    tower/ { n++ } END { print n }')" -eq 4800 ]
[ -z "$(grep -o 'tower:.*' report | sort | uniq -d)" ]

# The rooms are the same if each is given as a path.
rooms=$(awk 'BEGIN { for (i = 4799; i >= 0; i--) {
  printf "tower:%d/floor:%d/", i / 2400 + 1, i / 120 % 20 + 1
  printf "apartment:%d/room:%d\n", i / 6 % 20 + 1, i % 6 + 1
} }')
"$PROGRAM" plans fast.idx $rooms --kind room | cmp - report

for at in 9 40000 80000; do
  python3 -c "b = bytearray(open('fast.idx', 'rb').read()); b[$at] ^= 1; open('bad.idx', 'wb').write(b)"
  code=0
  "$PROGRAM" count bad.idx || code=$?
  [ "$code" -eq 2 ]
  code=0
  "$PROGRAM" plans bad.idx || code=$?
  [ "$code" -eq 2 ]
done

# More repeated lines than the cache has room for, so that it's emptied inside open assemblies.
awk 'BEGIN { for (floor = 0; floor < 3; floor++) {
  print "floor at 0 0 " floor " {"
  for (room = 0; room < 600; room++) {
    print "lamp glass 1 at 0 0 " room % 2 "\nroom at " room " 0 0 {"
    for (i = 0; i < 500; i++) print "tile clay" i % 3 " 1 at " i " " int(room / 3) " 0"
    print "}"
  }
  print "}"
} }' > varied.txt
folds_plainly varied.txt
