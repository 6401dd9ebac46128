#!/bin/sh
# Runs the built program, $PROGRAM, in an empty folder.
set -eu

"$PROGRAM" --help | grep -q usage

# The noise is computed on several cores, which mustn't change the file.
"$PROGRAM" --seed 7 -o saved.svg
"$PROGRAM" --seed 7 > printed.svg
cmp saved.svg printed.svg

# A designer may keep only the seed, so a change to what it draws has to be a deliberate one.
test "$(cksum < saved.svg)" = "447354487 130645"

# A large tile. The second color's tiny weight breaks it into thousands of specks, which all merge.
"$PROGRAM" --size 4096 --weights 1,0.002,1,2 --min-area 5000 -o large.svg 2> report
tail -n 1 report | tr -d , > last_line
read -r blobs _ _ _ _ smallest _ < last_line
test "$smallest" -ge 5000
test "$(grep -c '<path' large.svg)" = "$blobs"
