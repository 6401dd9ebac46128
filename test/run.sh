#!/bin/sh
# Runs the built program, $PROGRAM, in an empty folder.
set -eu

"$PROGRAM" --help | grep -q usage

# The noise is computed on several cores, which mustn't change the file.
"$PROGRAM" --seed 7 -o saved.svg
"$PROGRAM" --seed 7 > printed.svg
cmp saved.svg printed.svg
