#!/bin/sh
# Runs the built program, $PROGRAM, in an empty folder.
set -eu

"$PROGRAM" watch --seed 7 > first
"$PROGRAM" watch --seed 7 > second
cmp first second
grep -q 'wins!' first
