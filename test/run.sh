#!/bin/sh
# Runs the built program, $PROGRAM, in an empty folder.
set -eu

printf 'score at A1\nA 9\n' | "$PROGRAM" --seed 1 > out
grep -qF 'Points: you 5, computer 10' out

# Input that can't be read, such as a folder, is an error and not a way to quit.
status=0
"$PROGRAM" --seed 1 < . > out 2> error || status=$?
test "$status" = 2
grep -q '^topple: ' error
