#!/bin/sh
# Runs the built program, $PROGRAM, in an empty folder.
set -eu

printf 'score at A1\nA 9\n' | "$PROGRAM" --seed 1 > out
grep -qF 'Points: you 5, computer 10' out
