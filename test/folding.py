#!/usr/bin/env python3
"""Types the same random lines into the built program with and without --short.

The two duels must print just the same, once a model of the rules has folded the longer one's traces.
"""
import collections
import itertools
import os
import random
import re
import subprocess

from model import CARDS, GUESSES

TRACE = r"(?<=^  step  stack\n)((?: +\d+  #.*\n)*)(?=(Returned|STACK OVERFLOW|TOO LONG))"
seen = collections.Counter()


def fold(steps):
    """Returns the lines that --short should print for these steps."""
    if len(steps) <= 12:
        return steps
    depths = [step.count("#") for step in steps]
    kept = {*range(4), *range(len(steps) - 4, len(steps))}
    if all(depths[index] < max(depths) for index in kept):
        kept.add(depths.index(max(depths)))

    lines = []
    for is_kept, stretch in itertools.groupby(range(len(steps)), lambda index: index in kept):
        stretch = [steps[index] for index in stretch]
        noun = "step" if len(stretch) == 1 else "steps"
        lines += stretch if is_kept else [f"   ...  {len(stretch)} {noun} left out\n"]
    return lines


def fold_trace(match):
    steps = match[1].splitlines(keepends=True)
    lines = fold(steps)
    if lines != steps:
        seen.update([match[2], f"{len(lines)} lines"])
    return "".join(lines)


def random_line(rng):
    place = f"{rng.choice('ABC')}{rng.randint(1, 4)}"
    insertion = f"{rng.choice(CARDS)} at {place}"
    run = f"{rng.choice('ABC')} {rng.randint(1, 9)}"
    guess = rng.choice(GUESSES + ["pass"])
    aside = rng.choice(["", "back", "board", "depths", "rules", f"erase {place}"])
    return rng.choices([insertion, run, guess, aside], [5, 5, 3, 1])[0]


def play(options, typed):
    command = [os.environ["PROGRAM"], *options]
    return subprocess.run(command, input=typed, capture_output=True, text=True, check=True).stdout


for seed in range(int(os.environ.get("DUELS", 200))):
    rng = random.Random(seed)
    typed = "".join(f"{random_line(rng)}\n" for _ in range(2000))
    options = ["--seed", str(seed)] + ["--learn"] * (seed % 2) + ["--practice"] * (seed // 2 % 2)
    whole = play(options, typed)
    assert "Rounds won: " in whole and "left out" not in whole, options
    assert play(options + ["--short"], typed) == re.sub(TRACE, fold_trace, whole, flags=re.M), options

print(dict(seen))
assert len(seen) == 6, "these duels should fold runs of each ending, and to 9, 10 and 11 lines"
