#!/usr/bin/env python3
"""Types the same random lines into the built program with and without --short.

The two duels must print just the same, once a model of the rules has folded the longer one's traces.
"""
import itertools
import os
import random
import re

from game import play_through
from model import CARDS, GUESSES
from situations import require_seen, seen

TRACE = r"(?<=^  step  stack\n)((?: +\d+  #.*\n)*)(?=(Returned|STACK OVERFLOW|TOO LONG))"


def fold(steps):
    """Returns the lines that --short should print for these steps."""
    if len(steps) <= 12:
        return steps
    depths = [step.count("#") for step in steps]
    kept = {*range(4), *range(len(steps) - 4, len(steps))}
    if all(depths[index] < max(depths) for index in kept):
        kept.add(depths.index(max(depths)))

    lines = []
    for is_kept, stretch in itertools.groupby(range(len(steps)), lambda index: index in kept):
        stretch = [steps[index] for index in stretch]
        noun = "step" if len(stretch) == 1 else "steps"
        lines += stretch if is_kept else [f"   ...  {len(stretch)} {noun} left out\n"]
    return lines


def fold_trace(match):
    steps = match[1].splitlines(keepends=True)
    lines = fold(steps)
    if lines != steps:
        seen.update([match[2], f"{len(lines)} lines"])
    return "".join(lines)


def random_line(rng):
    place = f"{rng.choice('ABC')}{rng.randint(1, 4)}"
    insertion = f"{rng.choice(CARDS)} at {place}"
    run = f"{rng.choice('ABC')} {rng.randint(1, 9)}"
    guess = rng.choice(GUESSES + ["pass"])
    aside = rng.choice(["", "back", "board", "depths", "rules", f"erase {place}"])
    return rng.choices([insertion, run, guess, aside], [5, 5, 3, 1])[0]


for seed in range(int(os.environ.get("DUELS", 200))):
    rng = random.Random(seed)
    typed = "".join(f"{random_line(rng)}\n" for _ in range(2000))
    options = ["--learn"] * (seed % 2) + ["--practice"] * (seed // 2 % 2)
    whole = play_through(seed, options, typed)
    short = play_through(seed, options + ["--short"], typed)
    assert "Rounds won: " in whole and "left out" not in whole, (seed, options)
    assert short == re.sub(TRACE, fold_trace, whole, flags=re.M), (seed, options)

require_seen("Returned", "STACK OVERFLOW", "TOO LONG", "9 lines", "10 lines", "11 lines")
