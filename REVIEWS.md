# Reviews

## 2027-01-09, at 00035f8
**No bug was found.**

What was tried, all on the built program:
- 8,000 duels, with every mix of `--learn`, `--practice` and `--short`, against a new model of the rules.
  It checked each board, prediction, trace, fold, chain, verdict, way out and result. The duels had runs
  that return on step 30, empty routines, ties, erasures that were taken back, and oddly spelt commands.
  The owner's 15 cases match too.
- Odd input: CR LF, a byte-order mark, NUL, bad UTF-8, other scripts' digits, place 0, huge and negative
  numbers, no last newline, 210,000 commands, and the game's own output.
- Bad and repeated options, the largest seed, unreadable input and a full disk. On a terminal: Ctrl-D,
  Ctrl-C, stopping and resuming. Through a pipe: over six minutes' wait at a prompt.

For the owner to decide:
- **`--short` often keeps a step from the middle,** though the ticket says to leave the middle out. It
  did in 57% of the long traces here, and that can make two "left out" lines. Without that step,
  the trace wouldn't show the predicted depth. This is the open question in NOTES.md, and `--seed 16
  --short` with `call A at C1`, `C 4` shows it.
- **A round can be lost before your first move.** With `--seed 1006`, the computer opens round 2 with
  `call A at C1`, and no move of yours is safe. That happened in 14 of the 8,000 duels. You've already
  accepted that a player may have no safe move, but here the player has had no choice at all.
- Two small differences from NOTES.md look harmless. At a guess, `help` prints the rules, and doesn't
  get `Guess first.` Ctrl-C ends a `--learn` duel without its count of right guesses.

You've also accepted that a line has no greatest length. The worst 20 MB line that was tried took 0.4 s
and 405 MB, which no player would type.

## 2027-01-09, at 9a7a31d
**No bug was found.** This review looked where the one above didn't, and left README.md alone.

What was tried, all on the built program:
- The shuffle, which no test covers. Over 20,000 seeds, your first cards and numbers are as even as
  chance allows. 500 games without `--seed` each replayed exactly from the seed that they printed.
- The game's own advice, typed back in, over 4,000 duels played a prompt at a time. The prompts' examples
  were accepted, and always named the right place in C. All 4,475 ways out led to a run that returned,
  including 1,195 that erase. A seed's deals didn't depend on the moves, or on `--learn`.
- The same duels on the builds from before each ticket. The 2,000 plain ones print just what they did
  before `--learn`. All 4,000 print what they did before `--short`, but for the example's place.
- The computer's play, in 2,000 duels against a player who always takes the most points. Its traps do
  favor it: after its move, 39% of the player's numbers had no safe routine, and 22% of its own.
- Input a byte at a time through a pipe, a non-blocking pipe and a socket, a slow reader of the output,
  closed input, and an empty environment.

For the owner to decide:
- **The computer sometimes springs its own trap.** In 9 of those 4,921 rounds, its card left no safe
  routine for the numbers that it kept, spared all of the player's, and it toppled on its next turn.
  With `--seed 70821`, type `call C at C2`, `C 5`, `shrink 1 at B3`, `B 9`, `shrink 1 at C3`, `C 4`,
  `call A at C1`, `C 1`. SPEC.md says that its traps suit only its own numbers, but it has to play a
  card and can't see your hand, so I don't count this as a bug.
- **Even with `--short`, your own result can scroll away.** From your run to your next prompt, a plain
  duel typically printed 42 lines, and at most 49. The traces are folded as the ticket asks, but that's
  still more than a 24-line terminal holds.
- Harmless: a way out such as `call C at C2, then C(6)` has to be typed as two lines, without `then`.
