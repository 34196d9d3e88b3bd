# Reviews

## 2027-01-09, at 00035f8
**No bug was found.**

What was tried, all on the built program:
- 8,000 duels, with every mix of `--learn`, `--practice` and `--short`, against a new model of the rules.
  It checked each board, prediction, trace, fold, chain, verdict, way out and result. The duels had runs
  that return on step 30, empty routines, ties, erasures that were taken back, and oddly spelt commands.
  The owner's 15 cases match too.
- Odd input: CR LF, a byte-order mark, NUL, bad UTF-8, other scripts' digits, place 0, huge and negative
  numbers, no last newline, 210,000 commands, and the game's own output.
- Bad and repeated options, the largest seed, unreadable input and a full disk. On a terminal: Ctrl-D,
  Ctrl-C, stopping and resuming. Through a pipe: over six minutes' wait at a prompt.

For the owner to decide:
- **`--short` often keeps a step from the middle,** though the ticket says to leave the middle out. It
  did in 57% of the long traces here, and that can make two "left out" lines. Without that step,
  the trace wouldn't show the predicted depth. This is the open question in NOTES.md, and `--seed 16
  --short` with `call A at C1`, `C 4` shows it.
- **A round can be lost before your first move.** With `--seed 1006`, the computer opens round 2 with
  `call A at C1`, and no move of yours is safe. That happened in 14 of the 8,000 duels. You've already
  accepted that a player may have no safe move, but here the player has had no choice at all.
- Two small differences from NOTES.md look harmless. At a guess, `help` prints the rules, and doesn't
  get `Guess first.` Ctrl-C ends a `--learn` duel without its count of right guesses.

You've also accepted that a line has no greatest length. The worst 20 MB line that was tried took 0.4 s
and 405 MB, which no player would type.
