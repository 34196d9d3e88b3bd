# Notes

## Open questions
- **May `--short` hide how deep a run went?** The ticket says to leave out a long trace's middle, but
  that's often the only part that reaches the predicted depth, and rule 2 says that the trace shows it.
  So rule 2 wins: if none of the first four and last four steps is at the run's depth, the first step
  that is stays too. Such a trace takes 10 or 11 lines, and any other long one takes 9.

## Rules that must always hold
1. Every run ends: it returns, overflows the stack, or reaches the stated step limit.
2. The depth that the computer predicts for a run is the depth that the run's trace shows, even folded.
3. An overflow shows the exact chain of calls that caused it.
4. A turn inserts one card and spends one number, both from my own hand. With `--learn`, it may first
   erase one card. A move or an erasure that's refused costs me nothing.
5. Whoever overflows or runs too long loses the round, whatever my stars. Otherwise, more points win
   it, and each star that I have left counts for 2.
6. The computer plays fair: it doesn't look at my hand, and it follows the rules that I do, except
   that it neither guesses nor erases.
7. The computer never topples the stack when it has a safe move.
8. During a round, I'm shown nothing of the computer's hand but the moves that it plays.
9. Nothing that I type crashes the game.
10. When I'm asked to guess, nothing of the run's prediction, trace or points is shown before I've
    answered. My guess is marked right exactly when the run bears it out.
11. My stars are this round's right guesses, less 2 for each erasure that I kept, and never fewer than 0.
12. I'm told that I was trapped only if no turn that I could afford was safe.
13. In a folded trace, each step is either shown, in its order, or counted once among those left out.
14. `--short` changes only the lines of traces, and never a deal, a move, a point or a star.

## Other rules
- You go first in rounds 1 and 3, and the computer in round 2. A tied round goes to whoever went first.
- Each round has a new deal. No cards are drawn during it, and the computer's hand stays hidden
  unless somebody topples, when its numbers are shown.
- The seed is shown at the start, though the computer's hand can be worked out from it.
- A player may have no safe move, even on the second turn of a round.
- A skipped call takes a step, and so does one that overflows. Returning takes none.
- An overflow's depth is 6, since the seventh frame never gets onto the stack.
- The prediction for your own run is shown only once you can no longer take the move back. With
  `--practice`, `depths` tells you sooner.
- `back` with nothing to undo says `Insert a card first.`, and doesn't show the board.
- Commands and guesses ignore capitals, brackets, commas and the word "at", so `B(7)` and `b7` both
  run B. A line has no greatest length.
- Between rounds, `rules` and `quit` work, and any other command is told that the round is over.
  An empty line, or any other that isn't a command, starts the next round.
- The end of the input acts as `quit`, which exits with 0. A bad option or unreadable input exits with 2.

With `--learn`:
- The deals, and how the computer chooses, are the same as without it.
- You're asked to guess before each run, once its move is fixed. The computer's move is listed first.
  There `rules` and `quit` work, `board` lists the program, and anything else gets `Guess first.`
- A number is right only for a run that returns, so 6 is wrong for an overflow.
- You aren't asked about your own run if `depths` showed you a chart in that turn, even before `back`.
- A finished or abandoned duel ends with how many of its guesses were right. Passes aren't counted.
- The board's points leave out your stars. If nobody topples, the result says what they add, even 0.
- `erase B2` is a command only with `--learn`. Any card may go, even a routine's only one.
- An erasure is refused for the first of these that applies: you've inserted, you've already erased
  in this turn, there's no card there, or you have fewer than 2 stars.
- The insertion prompt's example names C3, or C's last place while erasing has left it without a C3.
- `back` undoes the whole turn so far, returns its stars and shows the board.
- A way out is judged from the program and the stars that your turn began with. It erases only if no
  other move was safe, and then at the first place that helps, going down A, then B, then C.

With `--short`:
- A trace of more than 12 steps is folded to at most 12 lines, whoever's run it is and however it ends.
  Its first four steps and its last four always stay, with their own numbers.
- Each stretch that's left out gets one line, even a single step: `1 step left out`.
