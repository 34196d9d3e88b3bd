# Notes

## Open questions
SPEC.md is a short brief, so these were decided here. The owner may want them otherwise.
- **What stops a recursion?** A call is skipped when the counter is exactly 0. A counter can shrink
  past 0 and miss that base case, so a trap can catch 3 and spare 4, and not just catch big numbers.
- **Which routine may a player run?** Any of them, and not only the one that got the card.
- **What does forfeiting cost?** The other player wins the round at once, whatever the points.
- **Does the computer see your hand?** No. It knows only which numbers it hasn't seen yet.
- **Should the seed be shown at the start?** It is, so that any game can be repeated. A player could
  use it to play the same deal in another window, and so learn the computer's hand. Hiding it would
  also call for more than the million seeds that are drawn from, which are few enough to search.
- **Should a player always have a safe move?** There may be none, even on the second turn of a round.
  When the computer plays itself, about three rounds in four end that way.
- **Should a line have a greatest length?** It has none, so a huge line that's piped in can use up the
  memory. A limit would turn that into an error.

## Rules that must always hold
1. Every run ends: it returns, overflows the stack, or reaches the stated step limit.
2. The depth that the computer predicts for a run is the depth that the run's trace shows.
3. An overflow shows the exact chain of calls that caused it.
4. A turn inserts one card and spends one number, both from my own hand. A move that's refused
   costs me nothing.
5. Whoever overflows or runs too long loses the round. Otherwise, more points win it.
6. The computer plays fair: it doesn't look at my hand, and it follows the rules that I do.
7. The computer never topples the stack when it has a safe move.
8. During a round, I'm shown nothing of the computer's hand but the moves that it plays.
9. Nothing that I type crashes the game.

## Other rules
- You go first in rounds 1 and 3, and the computer in round 2. A tied round goes to whoever went first.
- Each round has a new deal. No cards are drawn during it, and the computer's hand stays hidden
  unless somebody topples, when its numbers are shown.
- A skipped call takes a step, and so does one that overflows. Returning takes none.
- An overflow's depth is 6, since the seventh frame never gets onto the stack.
- The prediction for your own run is shown only once you can no longer take the move back. With
  `--practice`, `depths` tells you sooner.
- Commands ignore capitals, brackets, commas and the word "at", so `B(7)` and `b7` both run B.
- Between rounds, `rules` and `quit` work, and any other command is told that the round is over.
  An empty line, or any other that isn't a command, starts the next round.
- The end of the input acts as `quit`, which exits with 0. A bad option or unreadable input exits with 2.
