# Notes

## Rules that must always hold
1. Every run ends: it returns, overflows the stack, or reaches the stated step limit.
2. The depth that the computer predicts for a run is the depth that the run's trace shows. So a folded
   trace keeps its first deepest step when neither of its ends shows that depth.
3. An overflow shows the exact chain of calls that caused it.
4. A turn inserts one card and spends one number, both from my own hand. With `--learn`, it may first
   erase one card. A move or an erasure that's refused costs me nothing.
5. Whoever overflows or runs too long loses the round, whatever my stars. Otherwise, more points win
   it, and each star that I have left counts for 2.
6. The computer plays fair: it doesn't look at my hand, and it follows the rules that I do, except
   that it neither guesses nor erases.
7. The computer never topples the stack when it has a safe move.
8. During a round, I'm shown nothing of the computer's hand but the moves that it plays. Its numbers
   are shown afterward only if somebody toppled.
9. Nothing that I type crashes the game.
10. A run's prediction, trace and points aren't shown while I can still take its move back, or before
    I've answered any question about it. Only `depths`, with `--practice`, tells me sooner.
11. My guess is marked right exactly when the run bears it out. My stars are this round's right
    guesses, less 2 for each erasure that I kept, and never fewer than 0.
12. I'm told that I was trapped only if no turn that I could afford was safe.
13. `--short` changes only the lines of traces, and never a deal, a move, a point or a star. In a
    folded trace, each step is either shown, in its order, or counted once among those left out.

## Other rules
- A player may have no safe move, even on the second turn of a round.
- A skipped call takes a step, and so does one that overflows. Returning takes none.
- An overflow's depth is 6, since the seventh frame never gets onto the stack. The right guess for it
  is still `over`, and not 6.
- Commands and guesses ignore capitals, brackets, commas and the word "at", so `B(7)` and `b7` both
  run B. A line has no greatest length.
- `rules` and `quit` work at every prompt, where `help` and `?` also mean `rules`.
- `back` shows the board again. With nothing to undo, it only says `Insert a card first.`
- Between rounds, any command but `rules` and `quit` is told that the round is over. An empty line, or
  any other that isn't a command, starts the next round.
- The end of the input acts as `quit`, which exits with 0. A bad option or unreadable input exits with 2.
- Ctrl-C stops the game at once, without the count of right guesses.

With `--learn`:
- The computer's move is listed before you're asked about its run. At any such question, `board` lists
  the program, and a line that isn't a guess, `pass`, `rules` or `quit` gets `Guess first.`
- A chart from `depths` takes away the question about your own run, even if you then type `back`.
- A duel that you quit also ends with its count of right guesses. Passes aren't counted.
- The board's points leave out your stars. If nobody topples, the result says what they add, even 0.
- `erase B2` is a command only with `--learn`. Any card may go, even a routine's only one.
- An erasure is refused for the first of these that applies: you've inserted, you've already erased
  in this turn, there's no card there, or you have fewer than 2 stars.
- The insertion prompt's example names C3, or C's last place while erasing has left it without a C3.
- A way out that has to erase does so at the first place that helps, going down A, then B, then C.

With `--short`:
- The steps that stay keep their own numbers, and each stretch that's left out gets one line, even a
  single step: `1 step left out`.
