# Who Topples the Stack
A card duel against the computer, for people who are learning about recursion. You both add cards to
one tiny program, and then have to run it. Deep runs score well, but a run that overflows the stack
or goes on too long forfeits the round.

    stet build
    tmp/main               # a new duel
    tmp/main --seed 1      # the same deals every time
    tmp/main --practice    # lets you type `depths` to see what each run would do
    tmp/main --learn       # asks how deep each run will go, and rewards you for being right
    tmp/main --short       # folds long traces, and can be given with any of the others

## Rules
The program has three routines, each with its own counter `n`. Every round starts from this:

    A(n):             B(n):             C(n):
    A1  shrink 1      B1  shrink 1      C1  shrink 1
    A2  call B        B2  call C        C2  score
    A3  .             B3  .             C3  .

You're dealt five cards and four numbers. On your turn, insert a card anywhere, and then spend a
number to run any routine with it.

| Card | In the deck | What it does |
|-|-|-|
| `score` | 4 | Scores a point. |
| `shrink 1`, `shrink 2` | 4 and 3 | Takes that much from this routine's `n`, and not from its caller's. |
| `call A`, `call B`, `call C` | 3 each | Runs that routine with a copy of `n`, unless `n` is exactly 0. |

- A run earns what it scores plus its depth, which is the most frames on the stack at once.
- The stack holds **6 frames**, and a run may take **30 steps**, one for each card that it reaches.
  Go over either limit and you lose the round.
- If nobody has after four turns each, more points win the round. Two rounds win the duel.

There's one of each number from 1 to 9, so you can nearly tell what the computer holds, and it can do
the same for you. It works out the depth of every routine on every number, and looks for a card that
suits its numbers and topples yours. A counter that shrinks past 0 never stops a call, so a small
number can be as deadly as a large one.

## Playing
Type `score at A1` to insert a card, and `A 9` to run a routine. You can also type `back`, `board`,
`rules` and `quit`. Here's a quick way to lose:

    printf 'call A at A2\nA 9\n' | tmp/main --seed 1

The game shows the computer's prediction, each step of the run, and then:

    STACK OVERFLOW! This is the chain of calls:
      frame 1: A(9) calls A(8) at A2
      frame 2: A(8) calls A(7) at A2
      frame 3: A(7) calls A(6) at A2
      frame 4: A(6) calls A(5) at A2
      frame 5: A(5) calls A(4) at A2
      frame 6: A(4) calls A(3) at A2
      frame 7: A(3) doesn't fit

After you topple, the computer shows a safe move if you had one, and reveals its depths and numbers.

## Short traces
With `--short`, a trace of more than 12 steps is folded to at most 12 lines. Its first four steps and
its last four stay, and the middle is left out. If none of those eight shows how deep the run went,
the first step that does stays too, so that you can still check the prediction:

    The computer predicts that C(4) will reach depth 6 and return.
      step  stack
         1  ##....  C1 call A: enters A(4)
         2  ##....  | A1 shrink 1: n = 3
         3  ###...  | A2 call B: enters B(3)
         4  ###...  | | B1 shrink 1: n = 2
       ...  3 steps left out
         8  ######  | | | | A2 call B: enters B(1)
       ...  2 steps left out
        11  ####..  | | | C2 shrink 1: n = 1
        12  ####..  | | | C3 score: +1
        13  #.....  C2 shrink 1: n = 3
        14  #.....  C3 score: +1
    Returned: depth 6 + 2 scored = 8 points.

An overflow's chain of calls is never folded.

## Learning
With `--learn`, tracing a run correctly is what wins. Before every run, yours or the computer's,
you're asked:

    How deep will B(7) go? Type 1 to 6, over, long or pass.

A number says that the run returns, having reached that depth. `over` says that it overflows, and
`long` that it runs too long. If `depths` showed you a chart in your turn, you aren't asked about that
turn's run.

- Each right guess earns a star, and each round starts with none.
- Once a turn, before you insert, `erase B2` spends 2 stars to take that card out. `back` undoes your
  whole turn so far, and returns the stars.
- If nobody topples, each star that you have left adds 2 points. Stars never excuse a topple.
- The computer neither guesses nor erases.

If only an erasure could have saved you from a topple, and you could afford it, the way out names it.
The duel ends by saying how many of your guesses were right.

## What's proved
The proofs are about what the game works out, and when it prints it. Turning that into text is only
tested, and that includes putting the right name or number in each line.

**Runs.** These hold for every program, and not just those that the deck can build. They rest on
src/meaning.stet, which defines a run by plain recursion.
- Every run ends: it returns, overflows with six frames on the stack, or stops after exactly 30 steps
  (src/machine.stet).
- Before any folding, the trace has every step in order, each with its true place, card, effect,
  counter and depth (src/machine.stet).
- After an overflow, the stack is the very chain of calls that the run was in, from its own call to
  the one that had no room (src/machine.stet).
- The computer's predicted depth is the greatest depth in the run's trace. It predicts the ending,
  the steps and the score rightly too, for your runs and for its own (src/chart.stet,
  src/computer.stet).
- After each move of either player, the prediction and the report that are printed are made from that
  very run (src/session.stet).

**Folding** (src/fold.stet, src/session.stet and src/main.stet).
- Each step is either shown, in its order, or counted once among those left out.
- Steps are only left out with `--short`, and only from a trace of more than 12 steps. Such a trace
  takes at most 12 lines, which include its first four steps, its last four, and one of its deepest.
- A step from the middle only stays if it's deeper than all the others that are shown.
- While the duel is played, only the code that writes a run's report can tell whether `--short` was
  given. So the code that deals, moves and counts points and stars can't.

**Rounds and duels** (src/round.stet, src/outcome.stet and src/session.stet).
- Each player is dealt five cards from the deck and four numbers, and no number is dealt twice.
- The players take turns. Until a round is over, a move is accepted exactly when you hold its card
  and its number, its place exists, and any erasure is of a card that's there and is one that you can
  afford. It takes just that card and number from your hand, and a refused move changes nothing.
- The first legal move that's read from your commands, and isn't taken back, is the one that's played.
- A run that returns earns its depth plus what it scored, and any other earns nothing. These are the
  points that decide the round. That the board shows the same points is only tested.
- A topple ends the round, and the other player wins. Otherwise it lasts eight turns, more points win
  it, counting 2 for each star that you have left, and a tie goes to whoever went first.
- The players take turns to go first, starting with you. The duel's winner has won two rounds, and the
  other player hasn't.

**Guesses, stars and erasures** (src/session.stet, src/round.stet and src/screen.stet).
- With `--learn`, a run's prediction and report aren't printed until you've guessed or passed on that
  very run. The code that asks you neither runs the program nor charts it.
- The one exception is your own run, if `depths` showed a chart in that turn: you aren't asked about
  it. Without `--learn`, you're never asked.
- Once your reply has been read, it's the one that's judged. You're told `Right!` exactly when the run
  bears it out, and a pass gets no verdict.
- Your stars are this round's right guesses, less 2 for each erasure that was played, and never fewer
  than 0. The computer never erases.
- A move has at most one erasure, which is the one that you typed and didn't take back. While it
  stands, the board is drawn without that card and those 2 stars.
- The place in the prompt's example is C3, or C's last place if there's no C3.
- A way out is a safe turn that you could afford when your turn began, and it only erases if no other
  was safe. You're only told that you were trapped if there was no way out (src/computer.stet). That
  you're told one or the other whenever you topple is only tested.

**Fair play.**
- The computer plays the move that it chose from its own view, which doesn't depend on your hand
  (src/session.stet, src/round.stet). That move is legal, and it's safe if any is (src/computer.stet).
- During a round, all that you're shown of the computer's hand is the moves that it plays. The board
  doesn't depend on that hand, and the code that asks for your move isn't given it. If nobody
  topples, the round's ending doesn't show it either (src/session.stet, src/screen.stet). This leaves
  out the seed, which is printed at the start, and the state of the shuffler: the deals can be worked
  out from either.
- The computer does hold all but one of the numbers that you haven't seen (src/round.stet).
- While you choose a move, `depths` shows a chart only with `--practice`, and it's the chart of the
  program as it then stands (src/main.stet, src/session.stet).

**No input crashes the game** (src/main.stet). So the computer always has a move, and its chart has
every routine and number. This leaves out running out of memory, or out of the real machine's stack.

Many of these proofs assume that making a move's erasure and insertion (`Move.applied_to`) finishes
normally.

## What's only tested
- The wording and layout of all that's printed, including the lines of a trace, a chain and the chart
  of depths. test/duels.py plays 60 duels against the built program, and checks each prediction, run
  report, listing, score and result against its own model. test/learning.py does the like for 150
  duels with `--learn`, and test/transcripts/ has the owner's example games.
- That `--short` leaves the seed, the printed rules and the rest of a report as they were, that each
  stretch that's left out gets just one line, and which of the deepest steps stays. test/folding.py
  plays 200 duels with and without it, and compares all that they print.
- Reading a line as a command or a guess, that each gets an answer, and which refusal comes first.
- That a move's erasure is made before its insertion, which the proofs take from the code.
- Which way out is named, when there are several, and the count of right guesses at a duel's end.
- The game's numbers: 6 frames, 30 steps, five cards, four turns each and two rounds to win. The
  proofs take these from the code, as they do the deck, the starting program, and that a routine's
  name leads to its own cards and places.
- That a duel reaches its end, what a topple reveals, the exit codes, and how good the traps are.

That the shuffle is even is left to Stet's library, and isn't tested here.
