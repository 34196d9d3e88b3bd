# Who Topples the Stack
This is a card duel against the computer, for people who are learning about recursion. You both add
cards to one tiny program, and then have to run it. Deep runs score well, but a run that overflows the
stack or goes on too long forfeits the round. So to win, you have to work out what the calls will do.

Build the game, and start a duel:

    stet build
    tmp/main

You can add any of these options, alone or together.

| Option | What it does |
|-|-|
| `--seed 1` | It deals the same hands every time. Each game prints its seed at the start. |
| `--practice` | It lets you type `depths` to see what each run would do. |
| `--learn` | It asks how deep each run will go, and rewards you for being right. |
| `--short` | It folds long traces. |

## Rules
The program has three routines, each with its own counter `n`. Every round starts from this program,
in which a dot marks the place at the end of each routine:

    A(n):             B(n):             C(n):
    A1  shrink 1      B1  shrink 1      C1  shrink 1
    A2  call B        B2  call C        C2  score
    A3  .             B3  .             C3  .

You're dealt five cards and four numbers for each round, and you draw no more. On your turn, you insert
a card anywhere, and then spend a number to run any routine with that number as its `n`.

| Card | In the deck | What it does |
|-|-|-|
| `score` | 4 | It scores a point. |
| `shrink 1`, `shrink 2` | 4 and 3 | It takes that much from this routine's `n`, and not from its caller's. |
| `call A`, `call B`, `call C` | 3 each | It runs that routine with a copy of `n`, unless `n` is exactly 0. |

- Each call that hasn't returned takes one frame of the stack. A run's depth is the most frames that
  it uses at once, and a run earns its depth plus what it scores.
- The stack holds **6 frames**, and a run may take **30 steps**, one for each card that it reaches.
  If you go over either limit, you *topple* and lose the round.
- If nobody has toppled after four turns each, more points win the round. A tie goes to whoever went first.
- You go first in rounds 1 and 3, and the computer does in round 2. The first to win two rounds wins the duel.

There's one of each number from 1 to 9, so you can nearly tell what the computer holds, and it can do
the same for you. It works out the depth of every routine on every number, and looks for a card that
suits its numbers and topples yours. A counter that shrinks past 0 never stops a call, so a small
number can be as deadly as a large one.

## Playing
A turn takes two lines. Type `score at A1` to insert that card above the one that's at A1, and then
`A 9` to run A with the number 9. Until you've run, `back` takes your card back. You can also type
`board` to see the program again, `rules` to read the rules, or `quit` to leave.

This command plays that turn for you:

    printf 'score at A1\nA 9\n' | tmp/main --seed 1

After the rules and the board, the game shows the computer's prediction and a *trace* of the run. Each
line of the trace is a step, with a `#` for each frame that's on the stack:

    The computer predicts that A(9) will reach depth 3 and return.
      step  stack
         1  #.....  A1 score: +1
         2  #.....  A2 shrink 1: n = 8
         3  ##....  A3 call B: enters B(8)
         4  ##....  | B1 shrink 1: n = 7
         5  ###...  | B2 call C: enters C(7)
         6  ###...  | | C1 shrink 1: n = 6
         7  ###...  | | C2 score: +1
    Returned: depth 3 + 2 scored = 5 points.

The computer then takes its turn in the same way. And here's a quick way to lose:

    printf 'call A at A2\nA 9\n' | tmp/main --seed 1

This time, the trace is followed by the calls that filled the stack:

    STACK OVERFLOW! This is the chain of calls:
      frame 1: A(9) calls A(8) at A2
      frame 2: A(8) calls A(7) at A2
      frame 3: A(7) calls A(6) at A2
      frame 4: A(6) calls A(5) at A2
      frame 5: A(5) calls A(4) at A2
      frame 6: A(4) calls A(3) at A2
      frame 7: A(3) doesn't fit

When you topple, the game shows you a *way out*, which is a safe move that you could have made, or
else it says that you were trapped. After anyone topples, the computer reveals its depths and numbers.

## Short traces
With `--short`, a trace of more than 12 steps is folded to at most 12 lines. Its first four steps and
its last four stay, and the middle is left out. If none of those eight shows how deep the run went,
the first step that does stays too, so that you can still check the prediction. For example, run this:

    printf 'call A at C1\nC 4\n' | tmp/main --seed 16 --short

Your run has 14 steps, and step 8 stays because it shows the depth:

    The computer predicts that C(4) will reach depth 6 and return.
      step  stack
         1  ##....  C1 call A: enters A(4)
         2  ##....  | A1 shrink 1: n = 3
         3  ###...  | A2 call B: enters B(3)
         4  ###...  | | B1 shrink 1: n = 2
       ...  3 steps left out
         8  ######  | | | | A2 call B: enters B(1)
       ...  2 steps left out
        11  ####..  | | | C2 shrink 1: n = 1
        12  ####..  | | | C3 score: +1
        13  #.....  C2 shrink 1: n = 3
        14  #.....  C3 score: +1
    Returned: depth 6 + 2 scored = 8 points.

An overflow's chain of calls is never folded.

## Learning
With `--learn`, tracing a run correctly is what wins. A seed deals the same hands as without it, but
before every run, yours or the computer's, you're asked:

    How deep will B(7) go? Type 1 to 6, over, long or pass.

A number says that the run returns, having reached that depth. `over` says that it overflows, and
`long` that it runs too long. If `depths` showed you a chart in your turn, you aren't asked about that
turn's run.

- Each right guess earns a star, and each round starts with none.
- Once a turn, before you insert, `erase B2` spends 2 stars to take that card out. `back` undoes your
  whole turn so far, and returns the stars.
- If nobody topples, each star that you have left adds 2 points. Stars never excuse a topple.
- The computer neither guesses nor erases.

A way out goes by the program and the stars that your turn began with, and it only erases a card if no
other move was safe. The duel ends by saying how many of your guesses were right.

## What's proved
Stet's prover checks these for every possible game. They're about what the game works out and when it
prints it, and not about the wording.

- **Runs are traced truly.** Every run returns, overflows or stops at the step limit. Its trace, before
  any folding, has each true step in order, and an overflow's chain is the one that the run was in.
- **Predictions come true.** The predicted depth and ending are those of the run that's then shown.
- **Folding never hides the depth.** Only `--short` folds, and only a trace of more than 12 steps.
  That takes at most 12 lines, keeps both ends and a deepest step, and counts each step that's left
  out. The code that deals, moves and scores can't tell whether `--short` was given.
- **The rules are kept.** No number is dealt twice, and the players take turns. The first legal move
  that you don't take back is the one that's played, and a refused move costs nothing. Points, stars,
  rounds and the duel are won as this page says.
- **Guesses are judged fairly.** When you're due a question, the run isn't shown until you've answered
  it. You're told `Right!` exactly when the run bears your guess out.
- **The advice is sound.** A way out is safe, you could afford it, and it only erases if it has to.
  You're only told that you were trapped if there was no way out.
- **The computer plays fair.** Its move doesn't depend on your hand, is legal, and is safe if any is.
  Until somebody topples, you see nothing of its hand but its moves. `depths` needs `--practice`.
- **No input crashes the game.**

The proofs have these limits:
- They take some things from the code as given. These are the definition of a run in src/meaning.stet,
  the game's numbers (6 frames, 30 steps, five cards, four turns each and two rounds to win), the deck,
  the starting program, that a routine's name leads to its own cards and places, and that a move's
  erasure comes before its insertion.
- Many assume that making a move's erasure and insertion (`Move.applied_to`) finishes normally.
- The deals can be worked out from the printed seed, or from the state of the shuffler. The proofs
  that hands are hidden leave both out.
- The game could still run out of memory, or out of the real machine's stack.

`stet prove` checks the proofs, and `stet prove --list-claims` lists each claim exactly.

## What's only tested
The game's numbers, the deck and the other things that the proofs take as given are tested. So are these:
- All that's printed has the right wording and layout, with the right name or number in each line.
  That includes the points on the board, what a topple reveals, and the count of right guesses.
- Each line that you type is read as the right command or guess, and gets an answer. If it's wrong in
  several ways, the right refusal comes first.
- Whenever you topple, you're either shown a way out or told that you were trapped. Which way out is
  named, when there are several, is only tested too.
- `--short` leaves the seed, the printed rules and the rest of a report as they were. Each stretch
  that's left out gets just one line, and the right one of the deepest steps stays.
- A duel reaches its end, the exit codes are right, and the computer's traps are good.

That the shuffle is even is left to Stet's library, and isn't tested here.

`stet test --scripts` runs the tests. They replay the example games in test/transcripts/, check 210
whole duels line by line against a separate model of the rules, and play 200 more with and without
`--short` to compare all that they print.
