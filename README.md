# Who Topples the Stack
A card duel against the computer, for people who are learning about recursion. You both add cards to
one tiny program, and then have to run it. Deep runs score well, but a run that overflows the stack
or goes on too long forfeits the round.

    stet build
    tmp/main               # a new duel
    tmp/main --seed 1      # the same deals every time
    tmp/main --practice    # lets you type `depths` to see what each run would do

## Rules
The program has three routines, each with its own counter `n`. Every round starts from this:

    A(n):             B(n):             C(n):
    A1  shrink 1      B1  shrink 1      C1  shrink 1
    A2  call B        B2  call C        C2  score
    A3  .             B3  .             C3  .

You're dealt five cards and four numbers. On your turn, insert a card anywhere, and then spend a
number to run any routine with it.

| Card | In the deck | What it does |
|-|-|-|
| `score` | 4 | Scores a point. |
| `shrink 1`, `shrink 2` | 4 and 3 | Takes that much from this routine's `n`, and not from its caller's. |
| `call A`, `call B`, `call C` | 3 each | Runs that routine with a copy of `n`, unless `n` is exactly 0. |

- A run earns what it scores plus its depth, which is the most frames on the stack at once.
- The stack holds **6 frames**, and a run may take **30 steps**, one for each card that it reaches.
  Go over either limit and you lose the round.
- If nobody has after four turns each, more points win the round. Two rounds win the duel.

There's one of each number from 1 to 9, so you can nearly tell what the computer holds, and it can do
the same for you. It works out the depth of every routine on every number, and looks for a card that
suits its numbers and topples yours. A counter that shrinks past 0 never stops a call, so a small
number can be as deadly as a large one.

## Playing
Type `score at A1` to insert a card, and `A 9` to run a routine. You can also type `back`, `board`,
`rules` and `quit`. Here's a quick way to lose:

    printf 'call A at A2\nA 9\n' | tmp/main --seed 1

The game shows the computer's prediction, each step of the run, and then:

    STACK OVERFLOW! This is the chain of calls:
      frame 1: A(9) calls A(8) at A2
      frame 2: A(8) calls A(7) at A2
      frame 3: A(7) calls A(6) at A2
      frame 4: A(6) calls A(5) at A2
      frame 5: A(5) calls A(4) at A2
      frame 6: A(4) calls A(3) at A2
      frame 7: A(3) doesn't fit

After you topple, the computer shows a safe move if you had one, and reveals its depths and numbers.

## What's proved
These hold for every program, and not just those that the deck can build.
- Every run ends, without a crash: it returns, overflows with six frames on the stack, or stops after
  exactly 30 steps (src/machine.stet).
- The computer's predicted depth is the greatest depth in the run's trace. It predicts the ending,
  the steps and the score rightly too, though it never runs the machine (src/chart.stet).
- After an overflow, the stack is a real chain of calls. It starts with the run's own call, each
  frame was called by the one before with the right counter, and the last is at a call that has no
  room (src/machine.stet).
- Until a round is over, a move is accepted exactly when you hold its card and its number and its
  place exists. It costs just those two, and a refused move changes nothing (src/round.stet).
- A topple ends the round, and the other player wins. Otherwise it lasts eight turns, and the winner
  has at least as many points as the loser (src/round.stet).
- The view that the computer chooses from doesn't depend on your hand (src/round.stet). Its choice
  is legal, and it's safe if any move is (src/computer.stet).

## What's only tested
- That an overflow's chain is the first one that the run meets, which is compared with a plain
  recursion.
- The deal, the order of turns, adding up points, ties, winning the duel, and how good the traps are.
- Reading commands, giving the computer its own view, and all that's printed. test/duels.py plays 60
  duels against the built program, and checks each printed prediction, stack gauge, chain and round
  winner against its own model.

That the computer has a move to choose, and that its chart has every routine and number, are checked
at run time.
