$ tmp/main --seed 1 --learn
To get these deals again, use --seed 1.

===== Round 1 (rounds won: you 0, computer 0) =====

--- Your turn ---
  A(n):             B(n):             C(n):
  A1  shrink 1      B1  shrink 1      C1  shrink 1
  A2  call B        B2  call C        C2  score
  A3  .             B3  .             C3  .

Points: you 0, computer 0
Your cards:   call A, call B, call C, score, shrink 1
Your numbers: 3 5 6 9   (the computer holds all but one of 1 2 4 7 8)
Your stars:   0
Insert which card, and where? For example: call A at C3
> call A at A1
  A(n):             B(n):             C(n):
  A1  call A        B1  shrink 1      C1  shrink 1
  A2  shrink 1      B2  call C        C2  score
  A3  call B        B3  .             C3  .
  A4  .
Run which routine, with which number? For example: A 3 (or back)
> A 3
How deep will A(3) go? Type 1 to 6, over, long or pass.
> help
WHO TOPPLES THE STACK
You and the computer build one program. On your turn, insert a card anywhere
in it. Then spend one of your numbers to run any routine, with that as its n.

  score      scores a point.
  shrink 2   takes 2 from this routine's n. Its caller's n stays as it was.
  call B     runs B with a copy of n, then carries on. It's skipped if n is
             exactly 0, so beware of shrinking past 0!

A run earns what it scores plus its depth, the most calls it has open at once.
The stack has 6 frames, one for each open call, including the one you start.
A run may take 30 steps, one for each card that it reaches.
Go over either limit and you forfeit the round. If nobody does in 4 turns
each, more points win it, and a tie goes to whoever went first.
The first to win 2 rounds wins the duel.
There's one of each number from 1 to 9, and the computer can't see yours.

  call B at A2   inserts that card at A2, and moves the cards from there down
  A 5            runs A with n = 5
  back           takes your card back, until you've run
  depths         shows what each run would do (only with --practice)
  board, rules, quit

Before each run, yours or the computer's, guess its depth if it returns, or
else say over (it overflows) or long (it runs too long). A right guess earns
you a star. If nobody topples, each star that you have left adds 2 points.

  erase B2       spends 2 stars to take that card out, before you insert one
How deep will A(3) go? Type 1 to 6, over, long or pass.
> 6
The computer predicts that A(3) will reach depth 6 and overflow.
  step  stack
     1  ##....  A1 call A: enters A(3)
     2  ###...  | A1 call A: enters A(3)
     3  ####..  | | A1 call A: enters A(3)
     4  #####.  | | | A1 call A: enters A(3)
     5  ######  | | | | A1 call A: enters A(3)
     6  ######  | | | | | A1 call A: no room for A(3)
STACK OVERFLOW! This is the chain of calls:
  frame 1: A(3) calls A(3) at A1
  frame 2: A(3) calls A(3) at A1
  frame 3: A(3) calls A(3) at A1
  frame 4: A(3) calls A(3) at A1
  frame 5: A(3) calls A(3) at A1
  frame 6: A(3) calls A(3) at A1
  frame 7: A(3) doesn't fit
You guessed 6, but the answer was over.
You had a way out: call C at C2, then C(6).

Depths for this program:
  n     1     2     3     4     5     6     7     8     9
  A  over  over  over  over  over  over  over  over  over
  B     1     2     2     2     2     2     2     2     2
  C     1     1     1     1     1     1     1     1     1
The computer still held 2 4 7 8.

You forfeit, so the computer wins the round.

Press Enter for the next round.
> board
The round is over.

Press Enter for the next round.
> rules
WHO TOPPLES THE STACK
You and the computer build one program. On your turn, insert a card anywhere
in it. Then spend one of your numbers to run any routine, with that as its n.

  score      scores a point.
  shrink 2   takes 2 from this routine's n. Its caller's n stays as it was.
  call B     runs B with a copy of n, then carries on. It's skipped if n is
             exactly 0, so beware of shrinking past 0!

A run earns what it scores plus its depth, the most calls it has open at once.
The stack has 6 frames, one for each open call, including the one you start.
A run may take 30 steps, one for each card that it reaches.
Go over either limit and you forfeit the round. If nobody does in 4 turns
each, more points win it, and a tie goes to whoever went first.
The first to win 2 rounds wins the duel.
There's one of each number from 1 to 9, and the computer can't see yours.

  call B at A2   inserts that card at A2, and moves the cards from there down
  A 5            runs A with n = 5
  back           takes your card back, until you've run
  depths         shows what each run would do (only with --practice)
  board, rules, quit

Before each run, yours or the computer's, guess its depth if it returns, or
else say over (it overflows) or long (it runs too long). A right guess earns
you a star. If nobody topples, each star that you have left adds 2 points.

  erase B2       spends 2 stars to take that card out, before you insert one

Press Enter for the next round.
> go on

===== Round 2 (rounds won: you 0, computer 1) =====

--- The computer plays call B at C1, then C(3) ---
  A(n):             B(n):             C(n):
  A1  shrink 1      B1  shrink 1      C1  call B
  A2  call B        B2  call C        C2  shrink 1
  A3  .             B3  .             C3  score
                                      C4  .
How deep will C(3) go? Type 1 to 6, over, long or pass.
> pass
The computer predicts that C(3) will reach depth 6 and return.
  step  stack
     1  ##....  C1 call B: enters B(3)
     2  ##....  | B1 shrink 1: n = 2
     3  ###...  | B2 call C: enters C(2)
     4  ####..  | | C1 call B: enters B(2)
     5  ####..  | | | B1 shrink 1: n = 1
     6  #####.  | | | B2 call C: enters C(1)
     7  ######  | | | | C1 call B: enters B(1)
     8  ######  | | | | | B1 shrink 1: n = 0
     9  ######  | | | | | B2 call C: skipped, as n = 0
    10  #####.  | | | | C2 shrink 1: n = 0
    11  #####.  | | | | C3 score: +1
    12  ###...  | | C2 shrink 1: n = 1
    13  ###...  | | C3 score: +1
    14  #.....  C2 shrink 1: n = 2
    15  #.....  C3 score: +1
Returned: depth 6 + 3 scored = 9 points.

--- Your turn ---
  A(n):             B(n):             C(n):
  A1  shrink 1      B1  shrink 1      C1  call B
  A2  call B        B2  call C        C2  shrink 1
  A3  .             B3  .             C3  score
                                      C4  .

Points: you 0, computer 9
Your cards:   call A, score, shrink 1, shrink 1, shrink 2
Your numbers: 1 4 6 8   (the computer holds all but one of 2 5 7 9)
Your stars:   0
Insert which card, and where? For example: call A at C3
You leave the duel unfinished.
Right guesses: 0 of 1.
