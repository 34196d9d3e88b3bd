$ tmp/main --seed 4 --practice --short
To get these deals again, use --seed 4.

===== Round 1 (rounds won: you 0, computer 0) =====

--- Your turn ---
  A(n):             B(n):             C(n):
  A1  shrink 1      B1  shrink 1      C1  shrink 1
  A2  call B        B2  call C        C2  score
  A3  .             B3  .             C3  .

Points: you 0, computer 0
Your cards:   call A, call C, call C, score, score
Your numbers: 2 6 7 9   (the computer holds all but one of 1 3 4 5 8)
Insert which card, and where? For example: call A at C3
> depths
Depths for this program:
  n     1     2     3     4     5     6     7     8     9
  A     1     2     3     3     3     3     3     3     3
  B     1     2     2     2     2     2     2     2     2
  C     1     1     1     1     1     1     1     1     1
Insert which card, and where? For example: call A at C3
> call A at A3
  A(n):             B(n):             C(n):
  A1  shrink 1      B1  shrink 1      C1  shrink 1
  A2  call B        B2  call C        C2  score
  A3  call A        B3  .             C3  .
  A4  .
Run which routine, with which number? For example: A 2 (or back)
> A 6
The computer predicts that A(6) will reach depth 6 and run too long.
  step  stack
     1  #.....  A1 shrink 1: n = 5
     2  ##....  A2 call B: enters B(5)
     3  ##....  | B1 shrink 1: n = 4
     4  ###...  | B2 call C: enters C(4)
   ...  22 steps left out
    27  ######  | | | | | C2 score: +1
    28  #####.  | | | A3 call A: enters A(2)
    29  #####.  | | | | A1 shrink 1: n = 1
    30  ######  | | | | A2 call B: enters B(1)
TOO LONG! The run reached depth 6, and isn't done after 30 steps.
You had a way out: call A at B2, then B(6).

Depths for this program:
  n     1     2     3     4     5     6     7     8     9
  A     1     2     3     4     5  long  long  long  long
  B     1     2     2     2     2     2     2     2     2
  C     1     1     1     1     1     1     1     1     1
The computer still held 1 3 4 8.

You forfeit, so the computer wins the round.

Press Enter for the next round.
> rules
WHO TOPPLES THE STACK
You and the computer build one program. On your turn, insert a card anywhere
in it. Then spend one of your numbers to run any routine, with that as its n.

  score      scores a point.
  shrink 2   takes 2 from this routine's n. Its caller's n stays as it was.
  call B     runs B with a copy of n, then carries on. It's skipped if n is
             exactly 0, so beware of shrinking past 0!

A run earns what it scores plus its depth, the most calls it has open at once.
The stack has 6 frames, one for each open call, including the one you start.
A run may take 30 steps, one for each card that it reaches.
Go over either limit and you forfeit the round. If nobody does in 4 turns
each, more points win it, and a tie goes to whoever went first.
The first to win 2 rounds wins the duel.
There's one of each number from 1 to 9, and the computer can't see yours.

  call B at A2   inserts that card at A2, and moves the cards from there down
  A 5            runs A with n = 5
  back           takes your card back, until you've run
  depths         shows what each run would do (only with --practice)
  board, rules, quit

Press Enter for the next round.
You leave the duel unfinished.
