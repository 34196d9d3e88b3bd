$ tmp/main --seed 1
To get these deals again, use --seed 1.

===== Round 1 (rounds won: you 0, computer 0) =====

--- Your turn ---
  A(n):             B(n):             C(n):
  A1  shrink 1      B1  shrink 1      C1  shrink 1
  A2  call B        B2  call C        C2  score
  A3  .             B3  .             C3  .

Points: you 0, computer 0
Your cards:   call A, call B, call C, score, shrink 1
Your numbers: 3 5 6 9   (the computer holds all but one of 1 2 4 7 8)
Insert which card, and where? For example: call A at C3
> shrink 2 at A1
You don't hold shrink 2.
Insert which card, and where? For example: call A at C3
> score at A4
There's no A4. A routine's last place is the one with a dot.
Insert which card, and where? For example: call A at C3
> shrink 3 at A1
That isn't a command. Type rules to see them.
Insert which card, and where? For example: call A at C3
> score at A0
That isn't a command. Type rules to see them.
Insert which card, and where? For example: call A at C3
> depths
The computer only shares its depths with --practice.
Insert which card, and where? For example: call A at C3
> back
Insert a card first.
Insert which card, and where? For example: call A at C3
> ?
WHO TOPPLES THE STACK
You and the computer build one program. On your turn, insert a card anywhere
in it. Then spend one of your numbers to run any routine, with that as its n.

  score      scores a point.
  shrink 2   takes 2 from this routine's n. Its caller's n stays as it was.
  call B     runs B with a copy of n, then carries on. It's skipped if n is
             exactly 0, so beware of shrinking past 0!

A run earns what it scores plus its depth, the most calls it has open at once.
The stack has 6 frames, one for each open call, including the one you start.
A run may take 30 steps, one for each card that it reaches.
Go over either limit and you forfeit the round. If nobody does in 4 turns
each, more points win it, and a tie goes to whoever went first.
The first to win 2 rounds wins the duel.
There's one of each number from 1 to 9, and the computer can't see yours.

  call B at A2   inserts that card at A2, and moves the cards from there down
  A 5            runs A with n = 5
  back           takes your card back, until you've run
  depths         shows what each run would do (only with --practice)
  board, rules, quit
Insert which card, and where? For example: call A at C3
> SCORE, (a1)
  A(n):             B(n):             C(n):
  A1  score         B1  shrink 1      C1  shrink 1
  A2  shrink 1      B2  call C        C2  score
  A3  call B        B3  .             C3  .
  A4  .
Run which routine, with which number? For example: A 3 (or back)
> call A at A1
It's one card a turn. Type back to change yours.
Run which routine, with which number? For example: A 3 (or back)
> A 4
You don't hold the number 4.
Run which routine, with which number? For example: A 3 (or back)
> board
  A(n):             B(n):             C(n):
  A1  score         B1  shrink 1      C1  shrink 1
  A2  shrink 1      B2  call C        C2  score
  A3  call B        B3  .             C3  .
  A4  .
Run which routine, with which number? For example: A 3 (or back)
> run a[9]
The computer predicts that A(9) will reach depth 3 and return.
  step  stack
     1  #.....  A1 score: +1
     2  #.....  A2 shrink 1: n = 8
     3  ##....  A3 call B: enters B(8)
     4  ##....  | B1 shrink 1: n = 7
     5  ###...  | B2 call C: enters C(7)
     6  ###...  | | C1 shrink 1: n = 6
     7  ###...  | | C2 score: +1
Returned: depth 3 + 2 scored = 5 points.

--- The computer plays call A at A3, then A(4) ---
The computer predicts that A(4) will reach depth 4 and return.
  step  stack
     1  #.....  A1 score: +1
     2  #.....  A2 shrink 1: n = 3
     3  ##....  A3 call A: enters A(3)
     4  ##....  | A1 score: +1
     5  ##....  | A2 shrink 1: n = 2
     6  ###...  | A3 call A: enters A(2)
     7  ###...  | | A1 score: +1
     8  ###...  | | A2 shrink 1: n = 1
     9  ####..  | | A3 call A: enters A(1)
    10  ####..  | | | A1 score: +1
    11  ####..  | | | A2 shrink 1: n = 0
    12  ####..  | | | A3 call A: skipped, as n = 0
    13  ####..  | | | A4 call B: skipped, as n = 0
    14  ####..  | | A4 call B: enters B(1)
    15  ####..  | | | B1 shrink 1: n = 0
    16  ####..  | | | B2 call C: skipped, as n = 0
    17  ###...  | A4 call B: enters B(2)
    18  ###...  | | B1 shrink 1: n = 1
    19  ####..  | | B2 call C: enters C(1)
    20  ####..  | | | C1 shrink 1: n = 0
    21  ####..  | | | C2 score: +1
    22  ##....  A4 call B: enters B(3)
    23  ##....  | B1 shrink 1: n = 2
    24  ###...  | B2 call C: enters C(2)
    25  ###...  | | C1 shrink 1: n = 1
    26  ###...  | | C2 score: +1
Returned: depth 4 + 6 scored = 10 points.

--- Your turn ---
  A(n):             B(n):             C(n):
  A1  score         B1  shrink 1      C1  shrink 1
  A2  shrink 1      B2  call C        C2  score
  A3  call A        B3  .             C3  .
  A4  call B
  A5  .

Points: you 5, computer 10
Your cards:   call A, call B, call C, shrink 1
Your numbers: 3 5 6   (the computer holds all but one of 1 2 7 8)
Insert which card, and where? For example: call A at C3
> Quit
You leave the duel unfinished.
