$ tmp/main --seed 1
To get these deals again, use --seed 1.

===== Round 1 (rounds won: you 0, computer 0) =====

--- Your turn ---
  A(n):             B(n):             C(n):
  A1  shrink 1      B1  shrink 1      C1  shrink 1
  A2  call B        B2  call C        C2  score
  A3  .             B3  .             C3  .

Points: you 0, computer 0
Your cards:   call A, call B, call C, score, shrink 1
Your numbers: 3 5 6 9   (the computer holds all but one of 1 2 4 7 8)
Insert which card, and where? For example: call A at C3
> erase A1
That isn't a command. Type rules to see them.
Insert which card, and where? For example: call A at C3
> score at A1
  A(n):             B(n):             C(n):
  A1  score         B1  shrink 1      C1  shrink 1
  A2  shrink 1      B2  call C        C2  score
  A3  call B        B3  .             C3  .
  A4  .
Run which routine, with which number? For example: A 3 (or back)
> A 3
The computer predicts that A(3) will reach depth 3 and return.
  step  stack
     1  #.....  A1 score: +1
     2  #.....  A2 shrink 1: n = 2
     3  ##....  A3 call B: enters B(2)
     4  ##....  | B1 shrink 1: n = 1
     5  ###...  | B2 call C: enters C(1)
     6  ###...  | | C1 shrink 1: n = 0
     7  ###...  | | C2 score: +1
Returned: depth 3 + 2 scored = 5 points.

--- The computer plays call A at C1, then B(4) ---
The computer predicts that B(4) will reach depth 6 and return.
  step  stack
     1  #.....  B1 shrink 1: n = 3
     2  ##....  B2 call C: enters C(3)
     3  ###...  | C1 call A: enters A(3)
     4  ###...  | | A1 score: +1
     5  ###...  | | A2 shrink 1: n = 2
     6  ####..  | | A3 call B: enters B(2)
     7  ####..  | | | B1 shrink 1: n = 1
     8  #####.  | | | B2 call C: enters C(1)
     9  ######  | | | | C1 call A: enters A(1)
    10  ######  | | | | | A1 score: +1
    11  ######  | | | | | A2 shrink 1: n = 0
    12  ######  | | | | | A3 call B: skipped, as n = 0
    13  #####.  | | | | C2 shrink 1: n = 0
    14  #####.  | | | | C3 score: +1
    15  ##....  | C2 shrink 1: n = 2
    16  ##....  | C3 score: +1
Returned: depth 6 + 4 scored = 10 points.

--- Your turn ---
  A(n):             B(n):             C(n):
  A1  score         B1  shrink 1      C1  call A
  A2  shrink 1      B2  call C        C2  shrink 1
  A3  call B        B3  .             C3  score
  A4  .                               C4  .

Points: you 5, computer 10
Your cards:   call A, call B, call C, shrink 1
Your numbers: 5 6 9   (the computer holds all but one of 1 2 7 8)
Insert which card, and where? For example: call A at C3
> quit
You leave the duel unfinished.
