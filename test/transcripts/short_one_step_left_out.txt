$ tmp/main --seed 1 --short
To get these deals again, use --seed 1.

===== Round 1 (rounds won: you 0, computer 0) =====

--- Your turn ---
  A(n):             B(n):             C(n):
  A1  shrink 1      B1  shrink 1      C1  shrink 1
  A2  call B        B2  call C        C2  score
  A3  .             B3  .             C3  .

Points: you 0, computer 0
Your cards:   call A, call B, call C, score, shrink 1
Your numbers: 3 5 6 9   (the computer holds all but one of 1 2 4 7 8)
Insert which card, and where? For example: call A at C3
> call A at B1
  A(n):             B(n):             C(n):
  A1  shrink 1      B1  call A        C1  shrink 1
  A2  call B        B2  shrink 1      C2  score
  A3  .             B3  call C        C3  .
                    B4  .
Run which routine, with which number? For example: A 3 (or back)
> A 3
The computer predicts that A(3) will reach depth 5 and return.
  step  stack
     1  #.....  A1 shrink 1: n = 2
     2  ##....  A2 call B: enters B(2)
     3  ###...  | B1 call A: enters A(2)
     4  ###...  | | A1 shrink 1: n = 1
   ...  1 step left out
     6  #####.  | | | B1 call A: enters A(1)
   ...  4 steps left out
    11  ##....  | B2 shrink 1: n = 1
    12  ###...  | B3 call C: enters C(1)
    13  ###...  | | C1 shrink 1: n = 0
    14  ###...  | | C2 score: +1
Returned: depth 5 + 1 scored = 6 points.

--- The computer plays call A at C2, then C(4) ---
The computer predicts that C(4) will reach depth 6 and return.
  step  stack
     1  #.....  C1 shrink 1: n = 3
     2  ##....  C2 call A: enters A(3)
     3  ##....  | A1 shrink 1: n = 2
     4  ###...  | A2 call B: enters B(2)
   ...  3 steps left out
     8  ######  | | | | B1 call A: enters A(1)
   ...  6 steps left out
    15  ####..  | | | C1 shrink 1: n = 0
    16  ####..  | | | C2 call A: skipped, as n = 0
    17  ####..  | | | C3 score: +1
    18  #.....  C3 score: +1
Returned: depth 6 + 2 scored = 8 points.

--- Your turn ---
  A(n):             B(n):             C(n):
  A1  shrink 1      B1  call A        C1  shrink 1
  A2  call B        B2  shrink 1      C2  call A
  A3  .             B3  call C        C3  score
                    B4  .             C4  .

Points: you 6, computer 8
Your cards:   call B, call C, score, shrink 1
Your numbers: 5 6 9   (the computer holds all but one of 1 2 7 8)
Insert which card, and where? For example: call B at C3
You leave the duel unfinished.
