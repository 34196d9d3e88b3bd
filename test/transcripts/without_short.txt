$ tmp/main --seed 268
To get these deals again, use --seed 268.

===== Round 1 (rounds won: you 0, computer 0) =====

--- Your turn ---
  A(n):             B(n):             C(n):
  A1  shrink 1      B1  shrink 1      C1  shrink 1
  A2  call B        B2  call C        C2  score
  A3  .             B3  .             C3  .

Points: you 0, computer 0
Your cards:   call A, call A, call C, score, score
Your numbers: 1 3 5 9   (the computer holds all but one of 2 4 6 7 8)
Insert which card, and where? For example: call A at C3
> call A at C2
  A(n):             B(n):             C(n):
  A1  shrink 1      B1  shrink 1      C1  shrink 1
  A2  call B        B2  call C        C2  call A
  A3  .             B3  .             C3  score
                                      C4  .
Run which routine, with which number? For example: A 1 (or back)
> C 5
The computer predicts that C(5) will reach depth 5 and return.
  step  stack
     1  #.....  C1 shrink 1: n = 4
     2  ##....  C2 call A: enters A(4)
     3  ##....  | A1 shrink 1: n = 3
     4  ###...  | A2 call B: enters B(3)
     5  ###...  | | B1 shrink 1: n = 2
     6  ####..  | | B2 call C: enters C(2)
     7  ####..  | | | C1 shrink 1: n = 1
     8  #####.  | | | C2 call A: enters A(1)
     9  #####.  | | | | A1 shrink 1: n = 0
    10  #####.  | | | | A2 call B: skipped, as n = 0
    11  ####..  | | | C3 score: +1
    12  #.....  C3 score: +1
Returned: depth 5 + 2 scored = 7 points.

--- The computer plays shrink 1 at A1, then B(6) ---
The computer predicts that B(6) will reach depth 5 and return.
  step  stack
     1  #.....  B1 shrink 1: n = 5
     2  ##....  B2 call C: enters C(5)
     3  ##....  | C1 shrink 1: n = 4
     4  ###...  | C2 call A: enters A(4)
     5  ###...  | | A1 shrink 1: n = 3
     6  ###...  | | A2 shrink 1: n = 2
     7  ####..  | | A3 call B: enters B(2)
     8  ####..  | | | B1 shrink 1: n = 1
     9  #####.  | | | B2 call C: enters C(1)
    10  #####.  | | | | C1 shrink 1: n = 0
    11  #####.  | | | | C2 call A: skipped, as n = 0
    12  #####.  | | | | C3 score: +1
    13  ##....  | C3 score: +1
Returned: depth 5 + 2 scored = 7 points.

--- Your turn ---
  A(n):             B(n):             C(n):
  A1  shrink 1      B1  shrink 1      C1  shrink 1
  A2  shrink 1      B2  call C        C2  call A
  A3  call B        B3  .             C3  score
  A4  .                               C4  .

Points: you 7, computer 7
Your cards:   call A, call C, score, score
Your numbers: 1 3 9   (the computer holds all but one of 2 4 7 8)
Insert which card, and where? For example: call A at C3
You leave the duel unfinished.
