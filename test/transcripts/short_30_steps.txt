$ tmp/main --seed 389 --short
To get these deals again, use --seed 389.

===== Round 1 (rounds won: you 0, computer 0) =====

--- Your turn ---
  A(n):             B(n):             C(n):
  A1  shrink 1      B1  shrink 1      C1  shrink 1
  A2  call B        B2  call C        C2  score
  A3  .             B3  .             C3  .

Points: you 0, computer 0
Your cards:   call A, call A, call B, call B, score
Your numbers: 1 6 8 9   (the computer holds all but one of 2 3 4 5 7)
Insert which card, and where? For example: call A at C3
> call B at B3
  A(n):             B(n):             C(n):
  A1  shrink 1      B1  shrink 1      C1  shrink 1
  A2  call B        B2  call C        C2  score
  A3  .             B3  call B        C3  .
                    B4  .
Run which routine, with which number? For example: A 1 (or back)
> C 9
The computer predicts that C(9) will reach depth 1 and return.
  step  stack
     1  #.....  C1 shrink 1: n = 8
     2  #.....  C2 score: +1
Returned: depth 1 + 1 scored = 2 points.

--- The computer plays call C at B1, then B(4) ---
The computer predicts that B(4) will reach depth 5 and return.
  step  stack
     1  ##....  B1 call C: enters C(4)
     2  ##....  | C1 shrink 1: n = 3
     3  ##....  | C2 score: +1
     4  #.....  B2 shrink 1: n = 3
   ...  22 steps left out
    27  #####.  | | | | C2 score: +1
    28  ####..  | | | B2 shrink 1: n = 0
    29  ####..  | | | B3 call C: skipped, as n = 0
    30  ####..  | | | B4 call B: skipped, as n = 0
Returned: depth 5 + 7 scored = 12 points.

--- Your turn ---
  A(n):             B(n):             C(n):
  A1  shrink 1      B1  call C        C1  shrink 1
  A2  call B        B2  shrink 1      C2  score
  A3  .             B3  call C        C3  .
                    B4  call B
                    B5  .

Points: you 2, computer 12
Your cards:   call A, call A, call B, score
Your numbers: 1 6 8   (the computer holds all but one of 2 3 5 7)
Insert which card, and where? For example: call A at C3
You leave the duel unfinished.
