$ tmp/main --seed 170 --learn --short
To get these deals again, use --seed 170.

===== Round 1 (rounds won: you 0, computer 0) =====

--- Your turn ---
  A(n):             B(n):             C(n):
  A1  shrink 1      B1  shrink 1      C1  shrink 1
  A2  call B        B2  call C        C2  score
  A3  .             B3  .             C3  .

Points: you 0, computer 0
Your cards:   call A, score, score, shrink 1, shrink 2
Your numbers: 3 5 6 8   (the computer holds all but one of 1 2 4 7 9)
Your stars:   0
Insert which card, and where? For example: call A at C3
> call A at A3
  A(n):             B(n):             C(n):
  A1  shrink 1      B1  shrink 1      C1  shrink 1
  A2  call B        B2  call C        C2  score
  A3  call A        B3  .             C3  .
  A4  .
Run which routine, with which number? For example: A 3 (or back)
> A 3
How deep will A(3) go? Type 1 to 6, over, long or pass.
> 5
The computer predicts that A(3) will reach depth 3 and return.
  step  stack
     1  #.....  A1 shrink 1: n = 2
     2  ##....  A2 call B: enters B(2)
     3  ##....  | B1 shrink 1: n = 1
     4  ###...  | B2 call C: enters C(1)
   ...  7 steps left out
    12  ###...  | A3 call A: enters A(1)
    13  ###...  | | A1 shrink 1: n = 0
    14  ###...  | | A2 call B: skipped, as n = 0
    15  ###...  | | A3 call A: skipped, as n = 0
Returned: depth 3 + 1 scored = 4 points.
You guessed 5, but the answer was 3.

--- The computer plays score at A1, then A(4) ---
  A(n):             B(n):             C(n):
  A1  score         B1  shrink 1      C1  shrink 1
  A2  shrink 1      B2  call C        C2  score
  A3  call B        B3  .             C3  .
  A4  call A
  A5  .
How deep will A(4) go? Type 1 to 6, over, long or pass.
> 4
The computer predicts that A(4) will reach depth 4 and return.
  step  stack
     1  #.....  A1 score: +1
     2  #.....  A2 shrink 1: n = 3
     3  ##....  A3 call B: enters B(3)
     4  ##....  | B1 shrink 1: n = 2
   ...  18 steps left out
    23  ####..  | | | A1 score: +1
    24  ####..  | | | A2 shrink 1: n = 0
    25  ####..  | | | A3 call B: skipped, as n = 0
    26  ####..  | | | A4 call A: skipped, as n = 0
Returned: depth 4 + 6 scored = 10 points.
Right! Your stars: 1.

--- Your turn ---
  A(n):             B(n):             C(n):
  A1  score         B1  shrink 1      C1  shrink 1
  A2  shrink 1      B2  call C        C2  score
  A3  call B        B3  .             C3  .
  A4  call A
  A5  .

Points: you 4, computer 10
Your cards:   score, score, shrink 1, shrink 2
Your numbers: 5 6 8   (the computer holds all but one of 1 2 7 9)
Your stars:   1
Insert which card, and where? For example: score at C3
You leave the duel unfinished.
Right guesses: 1 of 2.
