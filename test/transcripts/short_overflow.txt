$ tmp/main --seed 142 --short
To get these deals again, use --seed 142.

===== Round 1 (rounds won: you 0, computer 0) =====

--- Your turn ---
  A(n):             B(n):             C(n):
  A1  shrink 1      B1  shrink 1      C1  shrink 1
  A2  call B        B2  call C        C2  score
  A3  .             B3  .             C3  .

Points: you 0, computer 0
Your cards:   call A, call A, call C, score, shrink 2
Your numbers: 2 6 8 9   (the computer holds all but one of 1 3 4 5 7)
Insert which card, and where? For example: call A at C3
> call A at A2
  A(n):             B(n):             C(n):
  A1  shrink 1      B1  shrink 1      C1  shrink 1
  A2  call A        B2  call C        C2  score
  A3  call B        B3  .             C3  .
  A4  .
Run which routine, with which number? For example: A 2 (or back)
> B 9
The computer predicts that B(9) will reach depth 2 and return.
  step  stack
     1  #.....  B1 shrink 1: n = 8
     2  ##....  B2 call C: enters C(8)
     3  ##....  | C1 shrink 1: n = 7
     4  ##....  | C2 score: +1
Returned: depth 2 + 1 scored = 3 points.

--- The computer plays call A at C2, then C(5) ---
The computer predicts that C(5) will reach depth 5 and return.
  step  stack
     1  #.....  C1 shrink 1: n = 4
     2  ##....  C2 call A: enters A(4)
     3  ##....  | A1 shrink 1: n = 3
     4  ###...  | A2 call A: enters A(3)
   ...  22 steps left out
    27  #####.  | | | | A2 call A: skipped, as n = 0
    28  #####.  | | | | A3 call B: skipped, as n = 0
    29  ####..  | | | C3 score: +1
    30  #.....  C3 score: +1
Returned: depth 5 + 3 scored = 8 points.

--- Your turn ---
  A(n):             B(n):             C(n):
  A1  shrink 1      B1  shrink 1      C1  shrink 1
  A2  call A        B2  call C        C2  call A
  A3  call B        B3  .             C3  score
  A4  .                               C4  .

Points: you 3, computer 8
Your cards:   call A, call C, score, shrink 2
Your numbers: 2 6 8   (the computer holds all but one of 1 3 4 7)
Insert which card, and where? For example: call A at C3
> score at A2
  A(n):             B(n):             C(n):
  A1  shrink 1      B1  shrink 1      C1  shrink 1
  A2  score         B2  call C        C2  call A
  A3  call A        B3  .             C3  score
  A4  call B                          C4  .
  A5  .
Run which routine, with which number? For example: A 2 (or back)
> C 8
The computer predicts that C(8) will reach depth 6 and overflow.
  step  stack
     1  #.....  C1 shrink 1: n = 7
     2  ##....  C2 call A: enters A(7)
     3  ##....  | A1 shrink 1: n = 6
     4  ##....  | A2 score: +1
   ...  9 steps left out
    14  ######  | | | | A3 call A: enters A(3)
    15  ######  | | | | | A1 shrink 1: n = 2
    16  ######  | | | | | A2 score: +1
    17  ######  | | | | | A3 call A: no room for A(2)
STACK OVERFLOW! This is the chain of calls:
  frame 1: C(8) calls A(7) at C2
  frame 2: A(7) calls A(6) at A3
  frame 3: A(6) calls A(5) at A3
  frame 4: A(5) calls A(4) at A3
  frame 5: A(4) calls A(3) at A3
  frame 6: A(3) calls A(2) at A3
  frame 7: A(2) doesn't fit
You had a way out: shrink 2 at C1, then B(6).

Depths for this program:
  n     1     2     3     4     5     6     7     8     9
  A     1     2     3  long  long  long  over  over  over
  B     1     2     3     4     5  long  over  over  over
  C     1     2     3     4  long  long  over  over  over
The computer still held 3 4 7.

You forfeit, so the computer wins the round.

Press Enter for the next round.
You leave the duel unfinished.
