$ tmp/main --seed 17 --short
To get these deals again, use --seed 17.

===== Round 1 (rounds won: you 0, computer 0) =====

--- Your turn ---
  A(n):             B(n):             C(n):
  A1  shrink 1      B1  shrink 1      C1  shrink 1
  A2  call B        B2  call C        C2  score
  A3  .             B3  .             C3  .

Points: you 0, computer 0
Your cards:   call B, call C, shrink 1, shrink 1, shrink 2
Your numbers: 2 4 7 9   (the computer holds all but one of 1 3 5 6 8)
Insert which card, and where? For example: call B at C3
> call B at A1
  A(n):             B(n):             C(n):
  A1  call B        B1  shrink 1      C1  shrink 1
  A2  shrink 1      B2  call C        C2  score
  A3  call B        B3  .             C3  .
  A4  .
Run which routine, with which number? For example: A 2 (or back)
> A 9
The computer predicts that A(9) will reach depth 3 and return.
  step  stack
     1  ##....  A1 call B: enters B(9)
     2  ##....  | B1 shrink 1: n = 8
     3  ###...  | B2 call C: enters C(8)
     4  ###...  | | C1 shrink 1: n = 7
     5  ###...  | | C2 score: +1
     6  #.....  A2 shrink 1: n = 8
     7  ##....  A3 call B: enters B(8)
     8  ##....  | B1 shrink 1: n = 7
     9  ###...  | B2 call C: enters C(7)
    10  ###...  | | C1 shrink 1: n = 6
    11  ###...  | | C2 score: +1
Returned: depth 3 + 2 scored = 5 points.

--- The computer plays score at B1, then A(3) ---
The computer predicts that A(3) will reach depth 3 and return.
  step  stack
     1  ##....  A1 call B: enters B(3)
     2  ##....  | B1 score: +1
     3  ##....  | B2 shrink 1: n = 2
     4  ###...  | B3 call C: enters C(2)
   ...  5 steps left out
    10  ##....  | B2 shrink 1: n = 1
    11  ###...  | B3 call C: enters C(1)
    12  ###...  | | C1 shrink 1: n = 0
    13  ###...  | | C2 score: +1
Returned: depth 3 + 4 scored = 7 points.

--- Your turn ---
  A(n):             B(n):             C(n):
  A1  call B        B1  score         C1  shrink 1
  A2  shrink 1      B2  shrink 1      C2  score
  A3  call B        B3  call C        C3  .
  A4  .             B4  .

Points: you 5, computer 7
Your cards:   call C, shrink 1, shrink 1, shrink 2
Your numbers: 2 4 7   (the computer holds all but one of 1 5 6 8)
Insert which card, and where? For example: call C at C3
> call C at A2
  A(n):             B(n):             C(n):
  A1  call B        B1  score         C1  shrink 1
  A2  call C        B2  shrink 1      C2  score
  A3  shrink 1      B3  call C        C3  .
  A4  call B        B4  .
  A5  .
Run which routine, with which number? For example: A 2 (or back)
> A 7
The computer predicts that A(7) will reach depth 3 and return.
  step  stack
     1  ##....  A1 call B: enters B(7)
     2  ##....  | B1 score: +1
     3  ##....  | B2 shrink 1: n = 6
     4  ###...  | B3 call C: enters C(6)
   ...  8 steps left out
    13  ##....  | B2 shrink 1: n = 5
    14  ###...  | B3 call C: enters C(5)
    15  ###...  | | C1 shrink 1: n = 4
    16  ###...  | | C2 score: +1
Returned: depth 3 + 5 scored = 8 points.

--- The computer plays score at C1, then A(6) ---
The computer predicts that A(6) will reach depth 3 and return.
  step  stack
     1  ##....  A1 call B: enters B(6)
     2  ##....  | B1 score: +1
     3  ##....  | B2 shrink 1: n = 5
     4  ###...  | B3 call C: enters C(5)
   ...  11 steps left out
    16  ###...  | B3 call C: enters C(4)
    17  ###...  | | C1 score: +1
    18  ###...  | | C2 shrink 1: n = 3
    19  ###...  | | C3 score: +1
Returned: depth 3 + 8 scored = 11 points.

--- Your turn ---
  A(n):             B(n):             C(n):
  A1  call B        B1  score         C1  score
  A2  call C        B2  shrink 1      C2  shrink 1
  A3  shrink 1      B3  call C        C3  score
  A4  call B        B4  .             C4  .
  A5  .

Points: you 13, computer 18
Your cards:   shrink 1, shrink 1, shrink 2
Your numbers: 2 4   (the computer holds all but one of 1 5 8)
Insert which card, and where? For example: shrink 1 at C3
> shrink 2 at A1
  A(n):             B(n):             C(n):
  A1  shrink 2      B1  score         C1  score
  A2  call B        B2  shrink 1      C2  shrink 1
  A3  call C        B3  call C        C3  score
  A4  shrink 1      B4  .             C4  .
  A5  call B
  A6  .
Run which routine, with which number? For example: A 2 (or back)
> A 4
The computer predicts that A(4) will reach depth 3 and return.
  step  stack
     1  #.....  A1 shrink 2: n = 2
     2  ##....  A2 call B: enters B(2)
     3  ##....  | B1 score: +1
     4  ##....  | B2 shrink 1: n = 1
     5  ###...  | B3 call C: enters C(1)
   ...  8 steps left out
    14  ##....  A5 call B: enters B(1)
    15  ##....  | B1 score: +1
    16  ##....  | B2 shrink 1: n = 0
    17  ##....  | B3 call C: skipped, as n = 0
Returned: depth 3 + 6 scored = 9 points.

--- The computer plays score at C1, then A(1) ---
The computer predicts that A(1) will reach depth 3 and return.
  step  stack
     1  #.....  A1 shrink 2: n = -1
     2  ##....  A2 call B: enters B(-1)
     3  ##....  | B1 score: +1
     4  ##....  | B2 shrink 1: n = -2
   ...  15 steps left out
    20  ###...  | | C1 score: +1
    21  ###...  | | C2 score: +1
    22  ###...  | | C3 shrink 1: n = -4
    23  ###...  | | C4 score: +1
Returned: depth 3 + 11 scored = 14 points.

--- Your turn ---
  A(n):             B(n):             C(n):
  A1  shrink 2      B1  score         C1  score
  A2  call B        B2  shrink 1      C2  score
  A3  call C        B3  call C        C3  shrink 1
  A4  shrink 1      B4  .             C4  score
  A5  call B                          C5  .
  A6  .

Points: you 22, computer 32
Your cards:   shrink 1, shrink 1
Your numbers: 2   (the computer holds all but one of 5 8)
Insert which card, and where? For example: shrink 1 at C3
> shrink 1 at A1
  A(n):             B(n):             C(n):
  A1  shrink 1      B1  score         C1  score
  A2  shrink 2      B2  shrink 1      C2  score
  A3  call B        B3  call C        C3  shrink 1
  A4  call C        B4  .             C4  score
  A5  shrink 1                        C5  .
  A6  call B
  A7  .
Run which routine, with which number? For example: A 2 (or back)
> A 2
The computer predicts that A(2) will reach depth 3 and return.
  step  stack
     1  #.....  A1 shrink 1: n = 1
     2  #.....  A2 shrink 2: n = -1
     3  ##....  A3 call B: enters B(-1)
     4  ##....  | B1 score: +1
   ...  16 steps left out
    21  ###...  | | C1 score: +1
    22  ###...  | | C2 score: +1
    23  ###...  | | C3 shrink 1: n = -4
    24  ###...  | | C4 score: +1
Returned: depth 3 + 11 scored = 14 points.

--- The computer plays score at C1, then A(8) ---
The computer predicts that A(8) will reach depth 3 and return.
  step  stack
     1  #.....  A1 shrink 1: n = 7
     2  #.....  A2 shrink 2: n = 5
     3  ##....  A3 call B: enters B(5)
     4  ##....  | B1 score: +1
   ...  19 steps left out
    24  ###...  | | C2 score: +1
    25  ###...  | | C3 score: +1
    26  ###...  | | C4 shrink 1: n = 2
    27  ###...  | | C5 score: +1
Returned: depth 3 + 14 scored = 17 points.

Nobody toppled. The computer wins the round on points: you 36, computer 49.

Press Enter for the next round.
>

===== Round 2 (rounds won: you 0, computer 1) =====

--- The computer plays call C at C2, then C(5) ---
The computer predicts that C(5) will reach depth 5 and return.
  step  stack
     1  #.....  C1 shrink 1: n = 4
     2  ##....  C2 call C: enters C(4)
     3  ##....  | C1 shrink 1: n = 3
     4  ###...  | C2 call C: enters C(3)
   ...  3 steps left out
     8  #####.  | | | C2 call C: enters C(1)
   ...  3 steps left out
    12  ####..  | | | C3 score: +1
    13  ###...  | | C3 score: +1
    14  ##....  | C3 score: +1
    15  #.....  C3 score: +1
Returned: depth 5 + 5 scored = 10 points.

--- Your turn ---
  A(n):             B(n):             C(n):
  A1  shrink 1      B1  shrink 1      C1  shrink 1
  A2  call B        B2  call C        C2  call C
  A3  .             B3  .             C3  score
                                      C4  .

Points: you 0, computer 10
Your cards:   call A, call B, call B, call C, shrink 1
Your numbers: 3 6 7 8   (the computer holds all but one of 1 2 4 9)
Insert which card, and where? For example: call A at C3
> call A at A1
  A(n):             B(n):             C(n):
  A1  call A        B1  shrink 1      C1  shrink 1
  A2  shrink 1      B2  call C        C2  call C
  A3  call B        B3  .             C3  score
  A4  .                               C4  .
Run which routine, with which number? For example: A 3 (or back)
> C 6
The computer predicts that C(6) will reach depth 6 and return.
  step  stack
     1  #.....  C1 shrink 1: n = 5
     2  ##....  C2 call C: enters C(5)
     3  ##....  | C1 shrink 1: n = 4
     4  ###...  | C2 call C: enters C(4)
   ...  5 steps left out
    10  ######  | | | | C2 call C: enters C(1)
   ...  4 steps left out
    15  ####..  | | | C3 score: +1
    16  ###...  | | C3 score: +1
    17  ##....  | C3 score: +1
    18  #.....  C3 score: +1
Returned: depth 6 + 6 scored = 12 points.

--- The computer plays score at C1, then C(4) ---
The computer predicts that C(4) will reach depth 4 and return.
  step  stack
     1  #.....  C1 score: +1
     2  #.....  C2 shrink 1: n = 3
     3  ##....  C3 call C: enters C(3)
     4  ##....  | C1 score: +1
   ...  8 steps left out
    13  ####..  | | | C4 score: +1
    14  ###...  | | C4 score: +1
    15  ##....  | C4 score: +1
    16  #.....  C4 score: +1
Returned: depth 4 + 8 scored = 12 points.

--- Your turn ---
  A(n):             B(n):             C(n):
  A1  call A        B1  shrink 1      C1  score
  A2  shrink 1      B2  call C        C2  shrink 1
  A3  call B        B3  .             C3  call C
  A4  .                               C4  score
                                      C5  .

Points: you 12, computer 22
Your cards:   call B, call B, call C, shrink 1
Your numbers: 3 7 8   (the computer holds all but one of 1 2 9)
Insert which card, and where? For example: call B at C3
> shrink 1 at B1
  A(n):             B(n):             C(n):
  A1  call A        B1  shrink 1      C1  score
  A2  shrink 1      B2  shrink 1      C2  shrink 1
  A3  call B        B3  call C        C3  call C
  A4  .             B4  .             C4  score
                                      C5  .
Run which routine, with which number? For example: A 3 (or back)
> B 7
The computer predicts that B(7) will reach depth 6 and return.
  step  stack
     1  #.....  B1 shrink 1: n = 6
     2  #.....  B2 shrink 1: n = 5
     3  ##....  B3 call C: enters C(5)
     4  ##....  | C1 score: +1
   ...  10 steps left out
    15  ######  | | | | C3 call C: enters C(1)
   ...  4 steps left out
    20  #####.  | | | | C4 score: +1
    21  ####..  | | | C4 score: +1
    22  ###...  | | C4 score: +1
    23  ##....  | C4 score: +1
Returned: depth 6 + 10 scored = 16 points.

--- The computer plays shrink 2 at B1, then B(9) ---
The computer predicts that B(9) will reach depth 6 and return.
  step  stack
     1  #.....  B1 shrink 2: n = 7
     2  #.....  B2 shrink 1: n = 6
     3  #.....  B3 shrink 1: n = 5
     4  ##....  B4 call C: enters C(5)
   ...  11 steps left out
    16  ######  | | | | C3 call C: enters C(1)
   ...  4 steps left out
    21  #####.  | | | | C4 score: +1
    22  ####..  | | | C4 score: +1
    23  ###...  | | C4 score: +1
    24  ##....  | C4 score: +1
Returned: depth 6 + 10 scored = 16 points.

--- Your turn ---
  A(n):             B(n):             C(n):
  A1  call A        B1  shrink 2      C1  score
  A2  shrink 1      B2  shrink 1      C2  shrink 1
  A3  call B        B3  shrink 1      C3  call C
  A4  .             B4  call C        C4  score
                    B5  .             C5  .

Points: you 28, computer 38
Your cards:   call B, call B, call C
Your numbers: 3 8   (the computer holds all but one of 1 2)
Insert which card, and where? For example: call B at C3
> call C at A2
  A(n):             B(n):             C(n):
  A1  call A        B1  shrink 2      C1  score
  A2  call C        B2  shrink 1      C2  shrink 1
  A3  shrink 1      B3  shrink 1      C3  call C
  A4  call B        B4  call C        C4  score
  A5  .             B5  .             C5  .
Run which routine, with which number? For example: A 3 (or back)
> B 8
The computer predicts that B(8) will reach depth 5 and return.
  step  stack
     1  #.....  B1 shrink 2: n = 6
     2  #.....  B2 shrink 1: n = 5
     3  #.....  B3 shrink 1: n = 4
     4  ##....  B4 call C: enters C(4)
   ...  12 steps left out
    17  #####.  | | | | C4 score: +1
    18  ####..  | | | C4 score: +1
    19  ###...  | | C4 score: +1
    20  ##....  | C4 score: +1
Returned: depth 5 + 8 scored = 13 points.

--- The computer plays score at C1, then C(1) ---
The computer predicts that C(1) will reach depth 1 and return.
  step  stack
     1  #.....  C1 score: +1
     2  #.....  C2 score: +1
     3  #.....  C3 shrink 1: n = 0
     4  #.....  C4 call C: skipped, as n = 0
     5  #.....  C5 score: +1
Returned: depth 1 + 3 scored = 4 points.

--- Your turn ---
  A(n):             B(n):             C(n):
  A1  call A        B1  shrink 2      C1  score
  A2  call C        B2  shrink 1      C2  score
  A3  shrink 1      B3  shrink 1      C3  shrink 1
  A4  call B        B4  call C        C4  call C
  A5  .             B5  .             C5  score
                                      C6  .

Points: you 41, computer 42
Your cards:   call B, call B
Your numbers: 3   (the computer holds all but one of 2)
Insert which card, and where? For example: call B at C3
> call B at A3
  A(n):             B(n):             C(n):
  A1  call A        B1  shrink 2      C1  score
  A2  call C        B2  shrink 1      C2  score
  A3  call B        B3  shrink 1      C3  shrink 1
  A4  shrink 1      B4  call C        C4  call C
  A5  call B        B5  .             C5  score
  A6  .                               C6  .
Run which routine, with which number? For example: A 3 (or back)
> C 3
The computer predicts that C(3) will reach depth 3 and return.
  step  stack
     1  #.....  C1 score: +1
     2  #.....  C2 score: +1
     3  #.....  C3 shrink 1: n = 2
     4  ##....  C4 call C: enters C(2)
   ...  7 steps left out
    12  ###...  | | C4 call C: skipped, as n = 0
    13  ###...  | | C5 score: +1
    14  ##....  | C5 score: +1
    15  #.....  C5 score: +1
Returned: depth 3 + 9 scored = 12 points.

Nobody toppled. You win the round on points: you 53, computer 42.

Press Enter for the next round.
>

===== Round 3 (rounds won: you 1, computer 1) =====

--- Your turn ---
  A(n):             B(n):             C(n):
  A1  shrink 1      B1  shrink 1      C1  shrink 1
  A2  call B        B2  call C        C2  score
  A3  .             B3  .             C3  .

Points: you 0, computer 0
Your cards:   call A, call C, call C, score, shrink 1
Your numbers: 1 3 8 9   (the computer holds all but one of 2 4 5 6 7)
Insert which card, and where? For example: call A at C3
> score at B2
  A(n):             B(n):             C(n):
  A1  shrink 1      B1  shrink 1      C1  shrink 1
  A2  call B        B2  score         C2  score
  A3  .             B3  call C        C3  .
                    B4  .
Run which routine, with which number? For example: A 1 (or back)
> B 9
The computer predicts that B(9) will reach depth 2 and return.
  step  stack
     1  #.....  B1 shrink 1: n = 8
     2  #.....  B2 score: +1
     3  ##....  B3 call C: enters C(8)
     4  ##....  | C1 shrink 1: n = 7
     5  ##....  | C2 score: +1
Returned: depth 2 + 2 scored = 4 points.

--- The computer plays call B at B2, then B(5) ---
The computer predicts that B(5) will reach depth 5 and return.
  step  stack
     1  #.....  B1 shrink 1: n = 4
     2  ##....  B2 call B: enters B(4)
     3  ##....  | B1 shrink 1: n = 3
     4  ###...  | B2 call B: enters B(3)
   ...  3 steps left out
     8  #####.  | | | B2 call B: enters B(1)
   ...  16 steps left out
    25  #.....  B3 score: +1
    26  ##....  B4 call C: enters C(4)
    27  ##....  | C1 shrink 1: n = 3
    28  ##....  | C2 score: +1
Returned: depth 5 + 9 scored = 14 points.

--- Your turn ---
  A(n):             B(n):             C(n):
  A1  shrink 1      B1  shrink 1      C1  shrink 1
  A2  call B        B2  call B        C2  score
  A3  .             B3  score         C3  .
                    B4  call C
                    B5  .

Points: you 4, computer 14
Your cards:   call A, call C, call C, shrink 1
Your numbers: 1 3 8   (the computer holds all but one of 2 4 6 7)
Insert which card, and where? For example: call A at C3
> shrink 1 at B2
  A(n):             B(n):             C(n):
  A1  shrink 1      B1  shrink 1      C1  shrink 1
  A2  call B        B2  shrink 1      C2  score
  A3  .             B3  call B        C3  .
                    B4  score
                    B5  call C
                    B6  .
Run which routine, with which number? For example: A 1 (or back)
> B 8
The computer predicts that B(8) will reach depth 4 and return.
  step  stack
     1  #.....  B1 shrink 1: n = 7
     2  #.....  B2 shrink 1: n = 6
     3  ##....  B3 call B: enters B(6)
     4  ##....  | B1 shrink 1: n = 5
   ...  4 steps left out
     9  ####..  | | B3 call B: enters B(2)
   ...  13 steps left out
    23  #.....  B4 score: +1
    24  ##....  B5 call C: enters C(6)
    25  ##....  | C1 shrink 1: n = 5
    26  ##....  | C2 score: +1
Returned: depth 4 + 7 scored = 11 points.

--- The computer plays shrink 1 at B4, then A(7) ---
The computer predicts that A(7) will reach depth 5 and return.
  step  stack
     1  #.....  A1 shrink 1: n = 6
     2  ##....  A2 call B: enters B(6)
     3  ##....  | B1 shrink 1: n = 5
     4  ##....  | B2 shrink 1: n = 4
   ...  9 steps left out
    14  #####.  | | | B6 call C: enters C(-1)
   ...  8 steps left out
    23  ##....  | B5 score: +1
    24  ###...  | B6 call C: enters C(3)
    25  ###...  | | C1 shrink 1: n = 2
    26  ###...  | | C2 score: +1
Returned: depth 5 + 6 scored = 11 points.

--- Your turn ---
  A(n):             B(n):             C(n):
  A1  shrink 1      B1  shrink 1      C1  shrink 1
  A2  call B        B2  shrink 1      C2  score
  A3  .             B3  call B        C3  .
                    B4  shrink 1
                    B5  score
                    B6  call C
                    B7  .

Points: you 15, computer 25
Your cards:   call A, call C, call C
Your numbers: 1 3   (the computer holds all but one of 2 4 6)
Insert which card, and where? For example: call A at C3
> call C at B1
  A(n):             B(n):             C(n):
  A1  shrink 1      B1  call C        C1  shrink 1
  A2  call B        B2  shrink 1      C2  score
  A3  .             B3  shrink 1      C3  .
                    B4  call B
                    B5  shrink 1
                    B6  score
                    B7  call C
                    B8  .
Run which routine, with which number? For example: A 1 (or back)
> A 3
The computer predicts that A(3) will reach depth 3 and return.
  step  stack
     1  #.....  A1 shrink 1: n = 2
     2  ##....  A2 call B: enters B(2)
     3  ###...  | B1 call C: enters C(2)
     4  ###...  | | C1 shrink 1: n = 1
   ...  5 steps left out
    10  ##....  | B6 score: +1
    11  ###...  | B7 call C: enters C(-1)
    12  ###...  | | C1 shrink 1: n = -2
    13  ###...  | | C2 score: +1
Returned: depth 3 + 3 scored = 6 points.

--- The computer plays call A at A1, then B(4) ---
The computer predicts that B(4) will reach depth 3 and return.
  step  stack
     1  ##....  B1 call C: enters C(4)
     2  ##....  | C1 shrink 1: n = 3
     3  ##....  | C2 score: +1
     4  #.....  B2 shrink 1: n = 3
   ...  2 steps left out
     7  ###...  | B1 call C: enters C(2)
   ...  11 steps left out
    19  #.....  B6 score: +1
    20  ##....  B7 call C: enters C(1)
    21  ##....  | C1 shrink 1: n = 0
    22  ##....  | C2 score: +1
Returned: depth 3 + 6 scored = 9 points.

--- Your turn ---
  A(n):             B(n):             C(n):
  A1  call A        B1  call C        C1  shrink 1
  A2  shrink 1      B2  shrink 1      C2  score
  A3  call B        B3  shrink 1      C3  .
  A4  .             B4  call B
                    B5  shrink 1
                    B6  score
                    B7  call C
                    B8  .

Points: you 21, computer 34
Your cards:   call A, call C
Your numbers: 1   (the computer holds all but one of 2 6)
Insert which card, and where? For example: call A at C3
> call A at C3
  A(n):             B(n):             C(n):
  A1  call A        B1  call C        C1  shrink 1
  A2  shrink 1      B2  shrink 1      C2  score
  A3  call B        B3  shrink 1      C3  call A
  A4  .             B4  call B        C4  .
                    B5  shrink 1
                    B6  score
                    B7  call C
                    B8  .
Run which routine, with which number? For example: A 1 (or back)
> C 1
The computer predicts that C(1) will reach depth 1 and return.
  step  stack
     1  #.....  C1 shrink 1: n = 0
     2  #.....  C2 score: +1
     3  #.....  C3 call A: skipped, as n = 0
Returned: depth 1 + 1 scored = 2 points.

--- The computer plays call B at A1, then A(2) ---
The computer predicts that A(2) will reach depth 6 and overflow.
  step  stack
     1  ##....  A1 call B: enters B(2)
     2  ###...  | B1 call C: enters C(2)
     3  ###...  | | C1 shrink 1: n = 1
     4  ###...  | | C2 score: +1
   ...  6 steps left out
    11  #####.  | | | | B2 shrink 1: n = 0
    12  #####.  | | | | B3 shrink 1: n = -1
    13  ######  | | | | B4 call B: enters B(-1)
    14  ######  | | | | | B1 call C: no room for C(-1)
STACK OVERFLOW! This is the chain of calls:
  frame 1: A(2) calls B(2) at A1
  frame 2: B(2) calls C(2) at B1
  frame 3: C(2) calls A(1) at C3
  frame 4: A(1) calls B(1) at A1
  frame 5: B(1) calls B(-1) at B4
  frame 6: B(-1) calls C(-1) at B1
  frame 7: C(-1) doesn't fit

Depths for this program:
  n     1     2     3     4     5     6     7     8     9
  A  over  over  over  over  over  over  over  over  over
  B  over  over  over  over  over  over  over  over  over
  C     1  over  over  over  over  over  over  over  over
The computer had no numbers left.

The computer forfeits, so you win the round!

You win the duel! Rounds won: you 2, computer 1.
