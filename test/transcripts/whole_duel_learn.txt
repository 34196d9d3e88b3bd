$ tmp/main --seed 27 --learn --short
To get these deals again, use --seed 27.

===== Round 1 (rounds won: you 0, computer 0) =====

--- Your turn ---
  A(n):             B(n):             C(n):
  A1  shrink 1      B1  shrink 1      C1  shrink 1
  A2  call B        B2  call C        C2  score
  A3  .             B3  .             C3  .

Points: you 0, computer 0
Your cards:   call A, call B, call C, call C, score
Your numbers: 1 4 5 9   (the computer holds all but one of 2 3 6 7 8)
Your stars:   0
Insert which card, and where? For example: call A at C3
> call B at A3
  A(n):             B(n):             C(n):
  A1  shrink 1      B1  shrink 1      C1  shrink 1
  A2  call B        B2  call C        C2  score
  A3  call B        B3  .             C3  .
  A4  .
Run which routine, with which number? For example: A 1 (or back)
> B 9
How deep will B(9) go? Type 1 to 6, over, long or pass.
> 2
The computer predicts that B(9) will reach depth 2 and return.
  step  stack
     1  #.....  B1 shrink 1: n = 8
     2  ##....  B2 call C: enters C(8)
     3  ##....  | C1 shrink 1: n = 7
     4  ##....  | C2 score: +1
Returned: depth 2 + 1 scored = 3 points.
Right! Your stars: 1.

--- The computer plays call C at B1, then A(3) ---
  A(n):             B(n):             C(n):
  A1  shrink 1      B1  call C        C1  shrink 1
  A2  call B        B2  shrink 1      C2  score
  A3  call B        B3  call C        C3  .
  A4  .             B4  .
How deep will A(3) go? Type 1 to 6, over, long or pass.
> 4
The computer predicts that A(3) will reach depth 3 and return.
  step  stack
     1  #.....  A1 shrink 1: n = 2
     2  ##....  A2 call B: enters B(2)
     3  ###...  | B1 call C: enters C(2)
     4  ###...  | | C1 shrink 1: n = 1
   ...  9 steps left out
    14  ##....  | B2 shrink 1: n = 1
    15  ###...  | B3 call C: enters C(1)
    16  ###...  | | C1 shrink 1: n = 0
    17  ###...  | | C2 score: +1
Returned: depth 3 + 4 scored = 7 points.
You guessed 4, but the answer was 3.

--- Your turn ---
  A(n):             B(n):             C(n):
  A1  shrink 1      B1  call C        C1  shrink 1
  A2  call B        B2  shrink 1      C2  score
  A3  call B        B3  call C        C3  .
  A4  .             B4  .

Points: you 3, computer 7
Your cards:   call A, call C, call C, score
Your numbers: 1 4 5   (the computer holds all but one of 2 6 7 8)
Your stars:   1
Insert which card, and where? For example: call A at C3
> score at C1
  A(n):             B(n):             C(n):
  A1  shrink 1      B1  call C        C1  score
  A2  call B        B2  shrink 1      C2  shrink 1
  A3  call B        B3  call C        C3  score
  A4  .             B4  .             C4  .
Run which routine, with which number? For example: A 1 (or back)
> A 5
How deep will A(5) go? Type 1 to 6, over, long or pass.
> 3
The computer predicts that A(5) will reach depth 3 and return.
  step  stack
     1  #.....  A1 shrink 1: n = 4
     2  ##....  A2 call B: enters B(4)
     3  ###...  | B1 call C: enters C(4)
     4  ###...  | | C1 score: +1
   ...  13 steps left out
    18  ###...  | B3 call C: enters C(3)
    19  ###...  | | C1 score: +1
    20  ###...  | | C2 shrink 1: n = 2
    21  ###...  | | C3 score: +1
Returned: depth 3 + 8 scored = 11 points.
Right! Your stars: 2.

--- The computer plays score at C1, then A(6) ---
  A(n):             B(n):             C(n):
  A1  shrink 1      B1  call C        C1  score
  A2  call B        B2  shrink 1      C2  score
  A3  call B        B3  call C        C3  shrink 1
  A4  .             B4  .             C4  score
                                      C5  .
How deep will A(6) go? Type 1 to 6, over, long or pass.
> 3
The computer predicts that A(6) will reach depth 3 and return.
  step  stack
     1  #.....  A1 shrink 1: n = 5
     2  ##....  A2 call B: enters B(5)
     3  ###...  | B1 call C: enters C(5)
     4  ###...  | | C1 score: +1
   ...  17 steps left out
    22  ###...  | | C1 score: +1
    23  ###...  | | C2 score: +1
    24  ###...  | | C3 shrink 1: n = 3
    25  ###...  | | C4 score: +1
Returned: depth 3 + 12 scored = 15 points.
Right! Your stars: 3.

--- Your turn ---
  A(n):             B(n):             C(n):
  A1  shrink 1      B1  call C        C1  score
  A2  call B        B2  shrink 1      C2  score
  A3  call B        B3  call C        C3  shrink 1
  A4  .             B4  .             C4  score
                                      C5  .

Points: you 14, computer 22
Your cards:   call A, call C, call C
Your numbers: 1 4   (the computer holds all but one of 2 7 8)
Your stars:   3
Insert which card, and where? For example: call A at C3
> erase A1
  A(n):             B(n):             C(n):
  A1  call B        B1  call C        C1  score
  A2  call B        B2  shrink 1      C2  score
  A3  .             B3  call C        C3  shrink 1
                    B4  .             C4  score
                                      C5  .

Points: you 14, computer 22
Your cards:   call A, call C, call C
Your numbers: 1 4   (the computer holds all but one of 2 7 8)
Your stars:   1
Insert which card, and where? For example: call A at C3
> call C at C4
  A(n):             B(n):             C(n):
  A1  call B        B1  call C        C1  score
  A2  call B        B2  shrink 1      C2  score
  A3  .             B3  call C        C3  shrink 1
                    B4  .             C4  call C
                                      C5  score
                                      C6  .
Run which routine, with which number? For example: A 1 (or back)
> C 4
How deep will C(4) go? Type 1 to 6, over, long or pass.
> 4
The computer predicts that C(4) will reach depth 4 and return.
  step  stack
     1  #.....  C1 score: +1
     2  #.....  C2 score: +1
     3  #.....  C3 shrink 1: n = 3
     4  ##....  C4 call C: enters C(3)
   ...  12 steps left out
    17  ####..  | | | C5 score: +1
    18  ###...  | | C5 score: +1
    19  ##....  | C5 score: +1
    20  #.....  C5 score: +1
Returned: depth 4 + 12 scored = 16 points.
Right! Your stars: 2.

--- The computer plays shrink 1 at C1, then C(8) ---
  A(n):             B(n):             C(n):
  A1  call B        B1  call C        C1  shrink 1
  A2  call B        B2  shrink 1      C2  score
  A3  .             B3  call C        C3  score
                    B4  .             C4  shrink 1
                                      C5  call C
                                      C6  score
                                      C7  .
How deep will C(8) go? Type 1 to 6, over, long or pass.
> 4
The computer predicts that C(8) will reach depth 4 and return.
  step  stack
     1  #.....  C1 shrink 1: n = 7
     2  #.....  C2 score: +1
     3  #.....  C3 score: +1
     4  #.....  C4 shrink 1: n = 6
   ...  16 steps left out
    21  ####..  | | | C6 score: +1
    22  ###...  | | C6 score: +1
    23  ##....  | C6 score: +1
    24  #.....  C6 score: +1
Returned: depth 4 + 12 scored = 16 points.
Right! Your stars: 3.

--- Your turn ---
  A(n):             B(n):             C(n):
  A1  call B        B1  call C        C1  shrink 1
  A2  call B        B2  shrink 1      C2  score
  A3  .             B3  call C        C3  score
                    B4  .             C4  shrink 1
                                      C5  call C
                                      C6  score
                                      C7  .

Points: you 30, computer 38
Your cards:   call A, call C
Your numbers: 1   (the computer holds all but one of 2 7)
Your stars:   3
Insert which card, and where? For example: call A at C3
> call A at A3
  A(n):             B(n):             C(n):
  A1  call B        B1  call C        C1  shrink 1
  A2  call B        B2  shrink 1      C2  score
  A3  call A        B3  call C        C3  score
  A4  .             B4  .             C4  shrink 1
                                      C5  call C
                                      C6  score
                                      C7  .
Run which routine, with which number? For example: A 1 (or back)
> A 1
How deep will A(1) go? Type 1 to 6, over, long or pass.
> over
The computer predicts that A(1) will reach depth 6 and overflow.
  step  stack
     1  ##....  A1 call B: enters B(1)
     2  ###...  | B1 call C: enters C(1)
     3  ###...  | | C1 shrink 1: n = 0
     4  ###...  | | C2 score: +1
   ...  14 steps left out
    19  ######  | | | | | C2 score: +1
    20  ######  | | | | | C3 score: +1
    21  ######  | | | | | C4 shrink 1: n = -7
    22  ######  | | | | | C5 call C: no room for C(-7)
STACK OVERFLOW! This is the chain of calls:
  frame 1: A(1) calls B(1) at A1
  frame 2: B(1) calls C(1) at B1
  frame 3: C(1) calls C(-1) at C5
  frame 4: C(-1) calls C(-3) at C5
  frame 5: C(-3) calls C(-5) at C5
  frame 6: C(-5) calls C(-7) at C5
  frame 7: C(-7) doesn't fit
Right! Your stars: 4.
You had a way out: erase B1, call A at C1, then A(1).

Depths for this program:
  n     1     2     3     4     5     6     7     8     9
  A  over  over  over  long  over  long  over  long  over
  B  over  long  over  long  over  long  over  long  over
  C  over     1  over     2  over     3  over     4  over
The computer still held 7.

You forfeit, so the computer wins the round.

Press Enter for the next round.
>

===== Round 2 (rounds won: you 0, computer 1) =====

--- The computer plays call B at A1, then A(4) ---
  A(n):             B(n):             C(n):
  A1  call B        B1  shrink 1      C1  shrink 1
  A2  shrink 1      B2  call C        C2  score
  A3  call B        B3  .             C3  .
  A4  .
How deep will A(4) go? Type 1 to 6, over, long or pass.
> 3
The computer predicts that A(4) will reach depth 3 and return.
  step  stack
     1  ##....  A1 call B: enters B(4)
     2  ##....  | B1 shrink 1: n = 3
     3  ###...  | B2 call C: enters C(3)
     4  ###...  | | C1 shrink 1: n = 2
     5  ###...  | | C2 score: +1
     6  #.....  A2 shrink 1: n = 3
     7  ##....  A3 call B: enters B(3)
     8  ##....  | B1 shrink 1: n = 2
     9  ###...  | B2 call C: enters C(2)
    10  ###...  | | C1 shrink 1: n = 1
    11  ###...  | | C2 score: +1
Returned: depth 3 + 2 scored = 5 points.
Right! Your stars: 1.

--- Your turn ---
  A(n):             B(n):             C(n):
  A1  call B        B1  shrink 1      C1  shrink 1
  A2  shrink 1      B2  call C        C2  score
  A3  call B        B3  .             C3  .
  A4  .

Points: you 0, computer 5
Your cards:   call A, score, shrink 1, shrink 2, shrink 2
Your numbers: 1 2 3 6   (the computer holds all but one of 5 7 8 9)
Your stars:   1
Insert which card, and where? For example: call A at C3
> call A at C2
  A(n):             B(n):             C(n):
  A1  call B        B1  shrink 1      C1  shrink 1
  A2  shrink 1      B2  call C        C2  call A
  A3  call B        B3  .             C3  score
  A4  .                               C4  .
Run which routine, with which number? For example: A 1 (or back)
> B 3
How deep will B(3) go? Type 1 to 6, over, long or pass.
> 1
The computer predicts that B(3) will reach depth 4 and return.
  step  stack
     1  #.....  B1 shrink 1: n = 2
     2  ##....  B2 call C: enters C(2)
     3  ##....  | C1 shrink 1: n = 1
     4  ###...  | C2 call A: enters A(1)
     5  ####..  | | A1 call B: enters B(1)
     6  ####..  | | | B1 shrink 1: n = 0
     7  ####..  | | | B2 call C: skipped, as n = 0
     8  ###...  | | A2 shrink 1: n = 0
     9  ###...  | | A3 call B: skipped, as n = 0
    10  ##....  | C3 score: +1
Returned: depth 4 + 1 scored = 5 points.
You guessed 1, but the answer was 4.

--- The computer plays call B at B1, then A(7) ---
  A(n):             B(n):             C(n):
  A1  call B        B1  call B        C1  shrink 1
  A2  shrink 1      B2  shrink 1      C2  call A
  A3  call B        B3  call C        C3  score
  A4  .             B4  .             C4  .
How deep will A(7) go? Type 1 to 6, over, long or pass.
> over
The computer predicts that A(7) will reach depth 6 and overflow.
  step  stack
     1  ##....  A1 call B: enters B(7)
     2  ###...  | B1 call B: enters B(7)
     3  ####..  | | B1 call B: enters B(7)
     4  #####.  | | | B1 call B: enters B(7)
     5  ######  | | | | B1 call B: enters B(7)
     6  ######  | | | | | B1 call B: no room for B(7)
STACK OVERFLOW! This is the chain of calls:
  frame 1: A(7) calls B(7) at A1
  frame 2: B(7) calls B(7) at B1
  frame 3: B(7) calls B(7) at B1
  frame 4: B(7) calls B(7) at B1
  frame 5: B(7) calls B(7) at B1
  frame 6: B(7) calls B(7) at B1
  frame 7: B(7) doesn't fit
Right! Your stars: 2.

Depths for this program:
  n     1     2     3     4     5     6     7     8     9
  A  over  over  over  over  over  over  over  over  over
  B  over  over  over  over  over  over  over  over  over
  C     1  over  over  over  over  over  over  over  over
The computer still held 8 9.

The computer forfeits, so you win the round!

Press Enter for the next round.
>

===== Round 3 (rounds won: you 1, computer 1) =====

--- Your turn ---
  A(n):             B(n):             C(n):
  A1  shrink 1      B1  shrink 1      C1  shrink 1
  A2  call B        B2  call C        C2  score
  A3  .             B3  .             C3  .

Points: you 0, computer 0
Your cards:   call A, call B, call C, score, shrink 2
Your numbers: 1 2 6 7   (the computer holds all but one of 3 4 5 8 9)
Your stars:   0
Insert which card, and where? For example: call A at C3
> score at B1
  A(n):             B(n):             C(n):
  A1  shrink 1      B1  score         C1  shrink 1
  A2  call B        B2  shrink 1      C2  score
  A3  .             B3  call C        C3  .
                    B4  .
Run which routine, with which number? For example: A 1 (or back)
> B 6
How deep will B(6) go? Type 1 to 6, over, long or pass.
> 2
The computer predicts that B(6) will reach depth 2 and return.
  step  stack
     1  #.....  B1 score: +1
     2  #.....  B2 shrink 1: n = 5
     3  ##....  B3 call C: enters C(5)
     4  ##....  | C1 shrink 1: n = 4
     5  ##....  | C2 score: +1
Returned: depth 2 + 2 scored = 4 points.
Right! Your stars: 1.

--- The computer plays call B at B3, then B(5) ---
  A(n):             B(n):             C(n):
  A1  shrink 1      B1  score         C1  shrink 1
  A2  call B        B2  shrink 1      C2  score
  A3  .             B3  call B        C3  .
                    B4  call C
                    B5  .
How deep will B(5) go? Type 1 to 6, over, long or pass.
> 5
The computer predicts that B(5) will reach depth 5 and return.
  step  stack
     1  #.....  B1 score: +1
     2  #.....  B2 shrink 1: n = 4
     3  ##....  B3 call B: enters B(4)
     4  ##....  | B1 score: +1
   ...  7 steps left out
    12  #####.  | | | B3 call B: enters B(1)
   ...  12 steps left out
    25  ###...  | | C2 score: +1
    26  ##....  B4 call C: enters C(4)
    27  ##....  | C1 shrink 1: n = 3
    28  ##....  | C2 score: +1
Returned: depth 5 + 9 scored = 14 points.
Right! Your stars: 2.

--- Your turn ---
  A(n):             B(n):             C(n):
  A1  shrink 1      B1  score         C1  shrink 1
  A2  call B        B2  shrink 1      C2  score
  A3  .             B3  call B        C3  .
                    B4  call C
                    B5  .

Points: you 4, computer 14
Your cards:   call A, call B, call C, shrink 2
Your numbers: 1 2 7   (the computer holds all but one of 3 4 8 9)
Your stars:   2
Insert which card, and where? For example: call A at C3
> call A at A2
  A(n):             B(n):             C(n):
  A1  shrink 1      B1  score         C1  shrink 1
  A2  call A        B2  shrink 1      C2  score
  A3  call B        B3  call B        C3  .
  A4  .             B4  call C
                    B5  .
Run which routine, with which number? For example: A 1 (or back)
> B 2
How deep will B(2) go? Type 1 to 6, over, long or pass.
> 2
The computer predicts that B(2) will reach depth 2 and return.
  step  stack
     1  #.....  B1 score: +1
     2  #.....  B2 shrink 1: n = 1
     3  ##....  B3 call B: enters B(1)
     4  ##....  | B1 score: +1
     5  ##....  | B2 shrink 1: n = 0
     6  ##....  | B3 call B: skipped, as n = 0
     7  ##....  | B4 call C: skipped, as n = 0
     8  ##....  B4 call C: enters C(1)
     9  ##....  | C1 shrink 1: n = 0
    10  ##....  | C2 score: +1
Returned: depth 2 + 3 scored = 5 points.
Right! Your stars: 3.

--- The computer plays call C at B1, then B(3) ---
  A(n):             B(n):             C(n):
  A1  shrink 1      B1  call C        C1  shrink 1
  A2  call A        B2  score         C2  score
  A3  call B        B3  shrink 1      C3  .
  A4  .             B4  call B
                    B5  call C
                    B6  .
How deep will B(3) go? Type 1 to 6, over, long or pass.
> 4
The computer predicts that B(3) will reach depth 4 and return.
  step  stack
     1  ##....  B1 call C: enters C(3)
     2  ##....  | C1 shrink 1: n = 2
     3  ##....  | C2 score: +1
     4  #.....  B2 score: +1
   ...  8 steps left out
    13  ####..  | | B1 call C: enters C(1)
   ...  8 steps left out
    22  ###...  | | C2 score: +1
    23  ##....  B5 call C: enters C(2)
    24  ##....  | C1 shrink 1: n = 1
    25  ##....  | C2 score: +1
Returned: depth 4 + 8 scored = 12 points.
Right! Your stars: 4.

--- Your turn ---
  A(n):             B(n):             C(n):
  A1  shrink 1      B1  call C        C1  shrink 1
  A2  call A        B2  score         C2  score
  A3  call B        B3  shrink 1      C3  .
  A4  .             B4  call B
                    B5  call C
                    B6  .

Points: you 9, computer 26
Your cards:   call B, call C, shrink 2
Your numbers: 1 7   (the computer holds all but one of 4 8 9)
Your stars:   4
Insert which card, and where? For example: call B at C3
> shrink 2 at A3
  A(n):             B(n):             C(n):
  A1  shrink 1      B1  call C        C1  shrink 1
  A2  call A        B2  score         C2  score
  A3  shrink 2      B3  shrink 1      C3  .
  A4  call B        B4  call B
  A5  .             B5  call C
                    B6  .
Run which routine, with which number? For example: A 1 (or back)
> B 1
How deep will B(1) go? Type 1 to 6, over, long or pass.
> 2
The computer predicts that B(1) will reach depth 2 and return.
  step  stack
     1  ##....  B1 call C: enters C(1)
     2  ##....  | C1 shrink 1: n = 0
     3  ##....  | C2 score: +1
     4  #.....  B2 score: +1
     5  #.....  B3 shrink 1: n = 0
     6  #.....  B4 call B: skipped, as n = 0
     7  #.....  B5 call C: skipped, as n = 0
Returned: depth 2 + 2 scored = 4 points.
Right! Your stars: 5.

--- The computer plays call A at A1, then C(8) ---
  A(n):             B(n):             C(n):
  A1  call A        B1  call C        C1  shrink 1
  A2  shrink 1      B2  score         C2  score
  A3  call A        B3  shrink 1      C3  .
  A4  shrink 2      B4  call B
  A5  call B        B5  call C
  A6  .             B6  .
How deep will C(8) go? Type 1 to 6, over, long or pass.
> 1
The computer predicts that C(8) will reach depth 1 and return.
  step  stack
     1  #.....  C1 shrink 1: n = 7
     2  #.....  C2 score: +1
Returned: depth 1 + 1 scored = 2 points.
Right! Your stars: 6.

--- Your turn ---
  A(n):             B(n):             C(n):
  A1  call A        B1  call C        C1  shrink 1
  A2  shrink 1      B2  score         C2  score
  A3  call A        B3  shrink 1      C3  .
  A4  shrink 2      B4  call B
  A5  call B        B5  call C
  A6  .             B6  .

Points: you 13, computer 28
Your cards:   call B, call C
Your numbers: 7   (the computer holds all but one of 4 9)
Your stars:   6
Insert which card, and where? For example: call B at C3
> call B at B2
  A(n):             B(n):             C(n):
  A1  call A        B1  call C        C1  shrink 1
  A2  shrink 1      B2  call B        C2  score
  A3  call A        B3  score         C3  .
  A4  shrink 2      B4  shrink 1
  A5  call B        B5  call B
  A6  .             B6  call C
                    B7  .
Run which routine, with which number? For example: A 7 (or back)
> C 7
How deep will C(7) go? Type 1 to 6, over, long or pass.
> 1
The computer predicts that C(7) will reach depth 1 and return.
  step  stack
     1  #.....  C1 shrink 1: n = 6
     2  #.....  C2 score: +1
Returned: depth 1 + 1 scored = 2 points.
Right! Your stars: 7.

--- The computer plays call B at A1, then C(9) ---
  A(n):             B(n):             C(n):
  A1  call B        B1  call C        C1  shrink 1
  A2  call A        B2  call B        C2  score
  A3  shrink 1      B3  score         C3  .
  A4  call A        B4  shrink 1
  A5  shrink 2      B5  call B
  A6  call B        B6  call C
  A7  .             B7  .
How deep will C(9) go? Type 1 to 6, over, long or pass.
> 1
The computer predicts that C(9) will reach depth 1 and return.
  step  stack
     1  #.....  C1 shrink 1: n = 8
     2  #.....  C2 score: +1
Returned: depth 1 + 1 scored = 2 points.
Right! Your stars: 8.

Your stars add 16 points.
Nobody toppled. You win the round on points: you 31, computer 30.

You win the duel! Rounds won: you 2, computer 1.
Right guesses: 16 of 18.
