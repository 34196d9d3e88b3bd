$ tmp/main --seed 135 --learn
To get these deals again, use --seed 135.

===== Round 1 (rounds won: you 0, computer 0) =====

--- Your turn ---
  A(n):             B(n):             C(n):
  A1  shrink 1      B1  shrink 1      C1  shrink 1
  A2  call B        B2  call C        C2  score
  A3  .             B3  .             C3  .

Points: you 0, computer 0
Your cards:   call B, call B, shrink 1, shrink 1, shrink 2
Your numbers: 5 6 7 8   (the computer holds all but one of 1 2 3 4 9)
Your stars:   0
Insert which card, and where? For example: call B at C3
> shrink 2 at B1
  A(n):             B(n):             C(n):
  A1  shrink 1      B1  shrink 2      C1  shrink 1
  A2  call B        B2  shrink 1      C2  score
  A3  .             B3  call C        C3  .
                    B4  .
Run which routine, with which number? For example: A 5 (or back)
> A 6
How deep will A(6) go? Type 1 to 6, over, long or pass.
> 3
The computer predicts that A(6) will reach depth 3 and return.
  step  stack
     1  #.....  A1 shrink 1: n = 5
     2  ##....  A2 call B: enters B(5)
     3  ##....  | B1 shrink 2: n = 3
     4  ##....  | B2 shrink 1: n = 2
     5  ###...  | B3 call C: enters C(2)
     6  ###...  | | C1 shrink 1: n = 1
     7  ###...  | | C2 score: +1
Returned: depth 3 + 1 scored = 4 points.
Right! Your stars: 1.

--- The computer plays call A at B1, then B(3) ---
  A(n):             B(n):             C(n):
  A1  shrink 1      B1  call A        C1  shrink 1
  A2  call B        B2  shrink 2      C2  score
  A3  .             B3  shrink 1      C3  .
                    B4  call C
                    B5  .
How deep will B(3) go? Type 1 to 6, over, long or pass.
> 6
The computer predicts that B(3) will reach depth 6 and return.
  step  stack
     1  ##....  B1 call A: enters A(3)
     2  ##....  | A1 shrink 1: n = 2
     3  ###...  | A2 call B: enters B(2)
     4  ####..  | | B1 call A: enters A(2)
     5  ####..  | | | A1 shrink 1: n = 1
     6  #####.  | | | A2 call B: enters B(1)
     7  ######  | | | | B1 call A: enters A(1)
     8  ######  | | | | | A1 shrink 1: n = 0
     9  ######  | | | | | A2 call B: skipped, as n = 0
    10  #####.  | | | | B2 shrink 2: n = -1
    11  #####.  | | | | B3 shrink 1: n = -2
    12  ######  | | | | B4 call C: enters C(-2)
    13  ######  | | | | | C1 shrink 1: n = -3
    14  ######  | | | | | C2 score: +1
    15  ###...  | | B2 shrink 2: n = 0
    16  ###...  | | B3 shrink 1: n = -1
    17  ####..  | | B4 call C: enters C(-1)
    18  ####..  | | | C1 shrink 1: n = -2
    19  ####..  | | | C2 score: +1
    20  #.....  B2 shrink 2: n = 1
    21  #.....  B3 shrink 1: n = 0
    22  #.....  B4 call C: skipped, as n = 0
Returned: depth 6 + 2 scored = 8 points.
Right! Your stars: 2.

--- Your turn ---
  A(n):             B(n):             C(n):
  A1  shrink 1      B1  call A        C1  shrink 1
  A2  call B        B2  shrink 2      C2  score
  A3  .             B3  shrink 1      C3  .
                    B4  call C
                    B5  .

Points: you 4, computer 8
Your cards:   call B, call B, shrink 1, shrink 1
Your numbers: 5 7 8   (the computer holds all but one of 1 2 4 9)
Your stars:   2
Insert which card, and where? For example: call B at C3
> shrink 1 at A3
  A(n):             B(n):             C(n):
  A1  shrink 1      B1  call A        C1  shrink 1
  A2  call B        B2  shrink 2      C2  score
  A3  shrink 1      B3  shrink 1      C3  .
  A4  .             B4  call C
                    B5  .
Run which routine, with which number? For example: A 5 (or back)
> C 5
How deep will C(5) go? Type 1 to 6, over, long or pass.
> 5
The computer predicts that C(5) will reach depth 1 and return.
  step  stack
     1  #.....  C1 shrink 1: n = 4
     2  #.....  C2 score: +1
Returned: depth 1 + 1 scored = 2 points.
You guessed 5, but the answer was 1.

--- The computer plays call C at A1, then B(2) ---
  A(n):             B(n):             C(n):
  A1  call C        B1  call A        C1  shrink 1
  A2  shrink 1      B2  shrink 2      C2  score
  A3  call B        B3  shrink 1      C3  .
  A4  shrink 1      B4  call C
  A5  .             B5  .
How deep will B(2) go? Type 1 to 6, over, long or pass.
> 5
The computer predicts that B(2) will reach depth 5 and return.
  step  stack
     1  ##....  B1 call A: enters A(2)
     2  ###...  | A1 call C: enters C(2)
     3  ###...  | | C1 shrink 1: n = 1
     4  ###...  | | C2 score: +1
     5  ##....  | A2 shrink 1: n = 1
     6  ###...  | A3 call B: enters B(1)
     7  ####..  | | B1 call A: enters A(1)
     8  #####.  | | | A1 call C: enters C(1)
     9  #####.  | | | | C1 shrink 1: n = 0
    10  #####.  | | | | C2 score: +1
    11  ####..  | | | A2 shrink 1: n = 0
    12  ####..  | | | A3 call B: skipped, as n = 0
    13  ####..  | | | A4 shrink 1: n = -1
    14  ###...  | | B2 shrink 2: n = -1
    15  ###...  | | B3 shrink 1: n = -2
    16  ####..  | | B4 call C: enters C(-2)
    17  ####..  | | | C1 shrink 1: n = -3
    18  ####..  | | | C2 score: +1
    19  ##....  | A4 shrink 1: n = 0
    20  #.....  B2 shrink 2: n = 0
    21  #.....  B3 shrink 1: n = -1
    22  ##....  B4 call C: enters C(-1)
    23  ##....  | C1 shrink 1: n = -2
    24  ##....  | C2 score: +1
Returned: depth 5 + 4 scored = 9 points.
Right! Your stars: 3.

--- Your turn ---
  A(n):             B(n):             C(n):
  A1  call C        B1  call A        C1  shrink 1
  A2  shrink 1      B2  shrink 2      C2  score
  A3  call B        B3  shrink 1      C3  .
  A4  shrink 1      B4  call C
  A5  .             B5  .

Points: you 6, computer 17
Your cards:   call B, call B, shrink 1
Your numbers: 7 8   (the computer holds all but one of 1 4 9)
Your stars:   3
Insert which card, and where? For example: call B at C3
> shrink 1 at A4
  A(n):             B(n):             C(n):
  A1  call C        B1  call A        C1  shrink 1
  A2  shrink 1      B2  shrink 2      C2  score
  A3  call B        B3  shrink 1      C3  .
  A4  shrink 1      B4  call C
  A5  shrink 1      B5  .
  A6  .
Run which routine, with which number? For example: A 7 (or back)
> C 8
How deep will C(8) go? Type 1 to 6, over, long or pass.
> 1
The computer predicts that C(8) will reach depth 1 and return.
  step  stack
     1  #.....  C1 shrink 1: n = 7
     2  #.....  C2 score: +1
Returned: depth 1 + 1 scored = 2 points.
Right! Your stars: 4.

--- The computer plays score at C1, then C(9) ---
  A(n):             B(n):             C(n):
  A1  call C        B1  call A        C1  score
  A2  shrink 1      B2  shrink 2      C2  shrink 1
  A3  call B        B3  shrink 1      C3  score
  A4  shrink 1      B4  call C        C4  .
  A5  shrink 1      B5  .
  A6  .
How deep will C(9) go? Type 1 to 6, over, long or pass.
> 1
The computer predicts that C(9) will reach depth 1 and return.
  step  stack
     1  #.....  C1 score: +1
     2  #.....  C2 shrink 1: n = 8
     3  #.....  C3 score: +1
Returned: depth 1 + 2 scored = 3 points.
Right! Your stars: 5.

--- Your turn ---
  A(n):             B(n):             C(n):
  A1  call C        B1  call A        C1  score
  A2  shrink 1      B2  shrink 2      C2  shrink 1
  A3  call B        B3  shrink 1      C3  score
  A4  shrink 1      B4  call C        C4  .
  A5  shrink 1      B5  .
  A6  .

Points: you 8, computer 20
Your cards:   call B, call B
Your numbers: 7   (the computer holds all but one of 1 4)
Your stars:   5
Insert which card, and where? For example: call B at C3
> call B at B5
  A(n):             B(n):             C(n):
  A1  call C        B1  call A        C1  score
  A2  shrink 1      B2  shrink 2      C2  shrink 1
  A3  call B        B3  shrink 1      C3  score
  A4  shrink 1      B4  call C        C4  .
  A5  shrink 1      B5  call B
  A6  .             B6  .
Run which routine, with which number? For example: A 7 (or back)
> C 7
How deep will C(7) go? Type 1 to 6, over, long or pass.
> 1
The computer predicts that C(7) will reach depth 1 and return.
  step  stack
     1  #.....  C1 score: +1
     2  #.....  C2 shrink 1: n = 6
     3  #.....  C3 score: +1
Returned: depth 1 + 2 scored = 3 points.
Right! Your stars: 6.

--- The computer plays score at A1, then A(1) ---
  A(n):             B(n):             C(n):
  A1  score         B1  call A        C1  score
  A2  call C        B2  shrink 2      C2  shrink 1
  A3  shrink 1      B3  shrink 1      C3  score
  A4  call B        B4  call C        C4  .
  A5  shrink 1      B5  call B
  A6  shrink 1      B6  .
  A7  .
How deep will A(1) go? Type 1 to 6, over, long or pass.
> 2
The computer predicts that A(1) will reach depth 2 and return.
  step  stack
     1  #.....  A1 score: +1
     2  ##....  A2 call C: enters C(1)
     3  ##....  | C1 score: +1
     4  ##....  | C2 shrink 1: n = 0
     5  ##....  | C3 score: +1
     6  #.....  A3 shrink 1: n = 0
     7  #.....  A4 call B: skipped, as n = 0
     8  #.....  A5 shrink 1: n = -1
     9  #.....  A6 shrink 1: n = -2
Returned: depth 2 + 3 scored = 5 points.
Right! Your stars: 7.

Your stars add 14 points.
Nobody toppled. You win the round on points: you 25, computer 25 (a tie goes to the first player).

Press Enter for the next round.
You leave the duel unfinished.
Right guesses: 7 of 8.
