$ tmp/main --seed 3 --learn
To get these deals again, use --seed 3.

===== Round 1 (rounds won: you 0, computer 0) =====

--- Your turn ---
  A(n):             B(n):             C(n):
  A1  shrink 1      B1  shrink 1      C1  shrink 1
  A2  call B        B2  call C        C2  score
  A3  .             B3  .             C3  .

Points: you 0, computer 0
Your cards:   call C, score, score, shrink 2, shrink 2
Your numbers: 2 3 6 8   (the computer holds all but one of 1 4 5 7 9)
Your stars:   0
Insert which card, and where? For example: call C at C3
> score at C1
  A(n):             B(n):             C(n):
  A1  shrink 1      B1  shrink 1      C1  score
  A2  call B        B2  call C        C2  shrink 1
  A3  .             B3  .             C3  score
                                      C4  .
Run which routine, with which number? For example: A 2 (or back)
> A 2
How deep will A(2) go? Type 1 to 6, over, long or pass.
> 2
The computer predicts that A(2) will reach depth 2 and return.
  step  stack
     1  #.....  A1 shrink 1: n = 1
     2  ##....  A2 call B: enters B(1)
     3  ##....  | B1 shrink 1: n = 0
     4  ##....  | B2 call C: skipped, as n = 0
Returned: depth 2 + 0 scored = 2 points.
Right! Your stars: 1.

--- The computer plays call C at C3, then C(5) ---
  A(n):             B(n):             C(n):
  A1  shrink 1      B1  shrink 1      C1  score
  A2  call B        B2  call C        C2  shrink 1
  A3  .             B3  .             C3  call C
                                      C4  score
                                      C5  .
How deep will C(5) go? Type 1 to 6, over, long or pass.
> 5
The computer predicts that C(5) will reach depth 5 and return.
  step  stack
     1  #.....  C1 score: +1
     2  #.....  C2 shrink 1: n = 4
     3  ##....  C3 call C: enters C(4)
     4  ##....  | C1 score: +1
     5  ##....  | C2 shrink 1: n = 3
     6  ###...  | C3 call C: enters C(3)
     7  ###...  | | C1 score: +1
     8  ###...  | | C2 shrink 1: n = 2
     9  ####..  | | C3 call C: enters C(2)
    10  ####..  | | | C1 score: +1
    11  ####..  | | | C2 shrink 1: n = 1
    12  #####.  | | | C3 call C: enters C(1)
    13  #####.  | | | | C1 score: +1
    14  #####.  | | | | C2 shrink 1: n = 0
    15  #####.  | | | | C3 call C: skipped, as n = 0
    16  #####.  | | | | C4 score: +1
    17  ####..  | | | C4 score: +1
    18  ###...  | | C4 score: +1
    19  ##....  | C4 score: +1
    20  #.....  C4 score: +1
Returned: depth 5 + 10 scored = 15 points.
Right! Your stars: 2.

--- Your turn ---
  A(n):             B(n):             C(n):
  A1  shrink 1      B1  shrink 1      C1  score
  A2  call B        B2  call C        C2  shrink 1
  A3  .             B3  .             C3  call C
                                      C4  score
                                      C5  .

Points: you 2, computer 15
Your cards:   call C, score, shrink 2, shrink 2
Your numbers: 3 6 8   (the computer holds all but one of 1 4 7 9)
Your stars:   2
Insert which card, and where? For example: call C at C3
> erase A1
  A(n):             B(n):             C(n):
  A1  call B        B1  shrink 1      C1  score
  A2  .             B2  call C        C2  shrink 1
                    B3  .             C3  call C
                                      C4  score
                                      C5  .

Points: you 2, computer 15
Your cards:   call C, score, shrink 2, shrink 2
Your numbers: 3 6 8   (the computer holds all but one of 1 4 7 9)
Your stars:   0
Insert which card, and where? For example: call C at C3
> score at C1
  A(n):             B(n):             C(n):
  A1  call B        B1  shrink 1      C1  score
  A2  .             B2  call C        C2  score
                    B3  .             C3  shrink 1
                                      C4  call C
                                      C5  score
                                      C6  .
Run which routine, with which number? For example: A 3 (or back)
> A 3
How deep will A(3) go? Type 1 to 6, over, long or pass.
> 4
The computer predicts that A(3) will reach depth 4 and return.
  step  stack
     1  ##....  A1 call B: enters B(3)
     2  ##....  | B1 shrink 1: n = 2
     3  ###...  | B2 call C: enters C(2)
     4  ###...  | | C1 score: +1
     5  ###...  | | C2 score: +1
     6  ###...  | | C3 shrink 1: n = 1
     7  ####..  | | C4 call C: enters C(1)
     8  ####..  | | | C1 score: +1
     9  ####..  | | | C2 score: +1
    10  ####..  | | | C3 shrink 1: n = 0
    11  ####..  | | | C4 call C: skipped, as n = 0
    12  ####..  | | | C5 score: +1
    13  ###...  | | C5 score: +1
Returned: depth 4 + 6 scored = 10 points.
Right! Your stars: 1.

--- The computer plays call B at C4, then B(4) ---
  A(n):             B(n):             C(n):
  A1  call B        B1  shrink 1      C1  score
  A2  .             B2  call C        C2  score
                    B3  .             C3  shrink 1
                                      C4  call B
                                      C5  call C
                                      C6  score
                                      C7  .
How deep will B(4) go? Type 1 to 6, over, long or pass.
> 4
The computer predicts that B(4) will reach depth 4 and return.
  step  stack
     1  #.....  B1 shrink 1: n = 3
     2  ##....  B2 call C: enters C(3)
     3  ##....  | C1 score: +1
     4  ##....  | C2 score: +1
     5  ##....  | C3 shrink 1: n = 2
     6  ###...  | C4 call B: enters B(2)
     7  ###...  | | B1 shrink 1: n = 1
     8  ####..  | | B2 call C: enters C(1)
     9  ####..  | | | C1 score: +1
    10  ####..  | | | C2 score: +1
    11  ####..  | | | C3 shrink 1: n = 0
    12  ####..  | | | C4 call B: skipped, as n = 0
    13  ####..  | | | C5 call C: skipped, as n = 0
    14  ####..  | | | C6 score: +1
    15  ###...  | C5 call C: enters C(2)
    16  ###...  | | C1 score: +1
    17  ###...  | | C2 score: +1
    18  ###...  | | C3 shrink 1: n = 1
    19  ####..  | | C4 call B: enters B(1)
    20  ####..  | | | B1 shrink 1: n = 0
    21  ####..  | | | B2 call C: skipped, as n = 0
    22  ####..  | | C5 call C: enters C(1)
    23  ####..  | | | C1 score: +1
    24  ####..  | | | C2 score: +1
    25  ####..  | | | C3 shrink 1: n = 0
    26  ####..  | | | C4 call B: skipped, as n = 0
    27  ####..  | | | C5 call C: skipped, as n = 0
    28  ####..  | | | C6 score: +1
    29  ###...  | | C6 score: +1
    30  ##....  | C6 score: +1
Returned: depth 4 + 12 scored = 16 points.
Right! Your stars: 2.

--- Your turn ---
  A(n):             B(n):             C(n):
  A1  call B        B1  shrink 1      C1  score
  A2  .             B2  call C        C2  score
                    B3  .             C3  shrink 1
                                      C4  call B
                                      C5  call C
                                      C6  score
                                      C7  .

Points: you 12, computer 31
Your cards:   call C, shrink 2, shrink 2
Your numbers: 6 8   (the computer holds all but one of 1 7 9)
Your stars:   2
Insert which card, and where? For example: call C at C3
> erase A1
  A(n):             B(n):             C(n):
  A1  .             B1  shrink 1      C1  score
                    B2  call C        C2  score
                    B3  .             C3  shrink 1
                                      C4  call B
                                      C5  call C
                                      C6  score
                                      C7  .

Points: you 12, computer 31
Your cards:   call C, shrink 2, shrink 2
Your numbers: 6 8   (the computer holds all but one of 1 7 9)
Your stars:   0
Insert which card, and where? For example: call C at C3
> shrink 2 at C1
  A(n):             B(n):             C(n):
  A1  .             B1  shrink 1      C1  shrink 2
                    B2  call C        C2  score
                    B3  .             C3  score
                                      C4  shrink 1
                                      C5  call B
                                      C6  call C
                                      C7  score
                                      C8  .
Run which routine, with which number? For example: A 6 (or back)
> A 6
How deep will A(6) go? Type 1 to 6, over, long or pass.
> 1
The computer predicts that A(6) will reach depth 1 and return.
  step  stack
Returned: depth 1 + 0 scored = 1 point.
Right! Your stars: 1.

--- The computer plays call B at B2, then A(9) ---
  A(n):             B(n):             C(n):
  A1  .             B1  shrink 1      C1  shrink 2
                    B2  call B        C2  score
                    B3  call C        C3  score
                    B4  .             C4  shrink 1
                                      C5  call B
                                      C6  call C
                                      C7  score
                                      C8  .
How deep will A(9) go? Type 1 to 6, over, long or pass.
> 1
The computer predicts that A(9) will reach depth 1 and return.
  step  stack
Returned: depth 1 + 0 scored = 1 point.
Right! Your stars: 2.

--- Your turn ---
  A(n):             B(n):             C(n):
  A1  .             B1  shrink 1      C1  shrink 2
                    B2  call B        C2  score
                    B3  call C        C3  score
                    B4  .             C4  shrink 1
                                      C5  call B
                                      C6  call C
                                      C7  score
                                      C8  .

Points: you 13, computer 32
Your cards:   call C, shrink 2
Your numbers: 8   (the computer holds all but one of 1 7)
Your stars:   2
Insert which card, and where? For example: call C at C3
You leave the duel unfinished.
Right guesses: 6 of 6.
