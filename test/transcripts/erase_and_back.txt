$ tmp/main --seed 147 --learn
To get these deals again, use --seed 147.

===== Round 1 (rounds won: you 0, computer 0) =====

--- Your turn ---
  A(n):             B(n):             C(n):
  A1  shrink 1      B1  shrink 1      C1  shrink 1
  A2  call B        B2  call C        C2  score
  A3  .             B3  .             C3  .

Points: you 0, computer 0
Your cards:   call A, call B, call C, call C, score
Your numbers: 3 7 8 9   (the computer holds all but one of 1 2 4 5 6)
Your stars:   0
Insert which card, and where? For example: call A at C3
> erase A1
Erasing takes 2 stars.
Insert which card, and where? For example: call A at C3
> erase A3
There's no card at A3.
Insert which card, and where? For example: call A at C3
> score at B1
  A(n):             B(n):             C(n):
  A1  shrink 1      B1  score         C1  shrink 1
  A2  call B        B2  shrink 1      C2  score
  A3  .             B3  call C        C3  .
                    B4  .
Run which routine, with which number? For example: A 3 (or back)
> erase A1
Erase before you insert.
Run which routine, with which number? For example: A 3 (or back)
> A 3
How deep will A(3) go? Type 1 to 6, over, long or pass.
> 3
The computer predicts that A(3) will reach depth 3 and return.
  step  stack
     1  #.....  A1 shrink 1: n = 2
     2  ##....  A2 call B: enters B(2)
     3  ##....  | B1 score: +1
     4  ##....  | B2 shrink 1: n = 1
     5  ###...  | B3 call C: enters C(1)
     6  ###...  | | C1 shrink 1: n = 0
     7  ###...  | | C2 score: +1
Returned: depth 3 + 2 scored = 5 points.
Right! Your stars: 1.

--- The computer plays call A at C2, then B(5) ---
  A(n):             B(n):             C(n):
  A1  shrink 1      B1  score         C1  shrink 1
  A2  call B        B2  shrink 1      C2  call A
  A3  .             B3  call C        C3  score
                    B4  .             C4  .
How deep will B(5) go? Type 1 to 6, over, long or pass.
> 5
The computer predicts that B(5) will reach depth 5 and return.
  step  stack
     1  #.....  B1 score: +1
     2  #.....  B2 shrink 1: n = 4
     3  ##....  B3 call C: enters C(4)
     4  ##....  | C1 shrink 1: n = 3
     5  ###...  | C2 call A: enters A(3)
     6  ###...  | | A1 shrink 1: n = 2
     7  ####..  | | A2 call B: enters B(2)
     8  ####..  | | | B1 score: +1
     9  ####..  | | | B2 shrink 1: n = 1
    10  #####.  | | | B3 call C: enters C(1)
    11  #####.  | | | | C1 shrink 1: n = 0
    12  #####.  | | | | C2 call A: skipped, as n = 0
    13  #####.  | | | | C3 score: +1
    14  ##....  | C3 score: +1
Returned: depth 5 + 4 scored = 9 points.
Right! Your stars: 2.

--- Your turn ---
  A(n):             B(n):             C(n):
  A1  shrink 1      B1  score         C1  shrink 1
  A2  call B        B2  shrink 1      C2  call A
  A3  .             B3  call C        C3  score
                    B4  .             C4  .

Points: you 5, computer 9
Your cards:   call A, call B, call C, call C
Your numbers: 7 8 9   (the computer holds all but one of 1 2 4 6)
Your stars:   2
Insert which card, and where? For example: call A at C3
> erase B1
  A(n):             B(n):             C(n):
  A1  shrink 1      B1  shrink 1      C1  shrink 1
  A2  call B        B2  call C        C2  call A
  A3  .             B3  .             C3  score
                                      C4  .

Points: you 5, computer 9
Your cards:   call A, call B, call C, call C
Your numbers: 7 8 9   (the computer holds all but one of 1 2 4 6)
Your stars:   0
Insert which card, and where? For example: call A at C3
> erase A1
It's one erasure a turn.
Insert which card, and where? For example: call A at C3
> back
  A(n):             B(n):             C(n):
  A1  shrink 1      B1  score         C1  shrink 1
  A2  call B        B2  shrink 1      C2  call A
  A3  .             B3  call C        C3  score
                    B4  .             C4  .

Points: you 5, computer 9
Your cards:   call A, call B, call C, call C
Your numbers: 7 8 9   (the computer holds all but one of 1 2 4 6)
Your stars:   2
Insert which card, and where? For example: call A at C3
> erase B1
  A(n):             B(n):             C(n):
  A1  shrink 1      B1  shrink 1      C1  shrink 1
  A2  call B        B2  call C        C2  call A
  A3  .             B3  .             C3  score
                                      C4  .

Points: you 5, computer 9
Your cards:   call A, call B, call C, call C
Your numbers: 7 8 9   (the computer holds all but one of 1 2 4 6)
Your stars:   0
Insert which card, and where? For example: call A at C3
> call A at A1
  A(n):             B(n):             C(n):
  A1  call A        B1  shrink 1      C1  shrink 1
  A2  shrink 1      B2  call C        C2  call A
  A3  call B        B3  .             C3  score
  A4  .                               C4  .
Run which routine, with which number? For example: A 7 (or back)
> back
  A(n):             B(n):             C(n):
  A1  shrink 1      B1  score         C1  shrink 1
  A2  call B        B2  shrink 1      C2  call A
  A3  .             B3  call C        C3  score
                    B4  .             C4  .

Points: you 5, computer 9
Your cards:   call A, call B, call C, call C
Your numbers: 7 8 9   (the computer holds all but one of 1 2 4 6)
Your stars:   2
Insert which card, and where? For example: call A at C3
> quit
You leave the duel unfinished.
Right guesses: 2 of 2.
