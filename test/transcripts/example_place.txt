$ tmp/main --seed 168 --learn
To get these deals again, use --seed 168.

===== Round 1 (rounds won: you 0, computer 0) =====

--- Your turn ---
  A(n):             B(n):             C(n):
  A1  shrink 1      B1  shrink 1      C1  shrink 1
  A2  call B        B2  call C        C2  score
  A3  .             B3  .             C3  .

Points: you 0, computer 0
Your cards:   call B, score, score, shrink 1, shrink 1
Your numbers: 1 3 4 5   (the computer holds all but one of 2 6 7 8 9)
Your stars:   0
Insert which card, and where? For example: call B at C3
> call B at B1
  A(n):             B(n):             C(n):
  A1  shrink 1      B1  call B        C1  shrink 1
  A2  call B        B2  shrink 1      C2  score
  A3  .             B3  call C        C3  .
                    B4  .
Run which routine, with which number? For example: A 1 (or back)
> C 3
How deep will C(3) go? Type 1 to 6, over, long or pass.
> 1
The computer predicts that C(3) will reach depth 1 and return.
  step  stack
     1  #.....  C1 shrink 1: n = 2
     2  #.....  C2 score: +1
Returned: depth 1 + 1 scored = 2 points.
Right! Your stars: 1.

--- The computer plays call A at A1, then C(6) ---
  A(n):             B(n):             C(n):
  A1  call A        B1  call B        C1  shrink 1
  A2  shrink 1      B2  shrink 1      C2  score
  A3  call B        B3  call C        C3  .
  A4  .             B4  .
How deep will C(6) go? Type 1 to 6, over, long or pass.
> 1
The computer predicts that C(6) will reach depth 1 and return.
  step  stack
     1  #.....  C1 shrink 1: n = 5
     2  #.....  C2 score: +1
Returned: depth 1 + 1 scored = 2 points.
Right! Your stars: 2.

--- Your turn ---
  A(n):             B(n):             C(n):
  A1  call A        B1  call B        C1  shrink 1
  A2  shrink 1      B2  shrink 1      C2  score
  A3  call B        B3  call C        C3  .
  A4  .             B4  .

Points: you 2, computer 2
Your cards:   score, score, shrink 1, shrink 1
Your numbers: 1 4 5   (the computer holds all but one of 2 7 8 9)
Your stars:   2
Insert which card, and where? For example: score at C3
> back
Insert a card first.
Insert which card, and where? For example: score at C3
> erase C1
  A(n):             B(n):             C(n):
  A1  call A        B1  call B        C1  score
  A2  shrink 1      B2  shrink 1      C2  .
  A3  call B        B3  call C
  A4  .             B4  .

Points: you 2, computer 2
Your cards:   score, score, shrink 1, shrink 1
Your numbers: 1 4 5   (the computer holds all but one of 2 7 8 9)
Your stars:   0
Insert which card, and where? For example: score at C2
> back
  A(n):             B(n):             C(n):
  A1  call A        B1  call B        C1  shrink 1
  A2  shrink 1      B2  shrink 1      C2  score
  A3  call B        B3  call C        C3  .
  A4  .             B4  .

Points: you 2, computer 2
Your cards:   score, score, shrink 1, shrink 1
Your numbers: 1 4 5   (the computer holds all but one of 2 7 8 9)
Your stars:   2
Insert which card, and where? For example: score at C3
> erase C1
  A(n):             B(n):             C(n):
  A1  call A        B1  call B        C1  score
  A2  shrink 1      B2  shrink 1      C2  .
  A3  call B        B3  call C
  A4  .             B4  .

Points: you 2, computer 2
Your cards:   score, score, shrink 1, shrink 1
Your numbers: 1 4 5   (the computer holds all but one of 2 7 8 9)
Your stars:   0
Insert which card, and where? For example: score at C2
> shrink 1 at A3
  A(n):             B(n):             C(n):
  A1  call A        B1  call B        C1  score
  A2  shrink 1      B2  shrink 1      C2  .
  A3  shrink 1      B3  call C
  A4  call B        B4  .
  A5  .
Run which routine, with which number? For example: A 1 (or back)
> C 1
How deep will C(1) go? Type 1 to 6, over, long or pass.
> 1
The computer predicts that C(1) will reach depth 1 and return.
  step  stack
     1  #.....  C1 score: +1
Returned: depth 1 + 1 scored = 2 points.
Right! Your stars: 1.

--- The computer plays call A at A1, then C(7) ---
  A(n):             B(n):             C(n):
  A1  call A        B1  call B        C1  score
  A2  call A        B2  shrink 1      C2  .
  A3  shrink 1      B3  call C
  A4  shrink 1      B4  .
  A5  call B
  A6  .
How deep will C(7) go? Type 1 to 6, over, long or pass.
> 1
The computer predicts that C(7) will reach depth 1 and return.
  step  stack
     1  #.....  C1 score: +1
Returned: depth 1 + 1 scored = 2 points.
Right! Your stars: 2.

--- Your turn ---
  A(n):             B(n):             C(n):
  A1  call A        B1  call B        C1  score
  A2  call A        B2  shrink 1      C2  .
  A3  shrink 1      B3  call C
  A4  shrink 1      B4  .
  A5  call B
  A6  .

Points: you 4, computer 4
Your cards:   score, score, shrink 1
Your numbers: 4 5   (the computer holds all but one of 2 8 9)
Your stars:   2
Insert which card, and where? For example: score at C2
> erase C1
  A(n):             B(n):             C(n):
  A1  call A        B1  call B        C1  .
  A2  call A        B2  shrink 1
  A3  shrink 1      B3  call C
  A4  shrink 1      B4  .
  A5  call B
  A6  .

Points: you 4, computer 4
Your cards:   score, score, shrink 1
Your numbers: 4 5   (the computer holds all but one of 2 8 9)
Your stars:   0
Insert which card, and where? For example: score at C1
> quit
You leave the duel unfinished.
Right guesses: 4 of 4.
