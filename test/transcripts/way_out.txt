$ tmp/main --seed 147 --learn
To get these deals again, use --seed 147.

===== Round 1 (rounds won: you 0, computer 0) =====

--- Your turn ---
  A(n):             B(n):             C(n):
  A1  shrink 1      B1  shrink 1      C1  shrink 1
  A2  call B        B2  call C        C2  score
  A3  .             B3  .             C3  .

Points: you 0, computer 0
Your cards:   call A, call B, call C, call C, score
Your numbers: 3 7 8 9   (the computer holds all but one of 1 2 4 5 6)
Your stars:   0
Insert which card, and where? For example: call A at C3
> score at B1
  A(n):             B(n):             C(n):
  A1  shrink 1      B1  score         C1  shrink 1
  A2  call B        B2  shrink 1      C2  score
  A3  .             B3  call C        C3  .
                    B4  .
Run which routine, with which number? For example: A 3 (or back)
> A 3
How deep will A(3) go? Type 1 to 6, over, long or pass.
> 3
The computer predicts that A(3) will reach depth 3 and return.
  step  stack
     1  #.....  A1 shrink 1: n = 2
     2  ##....  A2 call B: enters B(2)
     3  ##....  | B1 score: +1
     4  ##....  | B2 shrink 1: n = 1
     5  ###...  | B3 call C: enters C(1)
     6  ###...  | | C1 shrink 1: n = 0
     7  ###...  | | C2 score: +1
Returned: depth 3 + 2 scored = 5 points.
Right! Your stars: 1.

--- The computer plays call A at C2, then B(5) ---
  A(n):             B(n):             C(n):
  A1  shrink 1      B1  score         C1  shrink 1
  A2  call B        B2  shrink 1      C2  call A
  A3  .             B3  call C        C3  score
                    B4  .             C4  .
How deep will B(5) go? Type 1 to 6, over, long or pass.
> 5
The computer predicts that B(5) will reach depth 5 and return.
  step  stack
     1  #.....  B1 score: +1
     2  #.....  B2 shrink 1: n = 4
     3  ##....  B3 call C: enters C(4)
     4  ##....  | C1 shrink 1: n = 3
     5  ###...  | C2 call A: enters A(3)
     6  ###...  | | A1 shrink 1: n = 2
     7  ####..  | | A2 call B: enters B(2)
     8  ####..  | | | B1 score: +1
     9  ####..  | | | B2 shrink 1: n = 1
    10  #####.  | | | B3 call C: enters C(1)
    11  #####.  | | | | C1 shrink 1: n = 0
    12  #####.  | | | | C2 call A: skipped, as n = 0
    13  #####.  | | | | C3 score: +1
    14  ##....  | C3 score: +1
Returned: depth 5 + 4 scored = 9 points.
Right! Your stars: 2.

--- Your turn ---
  A(n):             B(n):             C(n):
  A1  shrink 1      B1  score         C1  shrink 1
  A2  call B        B2  shrink 1      C2  call A
  A3  .             B3  call C        C3  score
                    B4  .             C4  .

Points: you 5, computer 9
Your cards:   call A, call B, call C, call C
Your numbers: 7 8 9   (the computer holds all but one of 1 2 4 6)
Your stars:   2
Insert which card, and where? For example: call A at C3
> call C at A2
  A(n):             B(n):             C(n):
  A1  shrink 1      B1  score         C1  shrink 1
  A2  call C        B2  shrink 1      C2  call A
  A3  call B        B3  call C        C3  score
  A4  .             B4  .             C4  .
Run which routine, with which number? For example: A 7 (or back)
> A 9
How deep will A(9) go? Type 1 to 6, over, long or pass.
> OVER
The computer predicts that A(9) will reach depth 6 and overflow.
  step  stack
     1  #.....  A1 shrink 1: n = 8
     2  ##....  A2 call C: enters C(8)
     3  ##....  | C1 shrink 1: n = 7
     4  ###...  | C2 call A: enters A(7)
     5  ###...  | | A1 shrink 1: n = 6
     6  ####..  | | A2 call C: enters C(6)
     7  ####..  | | | C1 shrink 1: n = 5
     8  #####.  | | | C2 call A: enters A(5)
     9  #####.  | | | | A1 shrink 1: n = 4
    10  ######  | | | | A2 call C: enters C(4)
    11  ######  | | | | | C1 shrink 1: n = 3
    12  ######  | | | | | C2 call A: no room for A(3)
STACK OVERFLOW! This is the chain of calls:
  frame 1: A(9) calls C(8) at A2
  frame 2: C(8) calls A(7) at C2
  frame 3: A(7) calls C(6) at A2
  frame 4: C(6) calls A(5) at C2
  frame 5: A(5) calls C(4) at A2
  frame 6: C(4) calls A(3) at C2
  frame 7: A(3) doesn't fit
Right! Your stars: 3.
You had a way out: erase A2, call C at B1, then B(7).

Depths for this program:
  n     1     2     3     4     5     6     7     8     9
  A     1     2     3     4  long  long  over  over  over
  B     1     2     3     4     5     6  over  over  over
  C     1     2     3     4     5  long  over  over  over
The computer still held 1 2 4.

You forfeit, so the computer wins the round.

Press Enter for the next round.
> erase A1
The round is over.

Press Enter for the next round.
>

===== Round 2 (rounds won: you 0, computer 1) =====

--- The computer plays call B at C2, then B(6) ---
  A(n):             B(n):             C(n):
  A1  shrink 1      B1  shrink 1      C1  shrink 1
  A2  call B        B2  call C        C2  call B
  A3  .             B3  .             C3  score
                                      C4  .
How deep will B(6) go? Type 1 to 6, over, long or pass.
> 6
The computer predicts that B(6) will reach depth 6 and return.
  step  stack
     1  #.....  B1 shrink 1: n = 5
     2  ##....  B2 call C: enters C(5)
     3  ##....  | C1 shrink 1: n = 4
     4  ###...  | C2 call B: enters B(4)
     5  ###...  | | B1 shrink 1: n = 3
     6  ####..  | | B2 call C: enters C(3)
     7  ####..  | | | C1 shrink 1: n = 2
     8  #####.  | | | C2 call B: enters B(2)
     9  #####.  | | | | B1 shrink 1: n = 1
    10  ######  | | | | B2 call C: enters C(1)
    11  ######  | | | | | C1 shrink 1: n = 0
    12  ######  | | | | | C2 call B: skipped, as n = 0
    13  ######  | | | | | C3 score: +1
    14  ####..  | | | C3 score: +1
    15  ##....  | C3 score: +1
Returned: depth 6 + 3 scored = 9 points.
Right! Your stars: 1.

--- Your turn ---
  A(n):             B(n):             C(n):
  A1  shrink 1      B1  shrink 1      C1  shrink 1
  A2  call B        B2  call C        C2  call B
  A3  .             B3  .             C3  score
                                      C4  .

Points: you 0, computer 9
Your cards:   call C, call C, shrink 1, shrink 1, shrink 1
Your numbers: 1 2 7 9   (the computer holds all but one of 3 4 5 8)
Your stars:   1
Insert which card, and where? For example: call C at C3
You leave the duel unfinished.
Right guesses: 4 of 4.
