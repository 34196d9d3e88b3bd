$ tmp/main --seed 15 --learn
To get these deals again, use --seed 15.

===== Round 1 (rounds won: you 0, computer 0) =====

--- Your turn ---
  A(n):             B(n):             C(n):
  A1  shrink 1      B1  shrink 1      C1  shrink 1
  A2  call B        B2  call C        C2  score
  A3  .             B3  .             C3  .

Points: you 0, computer 0
Your cards:   call B, call C, score, score, shrink 2
Your numbers: 2 6 8 9   (the computer holds all but one of 1 3 4 5 7)
Your stars:   0
Insert which card, and where? For example: call B at C3
> shrink 2 at B2
  A(n):             B(n):             C(n):
  A1  shrink 1      B1  shrink 1      C1  shrink 1
  A2  call B        B2  shrink 2      C2  score
  A3  .             B3  call C        C3  .
                    B4  .
Run which routine, with which number? For example: A 2 (or back)
> A 8
How deep will A(8) go? Type 1 to 6, over, long or pass.
> 5
The computer predicts that A(8) will reach depth 3 and return.
  step  stack
     1  #.....  A1 shrink 1: n = 7
     2  ##....  A2 call B: enters B(7)
     3  ##....  | B1 shrink 1: n = 6
     4  ##....  | B2 shrink 2: n = 4
     5  ###...  | B3 call C: enters C(4)
     6  ###...  | | C1 shrink 1: n = 3
     7  ###...  | | C2 score: +1
Returned: depth 3 + 1 scored = 4 points.
You guessed 5, but the answer was 3.

--- The computer plays call A at C1, then C(5) ---
  A(n):             B(n):             C(n):
  A1  shrink 1      B1  shrink 1      C1  call A
  A2  call B        B2  shrink 2      C2  shrink 1
  A3  .             B3  call C        C3  score
                    B4  .             C4  .
How deep will C(5) go? Type 1 to 6, over, long or pass.
> 5
The computer predicts that C(5) will reach depth 5 and return.
  step  stack
     1  ##....  C1 call A: enters A(5)
     2  ##....  | A1 shrink 1: n = 4
     3  ###...  | A2 call B: enters B(4)
     4  ###...  | | B1 shrink 1: n = 3
     5  ###...  | | B2 shrink 2: n = 1
     6  ####..  | | B3 call C: enters C(1)
     7  #####.  | | | C1 call A: enters A(1)
     8  #####.  | | | | A1 shrink 1: n = 0
     9  #####.  | | | | A2 call B: skipped, as n = 0
    10  ####..  | | | C2 shrink 1: n = 0
    11  ####..  | | | C3 score: +1
    12  #.....  C2 shrink 1: n = 4
    13  #.....  C3 score: +1
Returned: depth 5 + 2 scored = 7 points.
Right! Your stars: 1.

--- Your turn ---
  A(n):             B(n):             C(n):
  A1  shrink 1      B1  shrink 1      C1  call A
  A2  call B        B2  shrink 2      C2  shrink 1
  A3  .             B3  call C        C3  score
                    B4  .             C4  .

Points: you 4, computer 7
Your cards:   call B, call C, score, score
Your numbers: 2 6 9   (the computer holds all but one of 1 3 4 7)
Your stars:   1
Insert which card, and where? For example: call B at C3
> call B at A2
  A(n):             B(n):             C(n):
  A1  shrink 1      B1  shrink 1      C1  call A
  A2  call B        B2  shrink 2      C2  shrink 1
  A3  call B        B3  call C        C3  score
  A4  .             B4  .             C4  .
Run which routine, with which number? For example: A 2 (or back)
> A 2
How deep will A(2) go? Type 1 to 6, over, long or pass.
> over
The computer predicts that A(2) will reach depth 6 and overflow.
  step  stack
     1  #.....  A1 shrink 1: n = 1
     2  ##....  A2 call B: enters B(1)
     3  ##....  | B1 shrink 1: n = 0
     4  ##....  | B2 shrink 2: n = -2
     5  ###...  | B3 call C: enters C(-2)
     6  ####..  | | C1 call A: enters A(-2)
     7  ####..  | | | A1 shrink 1: n = -3
     8  #####.  | | | A2 call B: enters B(-3)
     9  #####.  | | | | B1 shrink 1: n = -4
    10  #####.  | | | | B2 shrink 2: n = -6
    11  ######  | | | | B3 call C: enters C(-6)
    12  ######  | | | | | C1 call A: no room for A(-6)
STACK OVERFLOW! This is the chain of calls:
  frame 1: A(2) calls B(1) at A2
  frame 2: B(1) calls C(-2) at B3
  frame 3: C(-2) calls A(-2) at C1
  frame 4: A(-2) calls B(-3) at A2
  frame 5: B(-3) calls C(-6) at B3
  frame 6: C(-6) calls A(-6) at C1
  frame 7: A(-6) doesn't fit
Right! Your stars: 2.
You were trapped: none of your moves was safe.

Depths for this program:
  n     1     2     3     4     5     6     7     8     9
  A     1  over  over     2     4  over  over  long  over
  B  over  over     1     3  over  over     4     6  over
  C     2  over  over     3     5  over  over  long  over
The computer still held 1 4 7.

You forfeit, so the computer wins the round.

Press Enter for the next round.
You leave the duel unfinished.
Right guesses: 2 of 3.
