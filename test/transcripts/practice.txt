$ tmp/main --seed 1 --learn --practice
To get these deals again, use --seed 1.

===== Round 1 (rounds won: you 0, computer 0) =====

--- Your turn ---
  A(n):             B(n):             C(n):
  A1  shrink 1      B1  shrink 1      C1  shrink 1
  A2  call B        B2  call C        C2  score
  A3  .             B3  .             C3  .

Points: you 0, computer 0
Your cards:   call A, call B, call C, score, shrink 1
Your numbers: 3 5 6 9   (the computer holds all but one of 1 2 4 7 8)
Your stars:   0
Insert which card, and where? For example: call A at C3
> depths
Depths for this program:
  n     1     2     3     4     5     6     7     8     9
  A     1     2     3     3     3     3     3     3     3
  B     1     2     2     2     2     2     2     2     2
  C     1     1     1     1     1     1     1     1     1
Insert which card, and where? For example: call A at C3
> call A at A1
  A(n):             B(n):             C(n):
  A1  call A        B1  shrink 1      C1  shrink 1
  A2  shrink 1      B2  call C        C2  score
  A3  call B        B3  .             C3  .
  A4  .
Run which routine, with which number? For example: A 3 (or back)
> A 3
The computer predicts that A(3) will reach depth 6 and overflow.
  step  stack
     1  ##....  A1 call A: enters A(3)
     2  ###...  | A1 call A: enters A(3)
     3  ####..  | | A1 call A: enters A(3)
     4  #####.  | | | A1 call A: enters A(3)
     5  ######  | | | | A1 call A: enters A(3)
     6  ######  | | | | | A1 call A: no room for A(3)
STACK OVERFLOW! This is the chain of calls:
  frame 1: A(3) calls A(3) at A1
  frame 2: A(3) calls A(3) at A1
  frame 3: A(3) calls A(3) at A1
  frame 4: A(3) calls A(3) at A1
  frame 5: A(3) calls A(3) at A1
  frame 6: A(3) calls A(3) at A1
  frame 7: A(3) doesn't fit
You had a way out: call C at C2, then C(6).

Depths for this program:
  n     1     2     3     4     5     6     7     8     9
  A  over  over  over  over  over  over  over  over  over
  B     1     2     2     2     2     2     2     2     2
  C     1     1     1     1     1     1     1     1     1
The computer still held 2 4 7 8.

You forfeit, so the computer wins the round.

Press Enter for the next round.
>

===== Round 2 (rounds won: you 0, computer 1) =====

--- The computer plays call B at C1, then C(3) ---
  A(n):             B(n):             C(n):
  A1  shrink 1      B1  shrink 1      C1  call B
  A2  call B        B2  call C        C2  shrink 1
  A3  .             B3  .             C3  score
                                      C4  .
How deep will C(3) go? Type 1 to 6, over, long or pass.
> long
The computer predicts that C(3) will reach depth 6 and return.
  step  stack
     1  ##....  C1 call B: enters B(3)
     2  ##....  | B1 shrink 1: n = 2
     3  ###...  | B2 call C: enters C(2)
     4  ####..  | | C1 call B: enters B(2)
     5  ####..  | | | B1 shrink 1: n = 1
     6  #####.  | | | B2 call C: enters C(1)
     7  ######  | | | | C1 call B: enters B(1)
     8  ######  | | | | | B1 shrink 1: n = 0
     9  ######  | | | | | B2 call C: skipped, as n = 0
    10  #####.  | | | | C2 shrink 1: n = 0
    11  #####.  | | | | C3 score: +1
    12  ###...  | | C2 shrink 1: n = 1
    13  ###...  | | C3 score: +1
    14  #.....  C2 shrink 1: n = 2
    15  #.....  C3 score: +1
Returned: depth 6 + 3 scored = 9 points.
You guessed long, but the answer was 6.

--- Your turn ---
  A(n):             B(n):             C(n):
  A1  shrink 1      B1  shrink 1      C1  call B
  A2  call B        B2  call C        C2  shrink 1
  A3  .             B3  .             C3  score
                                      C4  .

Points: you 0, computer 9
Your cards:   call A, score, shrink 1, shrink 1, shrink 2
Your numbers: 1 4 6 8   (the computer holds all but one of 2 5 7 9)
Your stars:   0
Insert which card, and where? For example: call A at C3
> call A at A1
  A(n):             B(n):             C(n):
  A1  call A        B1  shrink 1      C1  call B
  A2  shrink 1      B2  call C        C2  shrink 1
  A3  call B        B3  .             C3  score
  A4  .                               C4  .
Run which routine, with which number? For example: A 1 (or back)
> A 1
How deep will A(1) go? Type 1 to 6, over, long or pass.
> 6
The computer predicts that A(1) will reach depth 6 and overflow.
  step  stack
     1  ##....  A1 call A: enters A(1)
     2  ###...  | A1 call A: enters A(1)
     3  ####..  | | A1 call A: enters A(1)
     4  #####.  | | | A1 call A: enters A(1)
     5  ######  | | | | A1 call A: enters A(1)
     6  ######  | | | | | A1 call A: no room for A(1)
STACK OVERFLOW! This is the chain of calls:
  frame 1: A(1) calls A(1) at A1
  frame 2: A(1) calls A(1) at A1
  frame 3: A(1) calls A(1) at A1
  frame 4: A(1) calls A(1) at A1
  frame 5: A(1) calls A(1) at A1
  frame 6: A(1) calls A(1) at A1
  frame 7: A(1) doesn't fit
You guessed 6, but the answer was over.
You had a way out: score at B1, then A(4).

Depths for this program:
  n     1     2     3     4     5     6     7     8     9
  A  over  over  over  over  over  over  over  over  over
  B     1     3     5  over  over  over  over  over  over
  C     2     4     6  over  over  over  over  over  over
The computer still held 2 7 9.

You forfeit, so the computer wins the round.

The computer wins the duel. Rounds won: you 0, computer 2.
Right guesses: 0 of 2.
