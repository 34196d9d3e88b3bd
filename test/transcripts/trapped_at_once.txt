$ tmp/main --seed 25
To get these deals again, use --seed 25.

===== Round 1 (rounds won: you 0, computer 0) =====

--- Your turn ---
  A(n):             B(n):             C(n):
  A1  shrink 1      B1  shrink 1      C1  shrink 1
  A2  call B        B2  call C        C2  score
  A3  .             B3  .             C3  .

Points: you 0, computer 0
Your cards:   call A, score, score, shrink 2, shrink 2
Your numbers: 1 2 7 9   (the computer holds all but one of 3 4 5 6 8)
Insert which card, and where? For example: call A at C3
> call A at A1
  A(n):             B(n):             C(n):
  A1  call A        B1  shrink 1      C1  shrink 1
  A2  shrink 1      B2  call C        C2  score
  A3  call B        B3  .             C3  .
  A4  .
Run which routine, with which number? For example: A 1 (or back)
> A 1
The computer predicts that A(1) will reach depth 6 and overflow.
  step  stack
     1  ##....  A1 call A: enters A(1)
     2  ###...  | A1 call A: enters A(1)
     3  ####..  | | A1 call A: enters A(1)
     4  #####.  | | | A1 call A: enters A(1)
     5  ######  | | | | A1 call A: enters A(1)
     6  ######  | | | | | A1 call A: no room for A(1)
STACK OVERFLOW! This is the chain of calls:
  frame 1: A(1) calls A(1) at A1
  frame 2: A(1) calls A(1) at A1
  frame 3: A(1) calls A(1) at A1
  frame 4: A(1) calls A(1) at A1
  frame 5: A(1) calls A(1) at A1
  frame 6: A(1) calls A(1) at A1
  frame 7: A(1) doesn't fit
You had a way out: call A at B1, then B(2).

Depths for this program:
  n     1     2     3     4     5     6     7     8     9
  A  over  over  over  over  over  over  over  over  over
  B     1     2     2     2     2     2     2     2     2
  C     1     1     1     1     1     1     1     1     1
The computer still held 3 4 5 8.

You forfeit, so the computer wins the round.

Press Enter for the next round.
>

===== Round 2 (rounds won: you 0, computer 1) =====

--- The computer plays call B at C1, then C(3) ---
The computer predicts that C(3) will reach depth 6 and return.
  step  stack
     1  ##....  C1 call B: enters B(3)
     2  ##....  | B1 shrink 1: n = 2
     3  ###...  | B2 call C: enters C(2)
     4  ####..  | | C1 call B: enters B(2)
     5  ####..  | | | B1 shrink 1: n = 1
     6  #####.  | | | B2 call C: enters C(1)
     7  ######  | | | | C1 call B: enters B(1)
     8  ######  | | | | | B1 shrink 1: n = 0
     9  ######  | | | | | B2 call C: skipped, as n = 0
    10  #####.  | | | | C2 shrink 1: n = 0
    11  #####.  | | | | C3 score: +1
    12  ###...  | | C2 shrink 1: n = 1
    13  ###...  | | C3 score: +1
    14  #.....  C2 shrink 1: n = 2
    15  #.....  C3 score: +1
Returned: depth 6 + 3 scored = 9 points.

--- Your turn ---
  A(n):             B(n):             C(n):
  A1  shrink 1      B1  shrink 1      C1  call B
  A2  call B        B2  call C        C2  shrink 1
  A3  .             B3  .             C3  score
                                      C4  .

Points: you 0, computer 9
Your cards:   call A, call B, call C, call C, score
Your numbers: 5 6 8 9   (the computer holds all but one of 1 2 4 7)
Insert which card, and where? For example: call A at C3
> call A at C3
  A(n):             B(n):             C(n):
  A1  shrink 1      B1  shrink 1      C1  call B
  A2  call B        B2  call C        C2  shrink 1
  A3  .             B3  .             C3  call A
                                      C4  score
                                      C5  .
Run which routine, with which number? For example: A 5 (or back)
> A 5
The computer predicts that A(5) will reach depth 6 and overflow.
  step  stack
     1  #.....  A1 shrink 1: n = 4
     2  ##....  A2 call B: enters B(4)
     3  ##....  | B1 shrink 1: n = 3
     4  ###...  | B2 call C: enters C(3)
     5  ####..  | | C1 call B: enters B(3)
     6  ####..  | | | B1 shrink 1: n = 2
     7  #####.  | | | B2 call C: enters C(2)
     8  ######  | | | | C1 call B: enters B(2)
     9  ######  | | | | | B1 shrink 1: n = 1
    10  ######  | | | | | B2 call C: no room for C(1)
STACK OVERFLOW! This is the chain of calls:
  frame 1: A(5) calls B(4) at A2
  frame 2: B(4) calls C(3) at B2
  frame 3: C(3) calls B(3) at C1
  frame 4: B(3) calls C(2) at B2
  frame 5: C(2) calls B(2) at C1
  frame 6: B(2) calls C(1) at B2
  frame 7: C(1) doesn't fit
You were trapped: none of your moves was safe.

Depths for this program:
  n     1     2     3     4     5     6     7     8     9
  A     1     2     4     6  over  over  over  over  over
  B     1     3     5  over  over  over  over  over  over
  C     2     4     6  over  over  over  over  over  over
The computer still held 1 2 7.

You forfeit, so the computer wins the round.

The computer wins the duel. Rounds won: you 0, computer 2.
