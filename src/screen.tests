import ./computer
import ./program { Card }
import ./samples { doubling, program_of }

fn report(program: Program, routine: Routine, number: Number, is_short: Bool = false) -> Text {
  run_report(program, machine.run(program, routine, number), Folding.new(is_short))
}

test "routines of different lengths are listed side by side" {
  expect listing(Program.starter().with_card(:call(:a), Place { routine: :b, line: 1 })) == """
      A(n):             B(n):             C(n):
      A1  shrink 1      B1  shrink 1      C1  shrink 1
      A2  call B        B2  call A        C2  score
      A3  .             B3  call C        C3  .
                        B4  .
    """
}

test "a trace shows each card in its frame" {
  expect report(program_of([:shrink(1), :call(:a), :score]), :a, 2) == """
      step  stack
         1  #.....  A1 shrink 1: n = 1
         2  ##....  A2 call A: enters A(1)
         3  ##....  | A1 shrink 1: n = 0
         4  ##....  | A2 call A: skipped, as n = 0
         5  ##....  | A3 score: +1
         6  #.....  A3 score: +1
    Returned: depth 2 + 2 scored = 4 points.
    """
}

test "an overflow shows its chain, without the calls that returned" {
  program = program_of([:call(:c), :shrink(2), :call(:b)], [:call(:a)], [])
  expect report(program, :b, 3) == """
      step  stack
         1  ##....  B1 call A: enters A(3)
         2  ###...  | A1 call C: enters C(3)
         3  ##....  | A2 shrink 2: n = 1
         4  ###...  | A3 call B: enters B(1)
         5  ####..  | | B1 call A: enters A(1)
         6  #####.  | | | A1 call C: enters C(1)
         7  ####..  | | | A2 shrink 2: n = -1
         8  #####.  | | | A3 call B: enters B(-1)
         9  ######  | | | | B1 call A: enters A(-1)
        10  ######  | | | | | A1 call C: no room for C(-1)
    STACK OVERFLOW! This is the chain of calls:
      frame 1: B(3) calls A(3) at B1
      frame 2: A(3) calls B(1) at A3
      frame 3: B(1) calls A(1) at B1
      frame 4: A(1) calls B(-1) at A3
      frame 5: B(-1) calls A(-1) at B1
      frame 6: A(-1) calls C(-1) at A1
      frame 7: C(-1) doesn't fit
    """
}

expect report(doubling(), :a, 4)
  .ends_with("TOO LONG! The run reached depth 4, and isn't done after 30 steps.")

test "a folded trace keeps the step that shows its depth" {
  program = program_of(List.filled(5, Card.score) + [:call(:b)] + List.filled(7, Card.shrink(1)))
  expect report(program, :a, 9, is_short: true) == """
      step  stack
         1  #.....  A1 score: +1
         2  #.....  A2 score: +1
         3  #.....  A3 score: +1
         4  #.....  A4 score: +1
       ...  1 step left out
         6  ##....  A6 call B: enters B(9)
       ...  3 steps left out
        10  #.....  A10 shrink 1: n = 5
        11  #.....  A11 shrink 1: n = 4
        12  #.....  A12 shrink 1: n = 3
        13  #.....  A13 shrink 1: n = 2
    Returned: depth 2 + 5 scored = 7 points.
    """
}

test "the printed gauge peaks at the run's depth" (
  a: List<Card>,
  b: List<Card>,
  c: List<Card>,
  number: Number,
) {
  program = program_of(a + [:score], b, c)
  peak = report(program, :a, number, each(false, true)).lines().map(line => line.count("#")).max()
  expect peak == machine.run(program, :a, number).outcome.depth
}

test "the depths show which numbers each routine topples on" {
  program = program_of([:shrink(2), :call(:a)], [:shrink(1), :call(:b), :call(:b)], [:score])
  expect depths(Chart.of(program)) == """
    Depths for this program:
      n     1     2     3     4     5     6     7     8     9
      A  over     1  over     2  over     3  over     4  over
      B     1     2     3  long  long  long  over  over  over
      C     1     1     1     1     1     1     1     1     1
    """
}

test "a player with no safe move is told so" {
  program = program_of([:call(:a)], [:call(:a)], [:call(:a)])
  hand = round.Hand { cards: [:score], numbers: [3] }
  expect way_out(computer.way_out(View { program, hand, unseen: [1], is_last_turn: true }))
    == "You were trapped: none of your moves was safe."
}

test "the prompt's example is C3, or the last place of a shorter C" {
  (size, place) = each((0, "C1"), (1, "C2"), (2, "C3"), (3, "C3"))
  program = program_of([], [], List.filled(size, Card.score))
  hand = round.Hand { cards: [:score], numbers: [3] }
  expect insertion_prompt(View { program, hand, unseen: [1], is_last_turn: false })
    == "Insert which card, and where? For example: score at {place}"
}

test "the rules state both limits, and fit in 80 columns" {
  text = rules(each(false, true))
  expect text.contains("6 frames") and text.contains("30 steps")
  expect text.lines().all(line => line.size <= 80)
}

expect rules(true) == rules(false) + """


  Before each run, yours or the computer's, guess its depth if it returns, or
  else say over (it overflows) or long (it runs too long). A right guess earns
  you a star. If nobody topples, each star that you have left adds 2 points.

    erase B2       spends 2 stars to take that card out, before you insert one
  """
