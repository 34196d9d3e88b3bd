import ./samples { by_twos, doubling, program_of }

fn chain(result: Run) -> Text {
  result.stack.map(frame => "{frame.routine}({frame.argument}):{frame.done}").join(" ")
}

test "a run scores its depth and its score cards" {
  result = run(Program.starter(), :a, 5)
  expect result.outcome == Outcome { ending: :returned, depth: 3, steps: 6, scored: 1 }
  expect result.outcome.points() == 4
  expect result.trace.map(step => "{step.place}") == ["A1", "A2", "B1", "B2", "C1", "C2"]
  expect result.stack.is_empty()
}

test "a call is skipped at exactly 0, and the cards below it still run" {
  program = program_of([:shrink(1), :call(:a), :score])
  expect run(program, :a, 1).outcome == Outcome { ending: :returned, depth: 1, steps: 3, scored: 1 }
}

test "a routine shrinks its own counter, and not its caller's" {
  result = run(program_of([:call(:b), :score], [:shrink(2)]), :a, 7)
  expect result.trace.map(step => step.counter) == [7, 5, 7]
}

test "six frames fit, and a seventh overflows" {
  countdown = program_of([:shrink(1), :call(:a)])
  expect run(countdown, :a, 6).outcome.points() == 6
  expect run(countdown, :a, 7).outcome
    == Outcome { ending: :overflowed, depth: 6, steps: 12, scored: 0 }
  expect run(countdown, :a, 7).outcome.points() == 0
}

test "a counter that shrinks past 0 misses the base case" {
  expect run(by_twos(), :a, 8).outcome.depth == 4
  expect chain(run(by_twos(), :a, 3)) == "A(3):2 A(1):2 A(-1):2 A(-3):2 A(-5):2 A(-7):2"
}

test "the chain leaves out calls that have returned" {
  program = program_of([:call(:c), :shrink(1), :call(:b)], [:call(:b)], [:score])
  expect chain(run(program, :a, 4)) == "A(4):3 B(3):1 B(3):1 B(3):1 B(3):1 B(3):1"
}

test "thirty steps fit, and a thirty-first doesn't" {
  expect run(program_of(List.filled(30, Card.score)), :a, 1).outcome.points() == 31
  expect run(program_of(List.filled(31, Card.score)), :a, 1).outcome
    == Outcome { ending: :out_of_steps, depth: 1, steps: 30, scored: 30 }
  expect run(doubling(), :a, 4).outcome.ending == :out_of_steps
}

test "when both limits are near, the first to be broken ends the run" {
  expect run(program_of(List.filled(4, Card.score) + [:call(:a)]), :a, 1).outcome
    == Outcome { ending: :overflowed, depth: 6, steps: 30, scored: 24 }
  expect run(program_of(List.filled(5, Card.score) + [:call(:a)]), :a, 1).outcome
    == Outcome { ending: :out_of_steps, depth: 6, steps: 30, scored: 25 }
}

// A plain version of a run, by recursion. It returns the chain from this call down to the overflow,
// or none if there's no overflow below it within the steps that are left.
fn plain_chain(
  program: Program,
  routine: Routine,
  argument: Int,
  depth: Int,
  edit steps_left: Int,
) -> Text? {
  var counter = argument
  for line, card in program.cards(routine) {
    if steps_left == 0 { return none }
    steps_left -= 1
    if card is :shrink(amount) { counter -= amount }
    if card is :call(callee) and counter != 0 {
      link = "{routine}({argument}):{line + 1}"
      if depth == 6 { return link }
      if plain_chain(program, callee, counter, depth + 1, edit steps_left) is some(rest) {
        return "{link} {rest}"
      }
    }
  }

  none
}

test "an overflow's chain is the first that a plain recursion meets" (
  a: List<Card>,
  b: List<Card>,
  c: List<Card>,
  number: Number,
) {
  program = program_of(a, b, c)
  for routine in Routine.all {
    result = run(program, routine, number)
    var steps_left = 30
    expected = plain_chain(program, routine, number, 1, edit steps_left)
    expect (result.outcome.ending == :overflowed) == (expected is not none)
    if expected is some(links) { expect chain(result) == links }
  }
}
