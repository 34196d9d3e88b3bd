import ./machine
import ./program { Card }
import ./samples { by_twos, doubling, program_of }

fn expect_agreement(program: Program) {
  chart = Chart.of(program)
  for routine in Routine.all {
    for number in 1..=highest_number {
      run = machine.run(program, routine, number)
      expect chart.predict(routine, number) == run.outcome
      expect chart.predict(routine, number).depth
        == (run.trace.map(step => step.depth).max() else 1)
    }
  }
}

test "shrinking by two suits only even numbers" {
  chart = Chart.of(by_twos())
  expect [1, 2, 3, 4, 5, 6, 7, 8, 9].filter(number => not chart.predict(:a, number).topples())
    == [2, 4, 6, 8]
}

test "a remembered call that no longer fits in the step limit is worked out again" {
  expect Chart.of(doubling()).predict(:a, 4).steps == 30
  expect_agreement(doubling())
}

test "a depth that lies beyond the step limit isn't predicted" {
  program = program_of(List.filled(10, Card.score) + [:call(:a)])
  expect Chart.of(program).predict(:a, 1)
    == Outcome { ending: :out_of_steps, depth: 3, steps: 30, scored: 28 }
}

test "every prediction matches the run" (a: List<Card>, b: List<Card>, c: List<Card>) {
  expect_agreement(program_of(a, b, c))
}
