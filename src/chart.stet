// The computer's predictions. It never runs the machine: it works out what each call comes to from
// the calls that it makes, and remembers each answer for the next call that needs it.
import ./machine
import ./meaning { Course, course_of, followed_by, from_line, whole_run }
import ./outcome { Number, Outcome, highest_number, stack_limit, step_limit }
import ./program { Program, Routine }

// What a run would come to, for each routine and number.
pub type Chart { pub readonly program: Program, outcomes: Map<(Routine, Int), Outcome> }
  claim every start, outcome in @outcomes {
    course_of(outcome) == whole_run(@program, start.0, start.1)
  }
  claim every routine: Routine {
    every number: Number { @outcomes.has((routine, number)) }
  }

// `room` is how many frames the stack has for this call, counting its own.
data Call { routine: Routine, counter: Int, room: Int }

pub fn Chart.of(program: Program) -> Chart {
  claim terminates
  claim result.program == program

  var known = Map<Call, Outcome>(), outcomes = Map<(Routine, Int), Outcome>()
  for routine in Routine.all {
    invariant every start, outcome in outcomes {
      course_of(outcome) == whole_run(program, start.0, start.1)
    }

    for number in 1..highest_number + 1 {
      call = Call { routine, counter: number, room: stack_limit }
      outcomes[(routine, number)] = look_up(program, call, step_limit, edit known)
    }
  }

  Chart { program, outcomes }
}

pub fn Chart.predict(self, routine: Routine, number: Number) -> Outcome {
  claim course_of(result) == whole_run(@program, routine, number)

  @outcomes.get((routine, number)) else panic("a chart has every routine and number")
}

// A prediction is exactly what the run comes to, and its depth is the greatest in the run's trace.
pub proof fn predictions_come_true(chart: Chart, routine: Routine, number: Number) {
  claim if chart.predict(routine, number) returns predicted {
    predicted == machine.run(chart.program, routine, number).outcome
      and predicted.depth == machine.deepest(machine.run(chart.program, routine, number).trace)
  }
}

// An answer that the step limit cut short depends on the budget, so it's never kept, and one that's
// kept is only used where the budget covers it.
fn look_up(program: Program, call: Call, budget: Int, edit known: Map<Call, Outcome>) -> Outcome {
  proved require call.room >= 1 and budget >= 0 and is_sound(program, known)
  proved require cannot_underflow(call.counter, budget)
  claim course_of(result) == course(program, call, budget)
  claim is_sound(program, known)

  if known.get(call) is some(kept) and kept.steps <= budget {
    proof same_course(program, call, kept.steps, budget)
    return kept
  }

  outcome = work_out(program, call, budget, edit known)
  if outcome.ending != :out_of_steps {
    proof same_course(program, call, budget, outcome.steps)
    known[call] = outcome
  }

  outcome
}

fn work_out(program: Program, call: Call, budget: Int, edit known: Map<Call, Outcome>) -> Outcome {
  proved require call.room >= 1 and budget >= 0 and is_sound(program, known)
  proved require cannot_underflow(call.counter, budget)
  claim course_of(result) == course(program, call, budget)
  claim is_sound(program, known)

  var total = Outcome { ending: :returned, depth: 1, steps: 0, scored: 0 }
  var counter = call.counter
  for line, card in program.cards(call.routine) {
    invariant total.ending == :returned and total.depth >= 1 and 0 <= total.steps <= budget
    invariant course(program, call, budget) == followed_by(
      course_of(total),
      from_line(program, call.routine, line, counter, call.room, budget - total.steps),
    )

    if total.steps == budget { return Outcome { ..total, ending: :out_of_steps } }
    total.steps += 1
    match card {
      :score => total.scored += 1
      :shrink(amount) => counter -= amount
      :call(_) if counter == 0 => {}
      :call(_) if call.room == 1 => total.ending = :overflowed
      :call(routine) => {
        callee = Call { routine, counter, room: call.room - 1 }
        total = after_call(total, look_up(program, callee, budget - total.steps, edit known))
      }
    }

    if total.topples() { return total }
  }

  total
}

fn after_call(caller: Outcome, callee: Outcome) -> Outcome {
  Outcome {
    ending: callee.ending,
    depth: max(caller.depth, callee.depth + 1),
    steps: caller.steps + callee.steps,
    scored: caller.scored + callee.scored,
  }
}

spec fn course(program: Program, call: Call, budget: Int) -> Course {
  from_line(program, call.routine, 0, call.counter, call.room, budget)
}

// A step takes at most 2 from a counter, so the steps that are left can't take this one far.
spec fn cannot_underflow(counter: Int, budget: Int) -> Bool {
  counter - 2 * budget >= -2 * step_limit
}

// Each answer that's kept is right, and wasn't cut short.
spec fn is_sound(program: Program, known: Map<Call, Outcome>) -> Bool {
  every call, kept in known {
    kept.ending != :out_of_steps and course_of(kept) == course(program, call, kept.steps)
  }
}

proof fn same_course(program: Program, call: Call, budget: Int, other: Int) {
  require course(program, call, budget).ending != :out_of_steps
  require course(program, call, budget).steps <= other
  claim course(program, call, other) == course(program, call, budget)

  meaning.spare_steps_change_nothing(
    program,
    call.routine,
    0,
    call.counter,
    call.room,
    budget,
    other,
  )
}
