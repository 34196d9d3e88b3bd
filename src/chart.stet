// The computer's predictions. It never runs the machine: it works out what each call comes to from
// the calls that it makes, and remembers each answer for the next call that needs it.
import ./outcome { Number, Outcome, highest_number, stack_limit, step_limit }
import ./program { Program, Routine }

// What a run would come to, for each routine and number.
pub type Chart { outcomes: Map<(Routine, Int), Outcome> }

// `room` is how many frames the stack has for this call, counting its own.
data Call { routine: Routine, counter: Int, room: Int }

pub fn Chart.of(program: Program) -> Chart {
  var known = Map<Call, Outcome>(), outcomes = Map<(Routine, Int), Outcome>()
  for routine in Routine.all {
    for number in 1..=highest_number {
      call = Call { routine, counter: number, room: stack_limit }
      outcomes[(routine, number)] = look_up(program, call, step_limit, edit known)
    }
  }

  Chart { outcomes }
}

pub fn Chart.predict(self, routine: Routine, number: Number) -> Outcome {
  @outcomes.get((routine, number)) else panic("a chart has every routine and number")
}

// An answer that the step limit cut short depends on the budget, so it's never kept, and one that's
// kept is only used where the budget covers it.
fn look_up(program: Program, call: Call, budget: Int, edit known: Map<Call, Outcome>) -> Outcome {
  if known.get(call) is some(kept) and kept.steps <= budget { return kept }
  outcome = work_out(program, call, budget, edit known)
  if outcome.ending != :out_of_steps { known[call] = outcome }
  outcome
}

fn work_out(program: Program, call: Call, budget: Int, edit known: Map<Call, Outcome>) -> Outcome {
  var total = Outcome { ending: :returned, depth: 1, steps: 0, scored: 0 }
  var counter = call.counter
  for card in program.cards(call.routine) {
    if total.steps == budget { return Outcome { ..total, ending: :out_of_steps } }
    total.steps += 1
    match card {
      :score => total.scored += 1
      :shrink(amount) => counter -= amount
      :call(_) if counter == 0 => {}
      :call(_) if call.room == 1 => total.ending = :overflowed
      :call(routine) => {
        callee = Call { routine, counter, room: call.room - 1 }
        total = after_call(total, look_up(program, callee, budget - total.steps, edit known))
      }
    }

    if total.topples() { return total }
  }

  total
}

fn after_call(caller: Outcome, callee: Outcome) -> Outcome {
  Outcome {
    ending: callee.ending,
    depth: max(caller.depth, callee.depth + 1),
    steps: caller.steps + callee.steps,
    scored: caller.scored + callee.scored,
  }
}
