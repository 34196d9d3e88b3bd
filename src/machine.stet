// Runs a routine one card at a time, on a real stack, and records each step.
import ./outcome { Ending, Number, Outcome, stack_limit, step_limit }
import ./program { Card, Place, Program, Routine }

// A call that hasn't returned. Its counter began as `argument`, and it has done `done` cards.
pub data Frame { routine: Routine, argument: Int, counter: Int, done: Size }

// A card that was carried out, with its frame's counter and the stack's depth just afterward.
pub data Step { place: Place, card: Card, counter: Int, depth: Int }

// `stack` is as the run left it, outermost call first. After an overflow it's the chain of calls.
pub data Run { outcome: Outcome, trace: List<Step>, stack: List<Frame> }

pub fn run(program: Program, routine: Routine, number: Number) -> Run {
  var stack: List<Frame> = [Frame.new(routine, number)]
  var trace = List<Step>()
  var outcome = Outcome { ending: :returned, depth: 1, steps: 0, scored: 0 }
  while outcome.ending == :returned and stack.size > 0 {
    top = stack[stack.size - 1]
    if top.done == program.cards(top.routine).size {
      _ = stack.pop()
    } else if outcome.steps == step_limit {
      outcome.ending = :out_of_steps
    } else {
      trace.push(take_step(program, edit stack, edit outcome))
    }
  }

  Run { outcome, trace, stack }
}

fn Frame.new(routine: Routine, argument: Int) -> Frame {
  Frame { routine, argument, counter: argument, done: 0 }
}

// Carries out the next card of the innermost call.
fn take_step(program: Program, edit stack: List<Frame>, edit outcome: Outcome) -> Step {
  top = stack.size - 1
  place = Place { routine: stack[top].routine, line: stack[top].done }
  card = program.cards(place.routine)[place.line]
  stack[top].done += 1
  outcome.steps += 1
  match card {
    :score => outcome.scored += 1
    :shrink(amount) => stack[top].counter -= amount
    :call(_) if stack[top].counter == 0 => {}
    :call(_) if stack.size == stack_limit => outcome.ending = :overflowed
    :call(callee) => stack.push(Frame.new(callee, stack[top].counter))
  }

  outcome.depth = max(outcome.depth, stack.size)
  Step { place, card, counter: stack[top].counter, depth: stack.size }
}
