// Runs a routine one card at a time, on a real stack, and records each step.
import ./meaning {
  Course, Entry, Link, chain_from, course_of, entry_of, flat, followed_by, from_line, link_of,
  trace_from, whole_chain, whole_run, whole_trace,
}
import ./outcome { Ending, Number, Outcome, stack_limit, step_limit }
import ./program { Card, Place, Program, Routine }

// A call that hasn't returned. Its counter began as `argument`, and it has done `done` cards.
pub data Frame { routine: Routine, argument: Int, counter: Int, done: Size }

pub type Effect = scored | shrank | skipped | entered(Routine) | no_room(Routine)

// A card that was carried out, with its frame's counter and the stack's depth just afterward.
pub data Step { place: Place, card: Card, effect: Effect, counter: Int, depth: Int }

// `stack` is as the run left it, outermost call first. After an overflow it's the chain of calls.
pub data Run { outcome: Outcome, trace: List<Step>, stack: List<Frame> }

pub fn run(program: Program, routine: Routine, number: Number) -> Run {
  // Every run ends in one of the three ways, and only reports a limit that it really reached.
  claim terminates
  claim never panics
  claim result.trace.size == result.outcome.steps <= step_limit
  claim if result.outcome.ending == :returned { result.stack.is_empty() }
  claim if result.outcome.ending == :out_of_steps { result.trace.size == step_limit }

  claim course_of(result.outcome) == whole_run(program, routine, number)
  claim result.outcome.depth == deepest(result.trace) <= stack_limit

  // The trace has every step in order, each with its true place, card, effect, counter and depth.
  claim result.trace.map(entry_of) == whole_trace(program, routine, number)
  claim every step in result.trace { is_on_stack(step) }

  // After an overflow, the stack leads from the starting call to one that had no room.
  claim if result.outcome.ending == :overflowed {
    starts_with(result.stack, routine, number)
      and is_chain(program, result.stack)
      and is_overflowing(program, result.stack)
  }

  // Of all such chains, it's the one that the run was in.
  claim if result.outcome.ending == :overflowed {
    result.stack.map(link_of) == whole_chain(program, routine, number)
  }

  var stack: List<Frame> = [Frame.new(routine, number)]
  var trace = List<Step>()
  var outcome = Outcome { ending: :returned, depth: 1, steps: 0, scored: 0 }
  while outcome.ending == :returned and stack.size > 0 {
    decreases (
      if outcome.ending == :returned { 1 } else { 0 },
      step_limit - outcome.steps,
      stack.size,
    )
    invariant is_in_bounds(program, stack, outcome)
    invariant starts_with(stack, routine, number) and is_chain(program, stack)
    invariant in_the_end(program, stack, outcome) == whole_run(program, routine, number)
    invariant trace.map(entry_of) + trace_to_come(program, stack, outcome)
      == whole_trace(program, routine, number)
    invariant if whole_run(program, routine, number).ending == :overflowed {
      chain_to_come(program, stack, outcome) == whole_chain(program, routine, number)
    }

    top = stack[stack.size - 1]
    if top.done == program.cards(top.routine).size {
      _ = stack.pop()
    } else if outcome.steps == step_limit {
      outcome.ending = :out_of_steps
    } else {
      trace.push(take_step(program, edit stack, edit outcome))
    }
  }

  Run { outcome, trace, stack }
}

fn Frame.new(routine: Routine, argument: Int) -> Frame {
  Frame { routine, argument, counter: argument, done: 0 }
}

// Carries out the next card of the innermost call.
fn take_step(program: Program, edit stack: List<Frame>, edit outcome: Outcome) -> Step {
  proved require is_in_bounds(program, stack, outcome) and stack.size > 0
  proved require stack[stack.size - 1].done < program.cards(stack[stack.size - 1].routine).size
  proved require outcome.ending == :returned and outcome.steps < step_limit
  proved require is_chain(program, stack)
  claim is_chain(program, stack)
    and starts_with(stack, (old stack)[0].routine, (old stack)[0].argument)
  claim is_in_bounds(program, stack, outcome)
  claim outcome.steps == old outcome.steps + 1
    and outcome.depth == max(old outcome.depth, result.depth)
  claim is_on_stack(result)
  claim outcome.ending == :returned
    or (outcome.ending == :overflowed and is_overflowing(program, stack))
  claim in_the_end(program, stack, outcome) == in_the_end(program, old stack, old outcome)
  claim [entry_of(result)] + trace_to_come(program, stack, outcome)
    == trace_to_come(program, old stack, old outcome)
  claim if in_the_end(program, stack, outcome).ending == :overflowed {
    chain_to_come(program, stack, outcome) == chain_to_come(program, old stack, old outcome)
  }

  top = stack.size - 1
  place = Place { routine: stack[top].routine, line: stack[top].done }
  card = program.cards(place.routine)[place.line]
  stack[top].done += 1
  outcome.steps += 1
  effect: Effect = match card {
    :score => {
      outcome.scored += 1
      :scored
    }
    :shrink(amount) => {
      stack[top].counter -= amount
      :shrank
    }
    :call(_) if stack[top].counter == 0 => :skipped
    :call(callee) if stack.size == stack_limit => {
      outcome.ending = :overflowed
      :no_room(callee)
    }
    :call(callee) => {
      stack.push(Frame.new(callee, stack[top].counter))
      :entered(callee)
    }
  }

  outcome.depth = max(outcome.depth, stack.size)
  Step { place, card, effect, counter: stack[top].counter, depth: stack.size }
}

// The greatest depth that a trace shows. A run has one frame before its first step.
pub spec fn deepest(trace: [Step]) -> Int {
  last = trace.last() else return 1
  max(deepest(trace[..trace.size - 1]), last.depth)
}

// A step's depth counts its own frame, and any that it has just entered.
pub spec fn is_on_stack(step: Step) -> Bool {
  (if step.effect is :entered(_) { 2 } else { 1 }) <= step.depth <= stack_limit
}

spec fn starts_with(stack: [Frame], routine: Routine, number: Int) -> Bool {
  stack.size == 0 or (stack[0].routine == routine and stack[0].argument == number)
}

// Each counter is what its routine's cards have left of the argument, and each frame was called by
// the card that the frame below it has just done, with that frame's counter.
spec fn is_chain(program: Program, stack: [Frame]) -> Bool {
  (every frame in stack {
    frame.counter == frame.argument - shrinkage(program.cards(frame.routine), frame.done)
  })
    and every i in 1..stack.size {
      callee_of(program, stack[i - 1]) == stack[i].routine
        and stack[i].argument == stack[i - 1].counter
    }
}

spec fn is_overflowing(program: Program, stack: [Frame]) -> Bool {
  stack.size == stack_limit and callee_of(program, stack[stack_limit - 1]) is not none
}

// The routine that a frame's latest card calls, unless that's no call or was skipped.
pub spec fn callee_of(program: Program, frame: Frame) -> Routine? {
  :call(callee) = try program.cards(frame.routine).get(frame.done - 1) else return none
  if frame.counter == 0 { none } else { callee }
}

// How much the first `count` cards take off a counter.
spec fn shrinkage(cards: [Card], count: Int) -> Int {
  if count <= 0 { return 0 }
  shrinkage(cards, count - 1)
    + if cards.get(count - 1) is some(:shrink(amount)) { amount } else { 0 }
}

spec fn is_in_bounds(program: Program, stack: [Frame], outcome: Outcome) -> Bool {
  0 <= outcome.scored <= outcome.steps <= step_limit
    and max(stack.size, 1) <= outcome.depth <= stack_limit
    and every frame in stack {
      frame.done <= program.cards(frame.routine).size and frame.counter >= -2 * outcome.steps
    }
}

// What the run will come to: what it has done so far, and then what its frames have left to do.
spec fn in_the_end(program: Program, stack: [Frame], so_far: Outcome) -> Course {
  followed_by(course_of(so_far), unwind(program, stack, step_limit - so_far.steps))
}

spec fn unwind(program: Program, stack: [Frame], budget: Int) -> Course {
  top = stack.last() else return flat(:returned, 0, 0)
  below = stack[..stack.size - 1]
  own = from_line(program, top.routine, top.done, top.counter, stack_limit - below.size, budget)
  followed_by(
    Course { ..own, depth: below.size + own.depth },
    unwind(program, below, budget - own.steps),
  )
}

// The steps that the run has yet to take.
spec fn trace_to_come(program: Program, stack: [Frame], so_far: Outcome) -> [Entry] {
  if so_far.ending != :returned { return [] }
  unwind_trace(program, stack, step_limit - so_far.steps)
}

spec fn unwind_trace(program: Program, stack: [Frame], budget: Int) -> [Entry] {
  top = stack.last() else return []
  below = stack[..stack.size - 1]
  room = stack_limit - below.size
  own = from_line(program, top.routine, top.done, top.counter, room, budget)
  trace_from(program, top.routine, top.done, top.counter, room, budget)
    + if own.ending == :returned { unwind_trace(program, below, budget - own.steps) } else { [] }
}

// The stack as it will be when the run overflows, if it's going to.
spec fn chain_to_come(program: Program, stack: [Frame], so_far: Outcome) -> [Link] {
  if so_far.ending != :returned { return stack.map(link_of) }
  unwind_chain(program, stack, step_limit - so_far.steps)
}

spec fn unwind_chain(program: Program, stack: [Frame], budget: Int) -> [Link] {
  top = stack.last() else return []
  below = stack[..stack.size - 1]
  room = stack_limit - below.size
  own = from_line(program, top.routine, top.done, top.counter, room, budget)
  if own.ending == :returned { return unwind_chain(program, below, budget - own.steps) }
  below.map(link_of) + chain_from(program, link_of(top), room, budget)
}
