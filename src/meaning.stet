// What a run means, written for proofs only. The machine and the chart are each proved to follow
// this, and so they agree with each other.
import ./machine { Effect, Frame, Step }
import ./outcome { Ending, Outcome, stack_limit, step_limit }
import ./program { Card, Program, Routine }

// An Outcome whose numbers have no limits.
pub spec data Course { ending: Ending, depth: Int, steps: Int, scored: Int }

pub spec fn course_of(outcome: Outcome) -> Course {
  Course {
    ending: outcome.ending,
    depth: outcome.depth,
    steps: outcome.steps,
    scored: outcome.scored,
  }
}

pub spec fn whole_run(program: Program, routine: Routine, number: Int) -> Course {
  from_line(program, routine, 0, number, stack_limit, step_limit)
}

// The course of a routine from one of its lines on, with `room` frames for it and its calls, and
// `budget` steps left. Its depth counts from the routine's own frame.
pub spec fn from_line(
  program: Program,
  routine: Routine,
  line: Int,
  counter: Int,
  room: Int,
  budget: Int,
) -> Course {
  decreases max(budget, 0)
  claim 0 <= result.scored <= result.steps <= max(budget, 0)
  claim 1 <= result.depth <= max(room, 1)
  claim if result.ending == :out_of_steps { result.steps == max(budget, 0) }
  claim if result.ending == :overflowed { result.depth == max(room, 1) }

  card = program.cards(routine).get(line) else return flat(:returned, 0, 0)
  if budget <= 0 { return flat(:out_of_steps, 0, 0) }

  first = match card {
    :score => flat(:returned, 1, 1)
    :shrink(_) => flat(:returned, 1, 0)
    :call(_) if counter == 0 => flat(:returned, 1, 0)
    :call(_) if room <= 1 => flat(:overflowed, 1, 0)
    :call(callee) => called(from_line(program, callee, 0, counter, room - 1, budget - 1))
  }

  left = if card is :shrink(amount) { counter - amount } else { counter }
  followed_by(first, from_line(program, routine, line + 1, left, room, budget - first.steps))
}

// A course that stays in one frame.
pub spec fn flat(ending: Ending, steps: Int, scored: Int) -> Course {
  Course { ending, depth: 1, steps, scored }
}

// A callee's course as its caller sees it: one frame deeper, and one step longer for the call card.
pub spec fn called(callee: Course) -> Course {
  Course { ..callee, depth: callee.depth + 1, steps: callee.steps + 1 }
}

// Nothing follows a course that topples.
pub spec fn followed_by(first: Course, second: Course) -> Course {
  if first.ending != :returned { return first }
  Course {
    ending: second.ending,
    depth: max(first.depth, second.depth),
    steps: first.steps + second.steps,
    scored: first.scored + second.scored,
  }
}

// A Step whose numbers have no limits.
pub spec data Entry {
  routine: Routine,
  line: Int,
  card: Card,
  effect: Effect,
  counter: Int,
  depth: Int,
}

pub spec fn entry_of(step: Step) -> Entry {
  Entry {
    routine: step.place.routine,
    line: step.place.line,
    card: step.card,
    effect: step.effect,
    counter: step.counter,
    depth: step.depth,
  }
}

pub spec fn whole_trace(program: Program, routine: Routine, number: Int) -> [Entry] {
  trace_from(program, routine, 0, number, stack_limit, step_limit)
}

// The steps of the course that `from_line` gives, in order: a card, then all that it calls, and
// then the cards below it.
pub spec fn trace_from(
  program: Program,
  routine: Routine,
  line: Int,
  counter: Int,
  room: Int,
  budget: Int,
) -> [Entry] {
  decreases max(budget, 0)

  card = program.cards(routine).get(line) else return []
  if budget <= 0 { return [] }

  left = if card is :shrink(amount) { counter - amount } else { counter }
  effect = effect_of(card, counter, room)
  entry = Entry { routine, line, card, effect, counter: left, depth: stack_limit - room + 1 }
  match effect {
    :scored | :shrank | :skipped =>
      [entry] + trace_from(program, routine, line + 1, left, room, budget - 1)
    :no_room(_) => [entry]
    :entered(callee) => {
      inner = called(from_line(program, callee, 0, counter, room - 1, budget - 1))
      call = [Entry { ..entry, depth: entry.depth + 1 }]
        + trace_from(program, callee, 0, counter, room - 1, budget - 1)
      if inner.ending != :returned { return call }
      call + trace_from(program, routine, line + 1, counter, room, budget - inner.steps)
    }
  }
}

spec fn effect_of(card: Card, counter: Int, room: Int) -> Effect {
  match card {
    :score => :scored
    :shrink(_) => :shrank
    :call(_) if counter == 0 => :skipped
    :call(callee) if room <= 1 => :no_room(callee)
    :call(callee) => :entered(callee)
  }
}

// A Frame whose numbers have no limits.
pub spec data Link { routine: Routine, argument: Int, counter: Int, done: Int }

pub spec fn link_of(frame: Frame) -> Link {
  Link {
    routine: frame.routine,
    argument: frame.argument,
    counter: frame.counter,
    done: frame.done,
  }
}

// The calls that are open when a run overflows, outermost first.
pub spec fn whole_chain(program: Program, routine: Routine, number: Int) -> [Link] {
  start = Link { routine, argument: number, counter: number, done: 0 }
  chain_from(program, start, stack_limit, step_limit)
}

// Follows a call that's going to overflow, to the first of its cards that doesn't return, and then
// into the routine which that card calls.
pub spec fn chain_from(program: Program, link: Link, room: Int, budget: Int) -> [Link] {
  decreases max(budget, 0)

  card = program.cards(link.routine).get(link.done) else return []
  if budget <= 0 { return [] }

  left = if card is :shrink(amount) { link.counter - amount } else { link.counter }
  next = Link { ..link, counter: left, done: link.done + 1 }
  match effect_of(card, link.counter, room) {
    :scored | :shrank | :skipped => chain_from(program, next, room, budget - 1)
    :no_room(_) => [next]
    :entered(callee) => {
      inner = called(from_line(program, callee, 0, left, room - 1, budget - 1))
      if inner.ending == :returned { return chain_from(program, next, room, budget - inner.steps) }
      start = Link { routine: callee, argument: left, counter: left, done: 0 }
      [next] + chain_from(program, start, room - 1, budget - 1)
    }
  }
}

// A course that wasn't cut short is the same under any other budget that covers it. This is why the
// chart may reuse an answer.
pub proof fn spare_steps_change_nothing(
  program: Program,
  routine: Routine,
  line: Int,
  counter: Int,
  room: Int,
  budget: Int,
  other: Int,
) {
  require from_line(program, routine, line, counter, room, budget).ending != :out_of_steps
  require from_line(program, routine, line, counter, room, budget).steps <= other
  decreases max(budget, 0)
  claim from_line(program, routine, line, counter, room, other)
    == from_line(program, routine, line, counter, room, budget)

  card = program.cards(routine).get(line) else return
  if card is :call(callee) and counter != 0 {
    if room <= 1 { return }
    spare_steps_change_nothing(program, callee, 0, counter, room - 1, budget - 1, other - 1)
    first = called(from_line(program, callee, 0, counter, room - 1, budget - 1))
    if first.ending != :returned { return }
    spent = first.steps
    spare_steps_change_nothing(
      program,
      routine,
      line + 1,
      counter,
      room,
      budget - spent,
      other - spent,
    )
  } else {
    left = if card is :shrink(amount) { counter - amount } else { counter }
    spare_steps_change_nothing(program, routine, line + 1, left, room, budget - 1, other - 1)
  }
}
