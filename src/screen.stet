// Turns the game's state into text. Each function returns whole lines, without a final newline.
import ./machine { Frame, Run, Step }
import ./outcome { stack_limit, step_limit }
import ./program { Place, Program, Routine }

const column_width = 18

// Lists the routines side by side. Each ends with the place for a card that goes last.
pub fn listing(program: Program) -> Text {
  var lines = [row(Routine.all.map(routine => "{routine}(n):"))] + List<Text>()
  longest = Routine.all.map(routine => program.cards(routine).size).max() else 0
  for line in 0..=longest {
    lines.push(row(Routine.all.map(routine => listed_card(program, Place { routine, line }))))
  }

  lines.join("\n")
}

fn listed_card(program: Program, place: Place) -> Text {
  if program.cards(place.routine).get(place.line) is some(card) { return "{place}  {card}" }
  if program.has_place(place) { "{place}  ." } else { "" }
}

fn row(cells: [Text]) -> Text {
  "  {cells.map(cell => cell.pad_end(column_width)).join("").trim_end()}"
}

// Shows each step of a run beside a gauge of the stack, and then how the run ended.
pub fn run_report(program: Program, run: Run) -> Text {
  var lines: List<Text> = ["  step  stack"]
  for index, step in run.trace { lines.push(step_line(index + 1, step)) }
  outcome = run.outcome
  lines.push(match outcome.ending {
    :returned =>
      "Returned: depth {outcome.depth} + {outcome.scored} scored = {points(outcome.points())}."
    :out_of_steps =>
      "TOO LONG! The run reached depth {outcome.depth}, and isn't done after {step_limit} steps."
    :overflowed => "STACK OVERFLOW! This is the chain of calls:\n{chain(program, run.stack)}"
  })

  lines.join("\n")
}

fn points(count: Int) -> Text { count.with_noun("point", "points") }

// A card is indented by the frame that it's in, so a call lines up with its caller's other cards.
fn step_line(number: Int, step: Step) -> Text {
  frame = if step.effect is :entered(_) { step.depth - 1 } else { step.depth }
  gauge = "#".repeat(step.depth).pad_end(stack_limit, '.')
  effect = match step.effect {
    :scored => "+1"
    :shrank => "n = {step.counter}"
    :skipped => "skipped, as n = 0"
    :entered(callee) => "enters {callee}({step.counter})"
    :no_room(callee) => "no room for {callee}({step.counter})"
  }

  "{"{number}".pad_start(6)}  {gauge}  {"| ".repeat(frame - 1)}{step.place} {step.card}: {effect}"
}

// Lists a full stack from the starting call down, and last the call that didn't fit.
fn chain(program: Program, stack: [Frame]) -> Text {
  var lines = List<Text>()
  for index, frame in stack {
    place = Place { routine: frame.routine, line: frame.done - 1 }
    :call(callee) = program.cards(place.routine)[place.line] else panic("each frame is in a call")
    next = "{callee}({frame.counter})"
    lines.push("  frame {index + 1}: {frame.routine}({frame.argument}) calls {next} at {place}")
    if index == stack.size - 1 { lines.push("  frame {index + 2}: {next} doesn't fit") }
  }

  lines.join("\n")
}
