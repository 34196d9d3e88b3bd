// Chooses which of a trace's steps are shown.
import ./machine { Step }

const longest_unfolded = 12
const steps_at_each_end = 4

// A line of a trace: the step at this index, or a count of steps that aren't shown.
pub type Row = step(Int) | left_out(Int)

// Whether --short was given. The field is private so that nothing but a trace can depend on it.
pub type Folding { is_short: Bool }

pub fn Folding.new(is_short: Bool) -> Folding {
  claim result.is_short == is_short

  Folding { is_short }
}

pub fn Folding.rows(self, trace: [Step]) -> List<Row> {
  // Each step is either shown, in its order, or counted once among those left out.
  claim accounts_for(result, 0, trace.size)

  // Only --short leaves steps out, and only of a trace that has more than 12.
  claim if not @is_short or trace.size <= 12 {
    every row in result { row is :step(_) }
  }

  claim if @is_short { result.size <= 12 }
  claim every index in 0..trace.size {
    if is_at_an_end(trace, index) { result.has(:step(index)) }
  }

  // Leaving steps out never hides how deep the run went.
  claim if any row in result { row is :left_out(_) } { shows_depth(result, trace) }

  // A step from the middle only stays if no other that's shown is as deep.
  claim if @is_short and trace.size > 12 {
    every index in 0..trace.size {
      if result.has(:step(index)) and not is_at_an_end(trace, index) {
        every other in 0..trace.size {
          if other != index and result.has(:step(other)) { trace[other].depth < trace[index].depth }
        }
      }
    }
  }

  if @is_short and trace.size > longest_unfolded { folded(trace) } else { shown(0, trace.size) }
}

// One of the deepest steps has to stay, or the trace wouldn't show the depth that was predicted.
fn folded(trace: [Step]) -> List<Row> {
  proved require trace.size > longest_unfolded
  claim shows_depth(result, trace)

  (start, end) = (steps_at_each_end, trace.size - steps_at_each_end)
  peak = peak_to_show(trace, end)
  middle = if start <= peak < end {
    left_out(start, peak) + shown(peak, peak + 1) + left_out(peak + 1, end)
  } else {
    left_out(start, end)
  }

  rows = shown(0, start) + middle + shown(end, trace.size)
  prove rows.has(:step(peak))
  rows
}

// Returns the first of the deepest steps, or one from `end` on, since those are shown anyway.
fn peak_to_show(trace: [Step], end: Int) -> Int {
  claim is_deepest(trace, result)

  first = trace.find_max_by(step => step.depth) else panic("a folded trace has steps")
  last = trace.find_last_where(step => step.depth == trace[first].depth)
  if last is some(index) and index >= end { index } else { first }
}

fn shown(start: Int, end: Int) -> List<Row> {
  claim every index in start..end { result.has(:step(index)) }

  rows = List.filled_by(end - start, offset => Row.step(start + offset))
  prove every index in start..end { rows[index - start] == :step(index) }
  rows
}

fn left_out(start: Int, end: Int) -> List<Row> {
  if start == end { [] } else { [:left_out(end - start)] }
}

// The rows stand for the steps in `start..end`, one after another, and each for at least one.
spec fn accounts_for(rows: [Row], start: Int, end: Int) -> Bool {
  start + steps_in(rows) == end and every at, row in rows {
    match row {
      :step(index) => index == start + steps_in(rows[..at]) and start <= index < end
      :left_out(count) => count > 0
    }
  }
}

spec fn steps_in(rows: [Row]) -> Int {
  rows.sum(row => if row is :left_out(count) { count } else { 1 })
}

spec fn is_at_an_end(trace: [Step], index: Int) -> Bool { index < 4 or index >= trace.size - 4 }

spec fn shows_depth(rows: [Row], trace: [Step]) -> Bool {
  any index in 0..trace.size { rows.has(:step(index)) and is_deepest(trace, index) }
}

spec fn is_deepest(trace: [Step], index: Int) -> Bool {
  trace.get(index) is some(peak) and every step in trace { step.depth <= peak.depth }
}
