// Chooses which of a trace's steps are shown.
import ./machine { Step }

const longest_unfolded = 12
const steps_at_each_end = 4

// A line of a trace: the step at this index, or a count of steps that aren't shown.
pub type Row = step(Int) | left_out(Int)

// Whether --short was given. The field is private so that nothing but a trace can depend on it.
pub type Folding { is_short: Bool }

pub fn Folding.new(is_short: Bool) -> Folding { Folding { is_short } }

pub fn Folding.rows(self, trace: [Step]) -> List<Row> {
  if @is_short and trace.size > longest_unfolded { folded(trace) } else { shown(0, trace.size) }
}

fn folded(trace: [Step]) -> List<Row> {
  (start, end) = (steps_at_each_end, trace.size - steps_at_each_end)
  middle = match hidden_peak(trace, start, end) {
    some(peak) => left_out(start, peak) + shown(peak, peak + 1) + left_out(peak + 1, end)
    none => left_out(start, end)
  }

  shown(0, start) + middle + shown(end, trace.size)
}

// Returns the first of the deepest steps, if they're all in `start..end`. That one has to stay, or
// the trace wouldn't show the depth that was predicted.
fn hidden_peak(trace: [Step], start: Int, end: Int) -> Int? {
  peak = try trace.find_max_by(step => step.depth)
  is_shown_anyway = peak < start or trace[end..].any(step => step.depth == trace[peak].depth)
  if is_shown_anyway { none } else { peak }
}

fn shown(start: Int, end: Int) -> List<Row> {
  List.filled_by(end - start, offset => Row.step(start + offset))
}

fn left_out(start: Int, end: Int) -> List<Row> {
  if start == end { [] } else { [:left_out(end - start)] }
}
