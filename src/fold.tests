import ./program { Place }

// Describes the rows for a trace of `size` steps, of which those numbered in `peaks` are deepest.
fn outline(size: Int, peaks: [Int], is_short: Bool = true) -> Text {
  trace = List.filled_by(size, index => {
    depth = if peaks.has(index + 1) { 2 } else { 1 }
    Step { place: Place { routine: :a, line: 0 }, card: :score, effect: :scored, counter: 1, depth }
  })

  rows = Folding.new(is_short).rows(trace)
  rows
    .map(row => match row {
      :step(index) => "{index + 1}"
      :left_out(count) => "({count})"
    })
    .join(" ")
}

test "a trace is only folded with --short, and if it has more than 12 steps" {
  expect outline(0, []) == ""
  expect outline(12, [6]) == "1 2 3 4 5 6 7 8 9 10 11 12"
  expect outline(13, [6], is_short: false) == "1 2 3 4 5 6 7 8 9 10 11 12 13"
  expect outline(13, []) == "1 2 3 4 (5) 10 11 12 13"
}

test "the whole middle goes if either end shows the run's depth" {
  expect outline(30, [each(1, 4, 27, 30), 15]) == "1 2 3 4 (22) 27 28 29 30"
}

test "otherwise the first of the deepest steps stays" {
  expect outline(30, [9, 10, 20]) == "1 2 3 4 (4) 9 (17) 27 28 29 30"
  expect outline(13, [5]) == "1 2 3 4 5 (4) 10 11 12 13"
  expect outline(13, [6]) == "1 2 3 4 (1) 6 (3) 10 11 12 13"
  expect outline(13, [9]) == "1 2 3 4 (4) 9 10 11 12 13"
}
