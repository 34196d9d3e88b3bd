// Turns the game's state into text. Each function returns whole lines, without a final newline.
import ./program { Place, Program, Routine }

const column_width = 18

// Lists the routines side by side. Each ends with the place for a card that goes last.
pub fn listing(program: Program) -> Text {
  var lines = [row(Routine.all.map(routine => "{routine}(n):"))] + List<Text>()
  longest = Routine.all.map(routine => program.cards(routine).size).max() else 0
  for line in 0..=longest {
    lines.push(row(Routine.all.map(routine => listed_card(program, Place { routine, line }))))
  }

  lines.join("\n")
}

fn listed_card(program: Program, place: Place) -> Text {
  if program.cards(place.routine).get(place.line) is some(card) { return "{place}  {card}" }
  if program.has_place(place) { "{place}  ." } else { "" }
}

fn row(cells: [Text]) -> Text {
  "  {cells.map(cell => cell.pad_end(column_width)).join("").trim_end()}"
}
