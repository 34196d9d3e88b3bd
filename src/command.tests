import ./outcome { Number }

test "a card and a place read back as they're shown" (card: Card, routine: Routine, line: u8) {
  place = Place { routine, line }
  expect parse("{card} at {place}") == :command(:insert(card, place))
  expect parse("{card} {place}".lower_ascii()) == :command(:insert(card, place))
}

test "an erasure is a command only with --learn" (routine: Routine, line: u8) {
  place = Place { routine, line }
  expect parse("Erase {place}", is_learning: true) == :command(:erase(place))
  expect parse("erase {place}") is none
}

test "an erasure needs one place" {
  expect parse(each("erase", "erase A", "erase A0", "erase D1", "erase A1 A2"), true) is none
}

test "a run can be written in several ways" {
  expect parse(each("B 7", "b7", "B(7)", "run b 7", "  Run B, 7\t")) == :command(:run(:b, 7))
}

test "capitals, brackets, commas and the word at never change a command" (
  card: Card,
  routine: Routine,
  number: Number,
) {
  (opening, closing) = each(("(", ")"), ("[", "]"), ("\{", "}"), (",", ","), ("at ", " AT"))
  for line in ["{card} {routine} {number}", "{routine} {number}", "back", "quit"] {
    dressed = line.words().map(word => "{opening}{word.upper_ascii()}{closing}").join(" ")
    expect parse(line) is not none and parse(dressed) == parse(line)
  }
}

expect parse("shrink2 c1") == :command(:insert(:shrink(2), Place { routine: :c, line: 0 }))
expect parse("B[7]") == :command(:run(:b, 7))
expect parse("QUIT") == :quit and parse("help") == :rules and parse("back") == :command(:back)

test "other lines aren't commands" {
  expect parse(
    each(
      "",
      "score",
      "score A",
      "score A0",
      "score D1",
      "score A1 A2",
      "shrink A1",
      "shrink 3 A1",
      "call A1",
      "call D A1",
      "A",
      "A -5",
      "A 1.5",
      "A 99999999999999999999",
      "é 1",
    )
  ) is none
}

test "a guess reads back as it's shown, whatever its capitals" {
  guess = each(Guess.depth(1), Guess.depth(6), Guess.over, Guess.long)
  expect parse("{guess}") == :guess(guess)
  expect parse(" ({guess}) ".upper_ascii()) == :guess(guess)
}

expect parse("003") == :guess(:depth(3))
expect parse("Pass") == :pass and parse("board") == :command(:board)
expect parse("?") == :rules and parse("quit") == :quit

test "other lines aren't guesses" {
  expect parse(each("", "0", "7", "-3", "3 4", "3.5", "over 6")) is none
}

test "no line makes it panic" (line: Text) { _ = parse(line, each(false, true)) }
