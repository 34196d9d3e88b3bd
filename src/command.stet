// Reads the lines that a player types. Capitals, extra spaces, brackets and commas don't matter.
import ./outcome { Guess, stack_limit }
import ./program { Amount, Card, Place, Routine }

// What a player may type at a prompt. Whether it suits that prompt is for the prompt to say.
pub type Reply = command(Command) | guess(Guess) | pass | rules | quit

// What a player may do in a turn. Whether it's a legal move is for the round to say.
pub type Command = erase(Place) | insert(Card, Place) | run(Routine, Int) | back | board | depths

// Returns none for a line that means nothing. A line may be huge, so it's only split once.
pub fn parse(line: Str, is_learning: Bool = false) -> Reply? {
  spaced = separate(line)
  words = words_of(spaced)
  if command_of(words, is_learning) is some(typed) { return :command(typed) }
  match words[..] {
    ["rules"] | ["help"] | ["?"] => :rules
    ["quit"] => :quit
    ["pass"] => :pass
    ["over"] => :guess(:over)
    ["long"] => :guess(:long)
    [word] => :guess(try depth_of(word))
    else => none
  }
}

fn command_of(words: [Str], is_learning: Bool) -> Command? {
  match words {
    ["erase", routine, number] if is_learning => :erase(try place_of(routine, number))
    ["score", routine, number] => insertion(:score, routine, number)
    ["shrink", amount, routine, number] =>
      insertion(:shrink(try Amount.of(try digits(amount))), routine, number)
    ["call", callee, routine, number] =>
      insertion(:call(try Routine.from_name(callee)), routine, number)
    ["run", routine, number] | [routine, number] =>
      :run(try Routine.from_name(routine), try digits(number))
    ["back"] => :back
    ["board"] => :board
    ["depths"] => :depths
    else => none
  }
}

// Leading zeros are much quicker to skip than to read as digits.
fn depth_of(word: Str) -> Guess? {
  depth = try digits(word[word.skip(0, "0")..])
  if 1 <= depth <= stack_limit { :depth(depth) } else { none }
}

fn insertion(card: Card, routine: Str, line_number: Str) -> Command? {
  :insert(card, try place_of(routine, line_number))
}

fn place_of(routine: Str, line_number: Str) -> Place? {
  line = try Size.of(try digits(line_number) - 1)
  Place { routine: try Routine.from_name(routine), line }
}

fn digits(word: Str) -> Size? { Size.of(try word.parse_digits(10)) }

fn words_of(spaced: Str) -> List<Str> { spaced.words().filter(word => word != "at") }

// Puts a line in lower case with spaces between its words, so that "B(3)" and "b3" become "b 3".
fn separate(line: Str) -> Text {
  var spaced = "", was_digit = false
  for char in line.chars {
    if char.is_digit() != was_digit { spaced.push(' ') }
    is_ignored = char is '(' | ')' | '[' | ']' | '{' | '}' | ','
    spaced.push_char(if is_ignored { ' ' } else { char.lower_ascii() })
    was_digit = char.is_digit()
  }

  spaced
}
