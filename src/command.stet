// Reads the lines that a player types. Capitals, extra spaces, brackets and commas don't matter.
import ./outcome { Guess, stack_limit }
import ./program { Amount, Card, Place, Routine }

pub type Command =
  | erase(Place)
  | insert(Card, Place)
  | run(Routine, Int)
  | back
  | board
  | depths
  | rules
  | quit

// What a player may type when asked how deep a run will go.
pub type Reply = guess(Guess) | pass | board | rules | quit

// Returns none for a line that isn't a command. Whether it's a legal move is for the round to say.
pub fn parse(line: Str, is_learning: Bool = false) -> Command? {
  spaced = separate(line)
  words = words_of(spaced)
  match words[..] {
    ["erase", routine, number] if is_learning => :erase(try place_of(routine, number))
    ["score", routine, number] => insertion(:score, routine, number)
    ["shrink", amount, routine, number] =>
      insertion(:shrink(try Amount.of(try digits(amount))), routine, number)
    ["call", callee, routine, number] =>
      insertion(:call(try Routine.from_name(callee)), routine, number)
    ["run", routine, number] | [routine, number] =>
      :run(try Routine.from_name(routine), try digits(number))
    ["back"] => :back
    ["board"] => :board
    ["depths"] => :depths
    ["rules"] | ["help"] | ["?"] => :rules
    ["quit"] => :quit
    else => none
  }
}

pub fn parse_reply(line: Str) -> Reply? {
  if parse(line) is some(typed) {
    return match typed {
      :board => :board
      :rules => :rules
      :quit => :quit
      :erase(_) | :insert(_, _) | :run(_, _) | :back | :depths => none
    }
  }

  spaced = separate(line)
  words = words_of(spaced)
  match words[..] {
    ["over"] => :guess(:over)
    ["long"] => :guess(:long)
    ["pass"] => :pass
    [word] if digits(word) is some(depth) and 1 <= depth <= stack_limit => :guess(:depth(depth))
    else => none
  }
}

fn insertion(card: Card, routine: Str, line_number: Str) -> Command? {
  :insert(card, try place_of(routine, line_number))
}

fn place_of(routine: Str, line_number: Str) -> Place? {
  line = try Size.of(try digits(line_number) - 1)
  Place { routine: try Routine.from_name(routine), line }
}

fn digits(word: Str) -> Size? { Size.of(try word.parse_digits(10)) }

fn words_of(spaced: Str) -> List<Str> { spaced.words().filter(word => word != "at") }

// Puts a line in lower case with spaces between its words, so that "B(3)" and "b3" become "b 3".
fn separate(line: Str) -> Text {
  var spaced = "", was_digit = false
  for char in line.chars {
    if char.is_digit() != was_digit { spaced.push(' ') }
    is_ignored = char is '(' | ')' | '[' | ']' | '{' | '}' | ','
    spaced.push_char(if is_ignored { ' ' } else { char.lower_ascii() })
    was_digit = char.is_digit()
  }

  spaced
}
