// All that the game says. Lines are returned without a final newline.
import ./chart { Chart }
import ./duel { Duel, wins_needed }
import ./fold { Folding }
import ./machine { Frame, Run, Step }
import ./outcome { Number, Outcome, Verdict, highest_number, stack_limit, step_limit }
import ./program { Place, Program, Routine }
import ./refusals { Refusal }
import ./round {
  Move, Player, Round, View, all_numbers, points_per_star, stars_per_erasure, turns_each,
}

const column_width = 18

// Lists the routines side by side. Each ends with the place for a card that goes last.
pub fn listing(program: Program) -> Text {
  var lines = [row(Routine.all.map(routine => "{routine}(n):"))] + List<Text>()
  longest = Routine.all.map(routine => program.cards(routine).size).max() else 0
  for line in 0..=longest {
    lines.push(row(Routine.all.map(routine => listed_card(program, Place { routine, line }))))
  }

  lines.join("\n")
}

fn listed_card(program: Program, place: Place) -> Text {
  if program.cards(place.routine).get(place.line) is some(card) { return "{place}  {card}" }
  if program.has_place(place) { "{place}  ." } else { "" }
}

fn row(cells: [Text]) -> Text {
  "  {cells.map(cell => cell.pad_end(column_width)).join("").trim_end()}"
}

// Shows a run's steps beside a gauge of the stack, and then how the run ended.
pub fn run_report(program: Program, run: Run, folding: Folding) -> Text {
  proved require any routine: Routine {
    any number: Number { run == machine.run(program, routine, number) }
  }

  var lines: List<Text> = ["  step  stack"]
  for row in folding.rows(run.trace) {
    lines.push(match row {
      :step(index) => step_line(index + 1, run.trace[index])
      :left_out(count) => "   ...  {count.with_noun("step", "steps")} left out"
    })
  }

  outcome = run.outcome
  lines.push(match outcome.ending {
    :returned =>
      "Returned: depth {outcome.depth} + {outcome.scored} scored = {points_text(outcome.points())}."
    :out_of_steps =>
      "TOO LONG! The run reached depth {outcome.depth}, and isn't done after {step_limit} steps."
    :overflowed => "STACK OVERFLOW! This is the chain of calls:\n{chain(program, run.stack)}"
  })

  lines.join("\n")
}

fn points_text(count: Int) -> Text { count.with_noun("point", "points") }

// A card is indented by the frame that it's in, so a call lines up with its caller's other cards.
fn step_line(number: Int, step: Step) -> Text {
  proved require machine.is_on_stack(step)

  frame = if step.effect is :entered(_) { step.depth - 1 } else { step.depth }
  gauge = "#".repeat(step.depth).pad_end(stack_limit, '.')
  effect = match step.effect {
    :scored => "+1"
    :shrank => "n = {step.counter}"
    :skipped => "skipped, as n = 0"
    :entered(callee) => "enters {callee}({step.counter})"
    :no_room(callee) => "no room for {callee}({step.counter})"
  }

  "{"{number}".pad_start(6)}  {gauge}  {"| ".repeat(frame - 1)}{step.place} {step.card}: {effect}"
}

// Lists a full stack from the starting call down, and last the call that didn't fit.
fn chain(program: Program, stack: [Frame]) -> Text {
  proved require every frame in stack { machine.callee_of(program, frame) is not none }

  var lines = List<Text>()
  for index, frame in stack {
    place = Place { routine: frame.routine, line: frame.done - 1 }
    :call(callee) = program.cards(place.routine)[place.line] else panic("each frame is in a call")
    next = "{callee}({frame.counter})"
    lines.push("  frame {index + 1}: {frame.routine}({frame.argument}) calls {next} at {place}")
    if index == stack.size - 1 { lines.push("  frame {index + 2}: {next} doesn't fit") }
  }

  lines.join("\n")
}

pub fn rules(is_learning: Bool) -> Text {
  if is_learning { "{usual_rules}\n\n{learning_rules}" } else { usual_rules }
}

const usual_rules = """
  WHO TOPPLES THE STACK
  You and the computer build one program. On your turn, insert a card anywhere
  in it. Then spend one of your numbers to run any routine, with that as its n.

    score      scores a point.
    shrink 2   takes 2 from this routine's n. Its caller's n stays as it was.
    call B     runs B with a copy of n, then carries on. It's skipped if n is
               exactly 0, so beware of shrinking past 0!

  A run earns what it scores plus its depth, the most calls it has open at once.
  The stack has {stack_limit} frames, one for each open call, including the one you start.
  A run may take {step_limit} steps, one for each card that it reaches.
  Go over either limit and you forfeit the round. If nobody does in {turns_each} turns
  each, more points win it, and a tie goes to whoever went first.
  The first to win {wins_needed} rounds wins the duel.
  There's one of each number from 1 to {highest_number}, and the computer can't see yours.

    call B at A2   inserts that card at A2, and moves the cards from there down
    A 5            runs A with n = 5
    back           takes your card back, until you've run
    depths         shows what each run would do (only with --practice)
    board, rules, quit
  """

const learning_rules = """
  Before each run, yours or the computer's, guess its depth if it returns, or
  else say over (it overflows) or long (it runs too long). A right guess earns
  you a star. If nobody topples, each star that you have left adds {points_per_star} points.

    erase B2       spends {stars_per_erasure} stars to take that card out, before you insert one
  """

pub fn seed_note(seed: u64) -> Text { "To get these deals again, use --seed {seed}." }

pub const human_turn_heading = "--- Your turn ---"

pub fn computer_turn_heading(move: Move) -> Text { "--- The computer plays {move_text(move)} ---" }

// What the human needs for a turn.
pub fn board(view: View, is_learning: Bool) -> Text {
  stars = if is_learning { "\nYour stars:   {view.stars}" } else { "" }
  """
    {listing(view.program)}

    Points: you {view.points}, computer {view.other_points}
    Your cards:   {view.hand.cards.map(card => "{card}").join(", ")}
    Your numbers: {numbers_text(view.hand.numbers)}   (the computer holds all but one of {numbers_text(view.unseen)}){stars}
    """
}

// Two rounds that differ only in the computer's hand look the same to the human.
pub proof fn computers_hand_is_not_shown(
  one: Round,
  another: Round,
  winner: Player,
  is_learning: Bool,
) {
  require one.program == another.program and one.turns == another.turns
  require one.first == another.first and one.hand(:human) == another.hand(:human)
  claim board(one.view(:human), is_learning) == board(another.view(:human), is_learning)
  claim round_result(one, winner, is_learning) == round_result(another, winner, is_learning)
}

fn totals_text(state: Round) -> Text {
  "you {state.total(:human)}, computer {state.total(:computer)}"
}

fn numbers_text(held: [Number]) -> Text { held.map(number => "{number}").join(" ") }

pub fn insertion_prompt(view: View) -> Text {
  "Insert which card, and where? For example: {view.hand.cards[0]} at {example_place(view.program)}"
}

// This is C3, unless erasing has left C too short to have one.
fn example_place(program: Program) -> Place {
  claim result.routine == :c and program.has_place(result)
  claim result.line == 2 or (result.line < 2 and not program.has_card(result))

  Place { routine: :c, line: min(2, program.cards(:c).size) }
}

pub fn run_prompt(view: View) -> Text {
  "Run which routine, with which number? For example: A {view.hand.numbers[0]} (or back)"
}

pub fn guess_prompt(move: Move) -> Text {
  "How deep will {move.routine}({move.number}) go? Type 1 to {stack_limit}, over, long or pass."
}

pub const pause_prompt = "Press Enter for the next round."

pub fn verdict(given: Verdict, stars: Int) -> Text {
  claim result.starts_with("Right!") == (given == :right)

  match given {
    :right => "Right! Your stars: {stars}."
    :wrong(guess, answer) => "You guessed {guess}, but the answer was {answer}."
  }
}

pub fn refusal(reason: Refusal) -> Text {
  match reason {
    :round_is_over => "The round is over."
    :no_such_card(card) => "You don't hold {card}."
    :no_such_place(place) => "There's no {place}. A routine's last place is the one with a dot."
    :no_such_number(number) => "You don't hold the number {number}."
    :no_card_at(place) => "There's no card at {place}."
    :too_few_stars => "Erasing takes {stars_per_erasure} stars."
    :not_a_command => "That isn't a command. Type rules to see them."
    :not_a_guess => "Guess first."
    :nothing_inserted => "Insert a card first."
    :second_insertion => "It's one card a turn. Type back to change yours."
    :second_erasure => "It's one erasure a turn."
    :erasure_after_insertion => "Erase before you insert."
    :depths_need_practice => "The computer only shares its depths with --practice."
  }
}

pub fn move_text(move: Move) -> Text {
  erasure = if move.erasure is some(place) { "erase {place}, " } else { "" }
  "{erasure}{move.card} at {move.place}, then {move.routine}({move.number})"
}

pub fn prediction(move: Move, predicted: Outcome) -> Text {
  ending = match predicted.ending {
    :returned => "return"
    :overflowed => "overflow"
    :out_of_steps => "run too long"
  }

  "The computer predicts that {move.routine}({move.number}) will reach depth {predicted.depth} and {ending}."
}

pub fn round_result(state: Round, winner: Player, is_learning: Bool) -> Text {
  if not is_learning or state.toppler() is not none { return who_won(state, winner) }
  "Your stars add {points_text(state.star_points())}.\n{who_won(state, winner)}"
}

fn who_won(state: Round, winner: Player) -> Text {
  match (state.toppler(), winner) {
    (some(_), :human) => "The computer forfeits, so you win the round!"
    (some(_), :computer) => "You forfeit, so the computer wins the round."
    (none, :human) =>
      "Nobody toppled. You win the round on points: {totals_text(state)}{tie_note(state)}."
    (none, :computer) => "Nobody toppled. The computer wins the round on points: {totals_text(state)}{tie_note(state)}."
  }
}

fn tie_note(state: Round) -> Str {
  if state.total(:human) == state.total(:computer) {
    " (a tie goes to the first player)"
  } else {
    ""
  }
}

pub fn round_heading(series: Duel) -> Text {
  "===== Round {series.winners.size + 1} (rounds won: {wins_text(series)}) ====="
}

pub fn duel_result(series: Duel, champion: Player) -> Text {
  match champion {
    :human => "You win the duel! Rounds won: {wins_text(series)}."
    :computer => "The computer wins the duel. Rounds won: {wins_text(series)}."
  }
}

pub const farewell = "You leave the duel unfinished."

pub fn right_guesses(marks: [Bool]) -> Text {
  "Right guesses: {marks.count(is_right => is_right)} of {marks.size}."
}

fn wins_text(series: Duel) -> Text {
  "you {series.wins(:human)}, computer {series.wins(:computer)}"
}

// Shows the computer's working: the depth that each routine would reach with each number.
pub fn depths(predictions: Chart) -> Text {
  var lines: List<Text> = ["Depths for this program:", chart_row("n", number => "{number}")]
  for routine in Routine.all {
    lines.push(
      chart_row(routine.letter, number => "{predictions.predict(routine, number).answer()}")
    )
  }

  lines.join("\n")
}

fn chart_row(label: Str, cell: fn(Number) -> Text) -> Text {
  "  {label}{all_numbers.map(number => cell(number).pad_start(6)).join("")}"
}

// Lays a toppled round open, so that the player can see the trap.
pub fn post_mortem(state: Round) -> Text {
  held = state.hand(:computer).numbers
  left = if held.is_empty() { "had no numbers left" } else { "still held {numbers_text(held)}" }
  "{depths(Chart.of(state.program))}\nThe computer {left}."
}

// Tells a player who toppled whether it could have been helped.
pub fn way_out(safe: Move?) -> Text {
  claim result.starts_with("You were trapped") == (safe is none)

  move = safe else return "You were trapped: none of your moves was safe."
  "You had a way out: {move_text(move)}."
}
