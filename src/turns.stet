// Plays one turn and shows its run. A turn returns the verdict on any guess about that run.
import io
import ./chart { Chart }
import ./computer
import ./fold { Folding }
import ./machine
import ./meaning { course_of, whole_run }
import ./outcome { Guess, Outcome, Verdict, bears_out }
import ./program { Program }
import ./prompts { Choice, Dialogue }
import ./round { Move, Player, Round, View, is_legal, turns_each }
import ./screen

pub fn computer_turn(edit state: Round, edit dialogue: Dialogue, folding: Folding) -> Verdict? {
  proved require is_turn_of(state, :computer)

  // The computer plays what it chose from its own view, and says so.
  claim before computer.choose(view) { view == (old state).view(:computer) }
  claim before Round.play(_, move) { last computer.choose returned plan and move == plan.move }
  claim never uses Stdout except [announce, Dialogue.ask_guess, play_and_show]
  claim before announce(program, move, is_listed) {
    last computer.choose returned plan
      and move == plan.move
      and program == move.applied_to((old state).program)
      and is_listed == old dialogue.is_learning
  }

  claim before play_and_show { announce.calls.size == 1 }
  claim if succeeds { play_and_show.calls.size == 1 }
  claim if not old dialogue.is_learning { succeeds and Dialogue.ask_guess never called }

  // With --learn, the run isn't shown until the human has answered a question about that very run.
  claim before Dialogue.ask_guess { announce called and play_and_show never called }
  claim before play_and_show(_, move, _, guess) {
    if old dialogue.is_learning {
      was_answered((old state).program, move, guess)
    } else {
      guess is none
    }
  }

  plan = computer.choose(state.view(:computer))
  program = plan.move.applied_to(state.program)
  announce(program, plan.move, dialogue.is_learning)
  guess = if dialogue.is_learning { dialogue.ask_guess(program, plan.move) } else { none }
  play_and_show(edit state, plan.move, plan.predicted, guess, folding)
}

fn announce(program: Program, move: Move, is_listed: Bool) {
  claim io.printed()
    == "\n--- The computer plays {screen.move_text(move)} ---\n".bytes
      + if is_listed { "{screen.listing(program)}\n".bytes } else { [] }

  Console.print("\n{screen.computer_turn_heading(move)}")
  if is_listed { Console.print(screen.listing(program)) }
}

pub fn human_turn(edit state: Round, edit dialogue: Dialogue, folding: Folding) -> Verdict? {
  proved require is_turn_of(state, :human)

  // The human is asked with only the human's own view to hand, and the answer is what's played.
  claim never uses Stdout except [
    Dialogue.ask_move,
    Dialogue.ask_guess,
    play_and_show,
    show_way_out,
  ]
  claim before Dialogue.ask_move(_, view) { view == (old state).view(:human) }
  claim before Round.play(_, move) {
    last Dialogue.ask_move returned choice and move == choice.move
  }

  claim before show_way_out(view) { view == (old state).view(:human) }

  // With --learn, the run isn't shown until the human has answered a question about that very run.
  // There's no question if a chart has given the answer away.
  claim before Dialogue.ask_guess {
    old dialogue.is_learning and screen.depths never called and play_and_show never called
  }

  claim before play_and_show(_, move, _, guess) {
    if old dialogue.is_learning and screen.depths never called {
      was_answered((old state).program, move, guess)
    } else {
      guess is none
    }
  }

  view = state.view(:human)
  Choice { move, has_seen_depths } = dialogue.ask_move(view)
  program = move.applied_to(view.program)
  guess = if dialogue.is_learning and not has_seen_depths {
    dialogue.ask_guess(program, move)
  } else {
    none
  }

  predicted = Chart.of(program).predict(move.routine, move.number)
  verdict = play_and_show(edit state, move, predicted, guess, folding)
  if state.toppler() is not none { show_way_out(view) }
  verdict
}

fn show_way_out(view: View) {
  proved require view.hand.cards.size > 0 and view.hand.numbers.size > 0
  claim last computer.way_out(view) returned safe
    and io.printed() == "{screen.way_out(safe)}\n".bytes

  Console.print(screen.way_out(computer.way_out(view)))
}

fn play_and_show(
  edit state: Round,
  move: Move,
  predicted: Outcome,
  guess: Guess?,
  folding: Folding,
) -> Verdict? {
  proved require is_legal(state.view(state.to_move()), move)
  proved require course_of(predicted)
    == whole_run(move.applied_to(state.program), move.routine, move.number)
  claim io.printed() == account_of(state.program, move, guess, state.stars, folding).bytes

  // The guess is the one that the round judges.
  claim before Round.play(_, _, judged) { judged == guess }

  Console.print(screen.prediction(move, predicted))
  played = state.play(move, guess) catch _ { panic("each move is checked before it's played") }
  Console.print(screen.run_report(state.program, played.run, folding))
  if played.verdict is some(verdict) { Console.print(screen.verdict(verdict, state.stars)) }
  played.verdict
}

// `guess` is the answer to a question about `move`, which is about to be played on `program`.
spec fn was_answered(program: Program, move: Move, guess: Guess?) -> Bool {
  last Dialogue.ask_guess(_, listed, asked) returned answer
    and listed == move.applied_to(program)
    and asked == move
    and answer == guess
}

pub spec fn is_turn_of(state: Round, player: Player) -> Bool {
  state.turns.size < 2 * turns_each
    and state.turns.all(turn => turn.outcome.ending == :returned)
    and (player == state.first) == (state.turns.size % 2 == 0)
}

// What's printed for a move whose card is in `program`: the true outcome as the prediction, then
// the machine's own run, and then the verdict on any guess.
spec fn account_of(
  program: Program,
  move: Move,
  guess: Guess?,
  stars: Int,
  folding: Folding,
) -> Text {
  run = machine.run(program, move.routine, move.number)
  verdict = if guess is some(made) { verdict_line(run.outcome, made, stars) } else { "" }
  "{screen.prediction(move, run.outcome)}\n{screen.run_report(program, run, folding)}\n{verdict}"
}

spec fn verdict_line(outcome: Outcome, guess: Guess, stars: Int) -> Text {
  due = if bears_out(outcome, guess) { Verdict.right } else { :wrong(guess, outcome.answer()) }
  "{screen.verdict(due, stars)}\n"
}
