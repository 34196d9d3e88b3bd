// The conversation with the player. Every prompt is a whole line, and so is every answer.
import io
import random { Rng }
import ./chart { Chart }
import ./command { Command, Reply }
import ./computer
import ./duel { Duel, wins_needed }
import ./fold { Folding }
import ./machine
import ./meaning { course_of, whole_run }
import ./outcome { Guess, Outcome, bears_out }
import ./program { Card, Place, Program }
import ./refusals { Refusal }
import ./round { Move, Player, Round, View, can_erase, is_legal, turns_each }
import ./screen

// The player typed quit, or the input ended.
pub data Left {}

pub type Session {
  input: io.Reader,
  rng: Rng,
  pub readonly is_practice: Bool,
  pub readonly is_learning: Bool,
  pub readonly folding: Folding,
  pub readonly marks: List<Bool> = [],  // Whether each of the duel's guesses was right.
}

pub fn Session.new(seed: u64, is_practice: Bool, is_learning: Bool, folding: Folding) -> Session {
  Session { input: io.stdin(), rng: random.new(seed), is_practice, is_learning, folding }
}

pub fn Session.play_duel(edit self) {
  // Every move is played and shown in one place, whose claim says what it prints.
  claim never uses Round.play except [Session.play_and_show]
  claim never uses screen.prediction except [Session.play_and_show]
  claim never uses screen.run_report except [Session.play_and_show]
  claim never uses screen.verdict except [Session.play_and_show]
  claim never uses Log

  // Only a run's report can tell whether --short was given.
  claim never uses Folding.rows except [screen.run_report]
  claim never uses Folding.new

  // The players take turns to go first, and the first to win two rounds wins the duel.
  claim before Session.play_round(_, first) {
    (first == :human) == (Session.play_round.calls.size % 2 == 0)
  }

  claim before screen.duel_result(_, champion) {
    rounds_won(champion) == wins_needed and rounds_won(champion.other()) < wins_needed
  }

  var series = Duel {}
  loop {
    invariant series.winners.size == Session.play_round.calls.size
    invariant every player: Player { series.wins(player) == rounds_won(player) < wins_needed }

    Console.print("\n{screen.round_heading(series)}")
    series.winners.push(@play_round(series.next_first()))
    if series.champion() is some(champion) {
      return Console.print("\n{screen.duel_result(series, champion)}")
    }

    @pause()
  }
}

// Without a pause, the next deal would scroll this round's ending away.
fn Session.pause(edit self) {
  while @ask("\n{screen.pause_prompt}") is some(:command(_)) { refuse(:round_is_over) }
}

fn Session.play_round(edit self, first: Player) -> Player {
  // Until the round is over, only the turns print anything.
  claim never uses Stdout except [Session.human_turn, Session.computer_turn, show_ending]
  claim before show_ending(state, winner) { state.first == first and state.winner() == winner }
  claim if succeeds { last show_ending(_, winner) returned _ and result == winner }

  var state = Round.deal(first, edit @rng)
  loop {
    if state.winner() is some(winner) {
      show_ending(state, winner, @is_learning)
      return winner
    }

    match state.to_move() {
      :human => @human_turn(edit state)
      :computer => @computer_turn(edit state)
    }
  }
}

fn show_ending(state: Round, winner: Player, is_learning: Bool) {
  // The computer's numbers are laid open only after a topple.
  claim if state.toppler() is none {
    io.printed() == "\n{screen.round_result(state, winner, is_learning)}\n".bytes
  }

  if state.toppler() is not none { Console.print("\n{screen.post_mortem(state)}") }
  Console.print("\n{screen.round_result(state, winner, is_learning)}")
}

fn Session.computer_turn(edit self, edit state: Round) {
  proved require is_turn_of(state, :computer)

  // The computer plays what it chose from its own view, and says so.
  claim before computer.choose(view) { view == (old state).view(:computer) }
  claim before Round.play(_, move) { last computer.choose returned plan and move == plan.move }
  claim never uses Stdout except [announce, Session.ask_guess, Session.play_and_show]
  claim before announce(program, move, is_listed) {
    last computer.choose returned plan
      and move == plan.move
      and program == move.applied_to((old state).program)
      and is_listed == old @is_learning
  }

  claim before Session.play_and_show { announce.calls.size == 1 }
  claim if succeeds { Session.play_and_show.calls.size == 1 }
  claim if not old @is_learning { succeeds and Session.ask_guess never called }

  // With --learn, the run isn't shown until the human has answered a question about that very run.
  claim before Session.ask_guess { announce called and Session.play_and_show never called }
  claim before Session.play_and_show(_, _, move, _, guess) {
    if old @is_learning { was_answered((old state).program, move, guess) } else { guess is none }
  }

  plan = computer.choose(state.view(:computer))
  program = plan.move.applied_to(state.program)
  announce(program, plan.move, @is_learning)
  guess = if @is_learning { @ask_guess(program, plan.move) } else { none }
  @play_and_show(edit state, plan.move, plan.predicted, guess)
}

fn announce(program: Program, move: Move, is_listed: Bool) {
  claim io.printed()
    == "\n--- The computer plays {screen.move_text(move)} ---\n".bytes
      + if is_listed { "{screen.listing(program)}\n".bytes } else { [] }

  Console.print("\n{screen.computer_turn_heading(move)}")
  if is_listed { Console.print(screen.listing(program)) }
}

fn Session.human_turn(edit self, edit state: Round) {
  proved require is_turn_of(state, :human)

  // The human is asked with only the human's own view to hand, and the answer is what's played.
  claim never uses Stdout except [
    Session.ask_move,
    Session.ask_guess,
    Session.play_and_show,
    show_way_out,
  ]
  claim before Session.ask_move(_, view) { view == (old state).view(:human) }
  claim before Round.play(_, move) {
    last Session.ask_move returned choice and move == choice.move
  }

  claim before show_way_out(view) { view == (old state).view(:human) }

  // With --learn, the run isn't shown until the human has answered a question about that very run.
  // There's no question if a chart has given the answer away.
  claim before Session.ask_guess {
    old @is_learning and screen.depths never called and Session.play_and_show never called
  }

  claim before Session.play_and_show(_, _, move, _, guess) {
    if old @is_learning and screen.depths never called {
      was_answered((old state).program, move, guess)
    } else {
      guess is none
    }
  }

  view = state.view(:human)
  Choice { move, has_seen_depths } = @ask_move(view)
  program = move.applied_to(view.program)
  guess = if @is_learning and not has_seen_depths { @ask_guess(program, move) } else { none }
  @play_and_show(edit state, move, Chart.of(program).predict(move.routine, move.number), guess)
  if state.toppler() is not none { show_way_out(view) }
}

fn show_way_out(view: View) {
  proved require view.hand.cards.size > 0 and view.hand.numbers.size > 0
  claim last computer.way_out(view) returned safe
    and io.printed() == "{screen.way_out(safe)}\n".bytes

  Console.print(screen.way_out(computer.way_out(view)))
}

fn Session.play_and_show(
  edit self,
  edit state: Round,
  move: Move,
  predicted: Outcome,
  guess: Guess?,
) {
  proved require is_legal(state.view(state.to_move()), move)
  proved require course_of(predicted)
    == whole_run(move.applied_to(state.program), move.routine, move.number)
  claim io.printed() == account_of(state.program, move, guess, state.stars, @folding).bytes

  // The guess is the one that the round judges, and a pass isn't counted.
  claim before Round.play(_, _, judged) { judged == guess }
  claim last Round.play returned played
    and @marks
      == old @marks + if guess is some(made) { [bears_out(played.run.outcome, made)] } else { [] }

  Console.print(screen.prediction(move, predicted))
  played = state.play(move, guess) catch _ { panic("each move is checked before it's played") }
  Console.print(screen.run_report(state.program, played.run, @folding))
  if played.verdict is some(verdict) {
    @marks.push(verdict == :right)
    Console.print(screen.verdict(verdict, state.stars))
  }
}

// Returns none for a pass. `program` already has the move's card in it.
fn Session.ask_guess(edit self, program: Program, move: Move) -> Guess? {
  // Nothing about the run is worked out here, so nothing can be given away.
  claim never uses machine.run
  claim never uses Chart.of
  claim never uses computer.choose

  // The first guess or pass that's typed is the one that's taken.
  claim before Session.read_line { not (last command.parse returned some(:guess(_) | :pass)) }

  claim if succeeds {
    last command.parse returned some(reply)
      and reply == if result is some(guess) { :guess(guess) } else { :pass }
  }

  loop {
    match @ask(screen.guess_prompt(move)) {
      some(:guess(guess)) => return guess
      some(:pass) => return none
      some(:command(:board)) => Console.print(screen.listing(program))
      else => refuse(:not_a_guess)
    }
  }
}

// The human's move, and whether `depths` showed a chart while it was being chosen.
data Choice { move: Move, has_seen_depths: Bool }

// This isn't given the Round, so nothing that it prints can come from the computer's hand. `start`
// is the view as the turn begins, and `current`, here and below, is what's left after any erasure.
fn Session.ask_move(edit self, start: View) -> Choice {
  claim if succeeds { is_legal(start, result.move) }
  claim before screen.depths(_) { old @is_practice }
  claim if succeeds { result.has_seen_depths == (screen.depths called) }

  // An erasure stands until it's taken back, and the board and the prompts go by what it leaves.
  claim before Session.ask_change(_, current, erasure) {
    current == start.after(erasure)
      and last screen.board(shown) returned _
      and shown == current
      and if erasure is some(place) {
        last Session.ask_change returned :erase(typed) and typed == place
      } else {
        not (last Session.ask_change returned :erase(_))
      }
  }

  // The move is made of the answers, and the player is only asked again after taking it back.
  claim before Session.ask_run(_, current, erasure, card, place) {
    last Session.ask_change(_, seen, erased) returned typed
      and typed == :insert(card, place)
      and seen == current
      and erased == erasure
  }

  claim before Session.ask_change { not (last Session.ask_run returned some(_)) }
  claim if succeeds {
    last Session.ask_run returned some(move) and result.move == move
  }

  Console.print("\n{screen.human_turn_heading}")
  var erasure: Place? = none, has_seen_depths = false
  loop {
    current = start.after(erasure)
    Console.print(screen.board(current, @is_learning))
    match @ask_change(current, erasure, edit has_seen_depths) {
      :erase(place) => erasure = place
      :back => erasure = none
      :insert(card, place) => {
        if @ask_run(current, erasure, card, place, edit has_seen_depths) is some(move) {
          return Choice { move, has_seen_depths }
        }

        erasure = none
      }
    }
  }
}

// What a player may do to the program before a card has gone in.
type Change = erase(Place) | back | insert(Card, Place)

// `erasure` is the one that this turn has made so far, if any.
fn Session.ask_change(
  edit self,
  current: View,
  erasure: Place?,
  edit has_seen_depths: Bool,
) -> Change {
  claim before screen.depths(chart) { chart.program == current.program }
  claim before screen.board(shown) { shown == current }

  // The first legal change that's typed is the one that's taken.
  claim before Session.ask_command {
    not (last Session.ask_command returned typed and is_legal_change(current, erasure, typed))
  }

  claim if succeeds {
    last Session.ask_command returned typed
      and is_legal_change(current, erasure, typed)
      and match result {
        :erase(place) => typed == :erase(place)
        :back => typed == :back
        :insert(card, place) => typed == :insert(card, place)
      }
  }

  loop {
    match @ask_command(screen.insertion_prompt(current)) {
      :erase(_) if erasure is not none => refuse(:second_erasure)
      :erase(place) => {
        current.check_erasure(place) catch reason {
          refuse(reason)
          continue
        }

        return :erase(place)
      }
      :insert(card, place) => {
        current.check_insertion(card, place) catch reason {
          refuse(reason)
          continue
        }

        return :insert(card, place)
      }
      :back if erasure is not none => return :back
      :run(_, _) | :back => refuse(:nothing_inserted)
      :board => Console.print(screen.board(current, @is_learning))
      :depths => @show_depths(current.program, edit has_seen_depths)
    }
  }
}

// Returns none if the player takes the turn back.
fn Session.ask_run(
  edit self,
  current: View,
  erasure: Place?,
  card: Card,
  place: Place,
  edit has_seen_depths: Bool,
) -> Move? {
  claim before screen.depths(chart) { chart.program == current.program.with_card(card, place) }

  // The first run that's typed with a number from the hand is the one that's taken.
  claim before Session.ask_command {
    not (last Session.ask_command returned :run(_, typed)
      and current.hand.numbers.any(held => held == typed))
  }

  claim if succeeds {
    last Session.ask_command returned typed and match result {
      some(move) => typed == :run(move.routine, move.number)
        and move.erasure == erasure
        and move.card == card
        and move.place == place
      none => typed == :back
    }
  }

  program = current.program.with_card(card, place)
  Console.print(screen.listing(program))
  loop {
    match @ask_command(screen.run_prompt(current)) {
      :run(routine, typed) => {
        number = current.check_number(typed) catch reason {
          refuse(reason)
          continue
        }

        return Move { erasure, card, place, routine, number }
      }
      :erase(_) => refuse(:erasure_after_insertion)
      :insert(_, _) => refuse(:second_insertion)
      :back => return none
      :board => Console.print(screen.listing(program))
      :depths => @show_depths(program, edit has_seen_depths)
    }
  }
}

fn Session.show_depths(self, program: Program, edit has_seen_depths: Bool) {
  if not @is_practice { return refuse(:depths_need_practice) }

  has_seen_depths = true
  Console.print(screen.depths(Chart.of(program)))
}

fn Session.ask_command(edit self, prompt: Str) -> Command {
  loop {
    if @ask(prompt) is some(:command(typed)) { return typed }
    refuse(:not_a_command)
  }
}

// Every prompt comes through here. It deals with `rules` and `quit`, and never returns them.
fn Session.ask(edit self, prompt: Str) -> Reply? {
  loop {
    match command.parse(@read_line(prompt), @is_learning) {
      some(:rules) => Console.print(screen.rules(@is_learning))
      some(:quit) => fail Left {}
      reply => return reply
    }
  }
}

fn Session.read_line(edit self, prompt: Str) -> Text {
  Console.print(prompt)
  line = @input.read_line() else fail Left {}
  line.utf8_lossy()
}

fn refuse(reason: Refusal) { Console.print(screen.refusal(reason)) }

spec fn rounds_won(player: Player) -> Int {
  Session.play_round.calls.count(call => call.result == player)
}

// `guess` is the answer to a question about `move`, which is about to be played on `program`.
spec fn was_answered(program: Program, move: Move, guess: Guess?) -> Bool {
  last Session.ask_guess(_, listed, asked) returned answer
    and listed == move.applied_to(program)
    and asked == move
    and answer == guess
}

spec fn is_legal_change(view: View, erasure: Place?, typed: Command) -> Bool {
  match typed {
    :erase(place) => erasure is none and can_erase(view, place)
    :back => erasure is not none
    :insert(card, place) => view.hand.cards.has(card) and view.program.has_place(place)
    :run(_, _) | :board | :depths => false
  }
}

spec fn is_turn_of(state: Round, player: Player) -> Bool {
  state.turns.size < 2 * turns_each
    and state.turns.all(turn => turn.outcome.ending == :returned)
    and (player == state.first) == (state.turns.size % 2 == 0)
}

// What's printed for a move whose card is in `program`: the true outcome as the prediction, then
// the machine's own run, and then the verdict on any guess.
fn account_of(program: Program, move: Move, guess: Guess?, stars: Int, folding: Folding) -> Text {
  run = machine.run(program, move.routine, move.number)
  verdict = if guess is some(made) {
    "{screen.verdict(run.outcome.judge(made), stars)}\n"
  } else {
    ""
  }

  "{screen.prediction(move, run.outcome)}\n{screen.run_report(program, run, folding)}\n{verdict}"
}
