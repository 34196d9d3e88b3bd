// Runs a duel, round by round, and keeps what lasts from one round to the next.
import io
import random { Rng }
import ./duel { Duel, wins_needed }
import ./fold { Folding }
import ./outcome { bears_out }
import ./prompts { Dialogue }
import ./round { Player, Round }
import ./screen
import ./turns { is_turn_of }

pub type Session {
  rng: Rng,
  pub readonly dialogue: Dialogue,
  folding: Folding,
  pub readonly marks: List<Bool> = [],  // Whether each of the duel's guesses was right.
}

pub fn Session.new(seed: u64, is_practice: Bool, is_learning: Bool, folding: Folding) -> Session {
  Session { rng: random.new(seed), dialogue: Dialogue.new(is_practice, is_learning), folding }
}

pub fn Session.play_duel(edit self) {
  // Every move is played and shown in one place, whose claim says what it prints.
  claim never uses Round.play except [turns.play_and_show]
  claim never uses screen.prediction except [turns.play_and_show]
  claim never uses screen.run_report except [turns.play_and_show]
  claim never uses screen.verdict except [turns.play_and_show]
  claim never uses Log

  // Only a run's report can tell whether --short was given.
  claim never uses Folding.rows except [screen.run_report]
  claim never uses Folding.new

  // The turns get the dialogue that has the options that were given, and no other.
  claim never uses Dialogue.new

  // The players take turns to go first, and the first to win two rounds wins the duel.
  claim before Session.play_round(_, first) {
    (first == :human) == (Session.play_round.calls.size % 2 == 0)
  }

  claim before screen.duel_result(_, champion) {
    rounds_won(champion) == wins_needed and rounds_won(champion.other()) < wins_needed
  }

  var series = Duel {}
  loop {
    invariant series.winners.size == Session.play_round.calls.size
    invariant every player: Player { series.wins(player) == rounds_won(player) < wins_needed }

    Console.print("\n{screen.round_heading(series)}")
    series.winners.push(@play_round(series.next_first()))
    if series.champion() is some(champion) {
      return Console.print("\n{screen.duel_result(series, champion)}")
    }

    @dialogue.pause()
  }
}

fn Session.play_round(edit self, first: Player) -> Player {
  // Until the round is over, only the turns print anything.
  claim never uses Stdout except [turns.human_turn, turns.computer_turn, show_ending]
  claim before show_ending(state, winner) { state.first == first and state.winner() == winner }
  claim if succeeds { last show_ending(_, winner) returned _ and result == winner }

  var state = Round.deal(first, edit @rng)
  loop {
    if state.winner() is some(winner) {
      show_ending(state, winner, @dialogue.is_learning)
      return winner
    }

    @play_turn(edit state)
  }
}

fn Session.play_turn(edit self, edit state: Round) {
  proved require is_turn_of(state, state.to_move())

  // The guess that the round judged is marked as the run bore it out, and a pass isn't counted.
  claim if fails { Round.play never called and @marks == old @marks }
  claim if succeeds {
    last Round.play(_, _, guess) returned played
      and @marks
        == old @marks + if guess is some(made) { [bears_out(played.run.outcome, made)] } else { [] }
  }

  verdict = match state.to_move() {
    :human => turns.human_turn(edit state, edit @dialogue, @folding)
    :computer => turns.computer_turn(edit state, edit @dialogue, @folding)
  }

  if verdict is some(given) { @marks.push(given == :right) }
}

fn show_ending(state: Round, winner: Player, is_learning: Bool) {
  // The computer's numbers are laid open only after a topple.
  claim if state.toppler() is none {
    io.printed() == "\n{screen.round_result(state, winner, is_learning)}\n".bytes
  }

  if state.toppler() is not none { Console.print("\n{screen.post_mortem(state)}") }
  Console.print("\n{screen.round_result(state, winner, is_learning)}")
}

spec fn rounds_won(player: Player) -> Int {
  Session.play_round.calls.count(call => call.result == player)
}
