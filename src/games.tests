// Helpers for the tests that run the real main on a simulated machine.
import random
import server/scenarios { run_command }
import ./computer
import ./main
import ./round { Player, Round }

pub fn with_game(scene: fn()) { scenarios.run(main.main, autostart: false, scene) }

// Returns what a game prints, which has to end without an error. With seed 1, the human is first
// dealt call A, call B, call C, score and shrink 1, and the numbers 3, 5, 6 and 9.
pub fn play(input: Str, options: Str = "--seed 1") -> Text {
  result = run_command(options, input: input)
  expect result.exit_code == 0 and result.stderr == ""
  result.stdout
}

// Plays a duel in which the human thinks as the computer does. Returns what the human would type,
// with `reply` before each run, and each round's winner.
pub fn rehearse(seed: u64, reply: Str = "") -> (Text, List<Player>) {
  var rng = random.new(seed), typed = "", winners = List<Player>()
  for first in [Player.human, :computer, :human] {
    var state = Round.deal(first, edit rng)
    while state.winner() is none {
      move = computer.choose(state.view(state.to_move())).move
      if state.to_move() == :human {
        typed.add("{move.card} at {move.place}\n{move.routine} {move.number}\n")
      }

      typed.add(reply)
      _ = state.play(move)
    }

    typed.add("\n")
    winners.push(state.winner() else panic("the round is over"))
    if winners.size == 2 and winners[0] == winners[1] { break }
  }

  (typed, winners)
}
