// Who Topples the Stack: a card duel against the computer, played a line at a time.
import cli
import io
import ./fold { Folding }
import ./prompts { Dialogue, Left }
import ./screen
import ./session { Session }
import ./turns

// A card duel against the computer: build a shared program, and run it without overflowing.
data Options {
  seed: u64?,      // deal the same cards as in an earlier game
  practice: Bool,  // let the depths command show the computer's predictions
  learn: Bool,     // guess how deep each run goes, to earn stars that can erase cards
  short: Bool,     // fold long traces, so that each takes at most 12 lines
}

Options is cli.Cli { seed as "--seed N" }

fn main() -> u8 {
  // No input crashes the game. The prover can't measure the native stack, on which the chart
  // recurses just once for each of a run's six frames.
  claim never panics except ["deep recursion"]

  // Each move is asked for in practice mode just if --practice was given.
  claim before Dialogue.ask_move(dialogue) {
    last cli.read<Options> returned options and dialogue.is_practice == options.practice
  }

  // Each round is played by the rules of --learn just if it was given.
  claim before Session.play_round(game) {
    last cli.read<Options> returned options and game.dialogue.is_learning == options.learn
  }

  // Traces are folded just if --short was given.
  claim before turns.play_and_show(folding: folding) {
    last cli.read<Options> returned options and folding == Folding.new(options.short)
  }

  options = cli.read<Options>("topple") catch e { return cli.report(e) }
  seed = options.seed else u64(Random.below(1_000_000))
  Console.print("{screen.rules(options.learn)}\n\n{screen.seed_note(seed)}")

  var game = Session.new(seed, options.practice, options.learn, Folding.new(options.short))
  game.play_duel() catch e {
    match e {
      Left(_) => Console.print(screen.farewell)
      io.Error(reason) => return io.report(2, "topple: {reason}")
    }
  }

  if options.learn { Console.print(screen.right_guesses(game.marks)) }
  0
}
