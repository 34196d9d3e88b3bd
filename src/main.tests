// These tests run the real main on a simulated machine. With seed 1, the human is first dealt
// call A, call B, call C, score and shrink 1, and the numbers 3, 5, 6 and 9.
import random
import server/scenarios { becomes_true, run_command, start_command }
import ./computer
import ./games { play, with_game }
import ./round { Hand, Player, Round }

test "a turn is predicted, run and answered" with scenarios {
  with_game(() => {
    output = play("score at A1\nA 9\nquit\n")
    expect output.contains("The computer predicts that A(9) will reach depth 3 and return.")
    expect output.contains("Returned: depth 3 + 2 scored = 5 points.")
    expect output.contains("The computer plays call A at A3, then A(4)")
    expect output.contains("Points: you 5, computer 10")
    expect output.contains("Your numbers: 3 5 6   (the computer holds all but one of 1 2 7 8)")
    expect output.ends_with("You leave the duel unfinished.\n")
  })
}

test "an overflow forfeits the round" with scenarios {
  with_game(() => {
    output = play("call A at A1\nA 3\n")
    expect output.contains("A(3) will reach depth 6 and overflow.")
    expect output.contains("frame 6: A(3) calls A(3) at A1\n  frame 7: A(3) doesn't fit")
    expect output.contains("You forfeit, so the computer wins the round.")
  })
}

test "running too long forfeits the round" with scenarios {
  with_game(() => {
    output = play("score at A1\nA 9\ncall C at B1\nA 5\n")
    expect output.contains("and run too long.") and output.contains("TOO LONG!")
    expect output.contains("You forfeit, so the computer wins the round.")
  })
}

test "a mistake is explained, and costs nothing" with scenarios {
  (input, message) = each(
    ("\nscore at A1\n", "That isn't a command."),
    ("shrink 2 at A1\nscore at A1\n", "You don't hold shrink 2."),
    ("score at A4\nscore at A1\n", "There's no A4."),
    ("A 9\nscore at A1\n", "Insert a card first."),
    ("score at A1\nA 4\n", "You don't hold the number 4."),
    ("score at A1\ncall A at A1\n", "It's one card a turn."),
    ("call A at A1\nback\nscore at A1\n", "A1  call A"),
  )

  with_game(() => {
    output = play("{input}A 9\n")
    expect output.contains(message)
    expect output.cut_text("The computer predicts").1
      == play("score at A1\nA 9\n").cut_text("The computer predicts").1
  })
}

test "a game without a seed names the one that repeats it" with scenarios {
  with_game(() => {
    output = play("", "")
    seed = output.cut_text("--seed ").1 else panic("no seed was shown")
    expect play("", "--seed {seed.cut('.').0}") == output
  })
}

test "each prompt is shown before its answer is read" with scenarios {
  with_game(() => {
    game = start_command("--seed 1")
    expect becomes_true(1s, () => game.stdout().contains("Insert which card"))
    game.type_bytes([0xff, '\n'])
    game.type_text("score at A1\n")
    expect becomes_true(1s, () => game.stdout().contains("Run which routine"))
    game.type_text("quit\n")
    expect game.wait_for_exit(1s) == 0
  })
}

test "a wrong option is refused" with scenarios {
  with_game(() => {
    result = run_command("--seed x")
    expect result.exit_code == 2 and result.stdout == "" and result.stderr.contains("--seed")
  })
}

// Plays a duel in which the human thinks as the computer does. Returns what the human would type,
// with `reply` before each run, and each round's winner.
fn rehearse(seed: u64, reply: Str = "") -> (Text, List<Player>) {
  var rng = random.new(seed), typed = "", winners = List<Player>()
  for first in [Player.human, :computer, :human] {
    var state = Round.deal(first, edit rng)
    while state.winner() is none {
      move = computer.choose(state.view(state.to_move())).move
      if state.to_move() == :human {
        typed.add("{move.card} at {move.place}\n{move.routine} {move.number}\n")
      }

      typed.add(reply)
      _ = state.play(move)
    }

    typed.add("\n")
    winners.push(state.winner() else panic("the round is over"))
    if winners.size == 2 and winners[0] == winners[1] { break }
  }

  (typed, winners)
}

test "a duel goes to the first to win two rounds" with scenarios {
  seed = u64(each(0..20))
  (typed, winners) = rehearse(seed)
  won = winners.count(winner => winner == :human)
  headline = if won == 2 { "You win the duel!" } else { "The computer wins the duel." }
  with_game(() => {
    output = play(typed, "--seed {seed}")
    expect output.ends_with("{headline} Rounds won: you {won}, computer {winners.size - won}.\n")
    expect output.lower_ascii().count("you win the round") == won
    expect output.lower_ascii().count("computer wins the round") == winners.size - won
  })
}

test "the player can quit between rounds" with scenarios {
  with_game(() => {
    expect play("call A at A1\nA 3\nquit\n")
      .ends_with("next round.\nYou leave the duel unfinished.\n")
  })
}

test "the player can read the rules between rounds" with scenarios {
  with_game(() => {
    output = play("call A at A1\nA 3\nrules\n")
    expect output.count("WHO TOPPLES THE STACK") == 2 and not output.contains("Round 2")
  })
}

// Returns what a game prints for these lines, up to and with the prompt that it's left at.
fn shown_after(lines: [Str], options: Str) -> Text {
  output = play(lines.map(line => "{line}\n").join(""), options)
  output.trim_suffix("You leave the duel unfinished.\n")
}

test "at every prompt of a duel, a command that plays nothing is answered" with scenarios {
  seed = u64(each(0..2))
  (typed, _) = rehearse(seed)
  lines = typed.trim_end().lines()
  aside = each("rules", "board", "depths", "A 0", "score at A99")
  options = "--seed {seed}"
  with_game(() => {
    whole = shown_after(lines, options)
    for count in 0..lines.size {
      before = shown_after(lines[..count], options)
      prompt = before.trim_end().cut_last('\n').1 else panic("a prompt follows the rules")
      after = whole[before.size..]

      // The answer comes first, then the same prompt, and then the duel goes on as it would have.
      output = shown_after(lines[..count] + [aside] + lines[count..], options)
      expect output.starts_with(before) and output.ends_with("\n{prompt}\n{after}")
      expect not output[before.size..].trim_suffix("{prompt}\n{after}").is_blank()
    }
  })
}

test "a topple reveals the depths, the computer's numbers and a way out" with scenarios {
  with_game(() => {
    output = play("call A at A1\nA 3\n")
    expect output.contains("  A  over  over") and output.contains("The computer still held ")
    advice = output.cut_text("You had a way out: ").1 else panic("no way out was shown")
    retry = play("{advice.cut('.').0.replace(", then ", "\n")}\n")
    expect retry.cut_text("The computer plays").0.contains("Returned: ")
  })
}

test "only practice shows the depths, before and after the card goes in" with scenarios {
  with_game(() => {
    input = "depths\ncall A at A1\ndepths\n"
    expect not play(input).contains("Depths for")
    output = play(input, "--seed 1 --practice")
    expect output.contains("  A     1     2     3     3") and output.contains("  A  over  over")
  })
}

// Finds two seeds whose first deals give the human one hand, and the computer different ones.
fn twin_seeds() -> (u64, u64) {
  var dealt = Map<Hand, (u64, Hand)>()
  for index in 0..10_000 {
    seed = u64(index)
    var rng = random.new(seed)
    state = Round.deal(:human, edit rng)
    (human, hidden) = (state.hand(:human), state.hand(:computer))
    (twin, other) = dealt.get_or_insert(human, (seed, hidden))
    if other.cards != hidden.cards and other.numbers != hidden.numbers { return (twin, seed) }
  }

  panic("there are far fewer hands than pairs of seeds")
}

test "nothing that's shown before the computer's move depends on its hand" with scenarios {
  (one, another) = twin_seeds()

  // This tries every card and every number, so it meets each refusal and ends with a safe move.
  var input = "board\nrules\ndepths\nA 1\nscore at A9\n"
  for card in round.deck { input.add("{card} at C3\nboard\ndepths\nA 0\nback\n") }
  for card in round.deck { input.add("{card} at C3\n") }
  for number in round.all_numbers { input.add("B {number}\n") }
  practice = each("", " --practice")
  with_game(() => {
    shown = [one, another].map(seed => {
      output = play(input, "--seed {seed}{practice}").replace("--seed {seed}.", "")
      expect output.contains("Returned: ") and output.contains("--- The computer plays")
      copy output.cut_text("--- The computer plays").0
    })

    expect shown[0] == shown[1]
  })
}

test "board and rules show the game again, before and after the card goes in" with scenarios {
  with_game(() => {
    expect play("board\n").count("Your numbers: 3 5 6 9") == 2
    expect play("call A at A1\nboard\n").count("A1  call A") == 2
    expect play("rules\ncall A at A1\nrules\n").count("WHO TOPPLES THE STACK") == 3
  })
}

test "the example in each prompt can be played" with scenarios {
  with_game(() => {
    output = play("call A at C3\nA 3\n")
    expect output.contains("For example: call A at C3\n")
    expect output.contains("For example: A 3 (or back)\n") and output.contains("Returned: ")
  })
}

test "no prediction is shown while the move can be taken back" with scenarios {
  with_game(() => {
    expect not play("call A at A1\nboard\nA 4\nback\nscore at A1\n").contains("predicts")
  })
}

const learning = "--seed 1 --learn"

test "a guess is marked straight after the run's report" with scenarios {
  (guess, verdict) = each(
    ("3", "Right! Your stars: 1.\n"),
    ("4", "You guessed 4, but the answer was 3.\n"),
    ("Long", "You guessed long, but the answer was 3.\n"),
    ("pass", ""),
  )

  with_game(() => {
    output = play("score at A1\nA 3\n{guess}\n", learning)
    expect output.contains("= 5 points.\n{verdict}\n--- The computer plays")
  })
}

test "nothing of either player's run is shown until the question is answered" with scenarios {
  (input, runs) = each(("score at A1\nA 3\n", 0), ("score at A1\nA 3\npass\n", 1))
  ending = each("", "quit\n3\n")
  with_game(() => {
    output = play("{input}back\ndepths\n7\n\nboard\nrules\n{ending}", "{learning} --practice")
    expect output.count("Guess first.") == 4 and output.count("A right guess earns") == 2
    expect output.count("predicts") == runs and output.count("step  stack") == runs
    expect output.count("Points: ") == 1 and not output.contains("Depths for")
  })
}

test "each round starts with no stars" with scenarios {
  with_game(() => {
    output = play("call A at A1\nA 3\nover\n\npass\n", learning)
    expect output.contains("Right! Your stars: 1.") and output.count("Your stars:   0") == 2
    expect not output.contains("Your stars add")
  })
}

test "a player who always passes plays the same duel as without --learn" with scenarios {
  seed = u64(each(0..8))
  with_game(() => {
    usual = play(rehearse(seed).0, "--seed {seed}")
    output = play(rehearse(seed, "pass\n").0, "--seed {seed} --learn")
    expect runs_and_results(output) == runs_and_results(usual)
    expect output.count("How deep will") == usual.count("predicts")
    expect output.count("\nYour stars add 0 points.\nNobody") == usual.count("Nobody toppled")
  })
}

fn runs_and_results(output: Str) -> List<Str> {
  output.lines().filter(line => ["plays", "predicts", "#", "win"].any(word => line.contains(word)))
}

test "a chart of depths takes away the question about that turn's run, and no other"
    with scenarios {
  turn = each(
    "depths\nscore at A1\n",
    "score at A1\ndepths\n",
    "call A at A1\ndepths\nback\nscore at A1\n",
  )

  with_game(() => {
    output = play("{turn}A 3\npass\ncall A at A1\nA 5\n", "{learning} --practice")
    expect not output.contains("How deep will A(3)")
    expect output.contains("How deep will B(4)") and output.contains("How deep will A(5)")

    // Without --practice, depths shows no chart.
    expect play("{turn}A 3\n", learning).contains("How deep will A(3)")
  })
}

test "a duel that's left before any guess says so" with scenarios {
  input = each("", "quit\n", "score at A1\nA 3\n", "score at A1\nA 3\npass\nquit\n")
  with_game(() => {
    expect play(input, learning)
      .ends_with("\nYou leave the duel unfinished.\nRight guesses: 0 of 0.\n")
  })
}

// With seed 147, this brings the human to a second turn with two stars.
const two_stars = "score at B1\nA 3\n3\n5\n"

test "an erasure is refused for the first reason that applies" with scenarios {
  (input, message) = each(
    ("{two_stars}erase B1\ncall A at A1\nerase A9\n", "Erase before you insert."),
    ("{two_stars}erase B1\nerase A9\n", "It's one erasure a turn."),
    ("erase B4\n", "There's no card at B4."),
    ("score at B1\nA 3\n3\npass\nerase B1\n", "Erasing takes 2 stars."),
    ("score at B1\nA 3\nerase B1\n", "Guess first."),
  )

  with_game(() => {
    lines = play(input, "--seed 147 --learn").lines().map(line => "{line}")
    expect lines[lines.size - 4] == message
  })
}

test "after an erasure, board, depths and the places go by the shorter program" with scenarios {
  with_game(() => {
    input = "{two_stars}erase A2\nboard\ndepths\ncall A at A3\n"
    output = play(input, "--seed 147 --learn --practice")
    expect output.count("  A2  .   ") == 2 and output.count("Your stars:   0") == 3
    expect output.contains("  A{"     1".repeat(9)}\n") and output.contains("There's no A3.")
  })
}

test "an erasure that's taken back leaves no trace" with scenarios {
  undone = each("erase A2\nback\n", "erase A2\ncall A at A1\nback\n", "back\n")
  with_game(() => {
    outputs = [undone, ""].map(input => {
      play("{two_stars}{input}call C at A2\nA 9\nover\n", "--seed 147 --learn")
    })

    expect outputs[0].cut_text("How deep will A(9)").1
      == outputs[1].cut_text("How deep will A(9)").1
    expect outputs[0].contains("Right! Your stars: 3.")
    expect outputs[0].contains("Insert a card first.") == (undone == "back\n")
  })
}

test "between rounds, erase is a command only with --learn" with scenarios {
  with_game(() => {
    output = play("call A at A1\nA 3\npass\nerase B2\n", learning)
    expect output.contains("The round is over.") and not output.contains("Round 2")
    expect play("call A at A1\nA 3\nerase B2\n") == play("call A at A1\nA 3\n\n")
  })
}

test "the way out goes by the program and the stars that the turn began with" with scenarios {
  with_game(() => {
    output = play("{two_stars}erase B1\ncall A at A1\nA 9\npass\n", "--seed 147 --learn")
    expect output.contains("You had a way out: erase A2, call C at B1, then B(7).")
    retry = play("{two_stars}erase A2\ncall C at B1\nB 7\npass\n", "--seed 147 --learn")
    expect retry.count("Returned: ") == 3
  })
}

test "--help mentions --short" with scenarios {
  with_game(() => { expect play("", "--help").contains("  --short ") })
}
