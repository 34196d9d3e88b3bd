// Tests of games with --learn: guesses and stars, and then erasures.
import server/scenarios
import ./games { play, rehearse, with_game }

const learning = "--seed 1 --learn"

// With seed 147, this brings the human to a second turn with two stars.
const two_stars = "score at B1\nA 3\n3\n5\n"

fn runs_and_results(output: Str) -> List<Str> {
  output.lines().filter(line => ["plays", "predicts", "#", "win"].any(word => line.contains(word)))
}

test "a guess is marked straight after the run's report" with scenarios {
  (guess, verdict) = each(
    ("3", "Right! Your stars: 1.\n"),
    ("4", "You guessed 4, but the answer was 3.\n"),
    ("Long", "You guessed long, but the answer was 3.\n"),
    ("pass", ""),
  )

  with_game(() => {
    output = play("score at A1\nA 3\n{guess}\n", learning)
    expect output.contains("= 5 points.\n{verdict}\n--- The computer plays")
  })
}

test "nothing of either player's run is shown until the question is answered" with scenarios {
  (input, runs) = each(("score at A1\nA 3\n", 0), ("score at A1\nA 3\npass\n", 1))
  ending = each("", "quit\n3\n")
  with_game(() => {
    output = play("{input}back\ndepths\n7\n\nboard\nrules\n{ending}", "{learning} --practice")
    expect output.count("Guess first.") == 4 and output.count("A right guess earns") == 2
    expect output.count("predicts") == runs and output.count("step  stack") == runs
    expect output.count("Points: ") == 1 and not output.contains("Depths for")
  })
}

test "a command that isn't board doesn't answer the question" with scenarios {
  line = each("back", "depths", "A 3", "score at A1", "erase A1")
  with_game(() => {
    output = play("score at A1\nA 3\n{line}\n", learning)
    expect output.contains("Guess first.") and not output.contains("predicts")
  })
}

test "at any other prompt, a guess is like any line that isn't a command" with scenarios {
  guess = each("1", "6", "over", "long", "pass")
  before = each("", "score at A1\n", "call A at A1\nA 3\npass\n")
  with_game(() => {
    expect play("{before}{guess}\n", learning) == play("{before}hello\n", learning)
  })
}

test "a chart of depths takes away the question about that turn's run, and no other"
    with scenarios {
  turn = each(
    "depths\nscore at A1\n",
    "score at A1\ndepths\n",
    "call A at A1\ndepths\nback\nscore at A1\n",
  )

  with_game(() => {
    output = play("{turn}A 3\npass\ncall A at A1\nA 5\n", "{learning} --practice")
    expect not output.contains("How deep will A(3)")
    expect output.contains("How deep will B(4)") and output.contains("How deep will A(5)")

    // Without --practice, depths shows no chart.
    expect play("{turn}A 3\n", learning).contains("How deep will A(3)")
  })
}

test "each round starts with no stars" with scenarios {
  with_game(() => {
    output = play("call A at A1\nA 3\nover\n\npass\n", learning)
    expect output.contains("Right! Your stars: 1.") and output.count("Your stars:   0") == 2
    expect not output.contains("Your stars add")
  })
}

test "a player who always passes plays the same duel as without --learn" with scenarios {
  seed = u64(each(0..8))
  with_game(() => {
    usual = play(rehearse(seed).0, "--seed {seed}")
    output = play(rehearse(seed, "pass\n").0, "--seed {seed} --learn")
    expect runs_and_results(output) == runs_and_results(usual)
    expect output.count("How deep will") == usual.count("predicts")
    expect output.count("\nYour stars add 0 points.\nNobody") == usual.count("Nobody toppled")
  })
}

test "a duel that's left before any guess says so" with scenarios {
  input = each("", "quit\n", "score at A1\nA 3\n", "score at A1\nA 3\npass\nquit\n")
  with_game(() => {
    expect play(input, learning)
      .ends_with("\nYou leave the duel unfinished.\nRight guesses: 0 of 0.\n")
  })
}

test "an erasure is refused for the first reason that applies" with scenarios {
  (input, message) = each(
    ("{two_stars}erase B1\ncall A at A1\nerase A9\n", "Erase before you insert."),
    ("{two_stars}erase B1\nerase A9\n", "It's one erasure a turn."),
    ("erase B4\n", "There's no card at B4."),
    ("score at B1\nA 3\n3\npass\nerase B1\n", "Erasing takes 2 stars."),
    ("score at B1\nA 3\nerase B1\n", "Guess first."),
  )

  with_game(() => {
    // The last line that's typed is refused and its prompt comes again. Then the input has ended.
    output = play(input, "--seed 147 --learn")
    [.., refusal, _prompt, _farewell, _right_guesses] = output.lines() else panic("too few lines")
    expect refusal == message
  })
}

test "after an erasure, board, depths and the places go by the shorter program" with scenarios {
  with_game(() => {
    input = "{two_stars}erase A2\nboard\ndepths\ncall A at A3\n"
    output = play(input, "--seed 147 --learn --practice")
    expect output.count("  A2  .   ") == 2 and output.count("Your stars:   0") == 3
    expect output.contains("  A{"     1".repeat(9)}\n") and output.contains("There's no A3.")
  })
}

test "an erasure that's taken back leaves no trace" with scenarios {
  undone = each("erase A2\nback\n", "erase A2\ncall A at A1\nback\n", "back\n")
  with_game(() => {
    outputs = [undone, ""].map(input => {
      play("{two_stars}{input}call C at A2\nA 9\nover\n", "--seed 147 --learn")
    })

    expect outputs[0].cut_text("How deep will A(9)").1
      == outputs[1].cut_text("How deep will A(9)").1
    expect outputs[0].contains("Right! Your stars: 3.")
    expect outputs[0].contains("Insert a card first.") == (undone == "back\n")
  })
}

test "between rounds, erase is a command only with --learn" with scenarios {
  with_game(() => {
    output = play("call A at A1\nA 3\npass\nerase B2\n", learning)
    expect output.contains("The round is over.") and not output.contains("Round 2")
    expect play("call A at A1\nA 3\nerase B2\n") == play("call A at A1\nA 3\n\n")
  })
}

test "the way out goes by the program and the stars that the turn began with" with scenarios {
  with_game(() => {
    output = play("{two_stars}erase B1\ncall A at A1\nA 9\npass\n", "--seed 147 --learn")
    expect output.contains("You had a way out: erase A2, call C at B1, then B(7).")
    retry = play("{two_stars}erase A2\ncall C at B1\nB 7\npass\n", "--seed 147 --learn")
    expect retry.count("Returned: ") == 3
  })
}
