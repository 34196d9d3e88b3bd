// Tests of games without --learn: a turn, then the prompts, then the duel, and last what's hidden.
import random
import server/scenarios
import ./games { play, rehearse, with_game }
import ./round { Hand, Round }

// Returns what a game prints for these lines, up to and with the prompt that it's left at.
fn shown_after(lines: [Str], options: Str) -> Text {
  output = play(lines.map(line => "{line}\n").join(""), options)
  output.trim_suffix("You leave the duel unfinished.\n")
}

// Finds two seeds whose first deals give the human one hand, and the computer different ones.
fn twin_seeds() -> (u64, u64) {
  var dealt = Map<Hand, (u64, Hand)>()
  for index in 0..10_000 {
    seed = u64(index)
    var rng = random.new(seed)
    state = Round.deal(:human, edit rng)
    (human, hidden) = (state.hand(:human), state.hand(:computer))
    (twin, other) = dealt.get_or_insert(human, (seed, hidden))
    if other.cards != hidden.cards and other.numbers != hidden.numbers { return (twin, seed) }
  }

  panic("there are far fewer hands than pairs of seeds")
}

test "a turn is predicted, run and answered" with scenarios {
  with_game(() => {
    output = play("score at A1\nA 9\nquit\n")
    expect output.contains("The computer predicts that A(9) will reach depth 3 and return.")
    expect output.contains("Returned: depth 3 + 2 scored = 5 points.")
    expect output.contains("The computer plays call A at A3, then A(4)")
    expect output.contains("Points: you 5, computer 10")
    expect output.contains("Your numbers: 3 5 6   (the computer holds all but one of 1 2 7 8)")
    expect output.ends_with("You leave the duel unfinished.\n")
  })
}

test "an overflow forfeits the round" with scenarios {
  with_game(() => {
    output = play("call A at A1\nA 3\n")
    expect output.contains("A(3) will reach depth 6 and overflow.")
    expect output.contains("frame 6: A(3) calls A(3) at A1\n  frame 7: A(3) doesn't fit")
    expect output.contains("You forfeit, so the computer wins the round.")
  })
}

test "running too long forfeits the round" with scenarios {
  with_game(() => {
    output = play("score at A1\nA 9\ncall C at B1\nA 5\n")
    expect output.contains("and run too long.") and output.contains("TOO LONG!")
    expect output.contains("You forfeit, so the computer wins the round.")
  })
}

test "a topple reveals the depths, the computer's numbers and a way out" with scenarios {
  with_game(() => {
    output = play("call A at A1\nA 3\n")
    expect output.contains("  A  over  over") and output.contains("The computer still held ")
    advice = output.cut_text("You had a way out: ").1 else panic("no way out was shown")
    retry = play("{advice.cut('.').0.replace(", then ", "\n")}\n")
    expect retry.cut_text("The computer plays").0.contains("Returned: ")
  })
}

test "a mistake is explained, and costs nothing" with scenarios {
  (input, message) = each(
    ("\nscore at A1\n", "That isn't a command."),
    ("3\nscore at A1\n", "That isn't a command."),
    ("shrink 2 at A1\nscore at A1\n", "You don't hold shrink 2."),
    ("score at A4\nscore at A1\n", "There's no A4."),
    ("A 9\nscore at A1\n", "Insert a card first."),
    ("score at A1\nA 4\n", "You don't hold the number 4."),
    ("score at A1\ncall A at A1\n", "It's one card a turn."),
    ("call A at A1\nback\nscore at A1\n", "A1  call A"),
  )

  with_game(() => {
    output = play("{input}A 9\n")
    expect output.contains(message)
    expect output.cut_text("The computer predicts").1
      == play("score at A1\nA 9\n").cut_text("The computer predicts").1
  })
}

test "the example in each prompt can be played" with scenarios {
  with_game(() => {
    output = play("call A at C3\nA 3\n")
    expect output.contains("For example: call A at C3\n")
    expect output.contains("For example: A 3 (or back)\n") and output.contains("Returned: ")
  })
}

test "board and rules show the game again, before and after the card goes in" with scenarios {
  with_game(() => {
    expect play("board\n").count("Your numbers: 3 5 6 9") == 2
    expect play("call A at A1\nboard\n").count("A1  call A") == 2
    expect play("rules\ncall A at A1\nrules\n").count("WHO TOPPLES THE STACK") == 3
  })
}

test "only practice shows the depths, before and after the card goes in" with scenarios {
  with_game(() => {
    input = "depths\ncall A at A1\ndepths\n"
    expect not play(input).contains("Depths for")
    output = play(input, "--seed 1 --practice")
    expect output.contains("  A     1     2     3     3") and output.contains("  A  over  over")
  })
}

test "at every prompt of a duel, a command that plays nothing is answered" with scenarios {
  seed = u64(each(0..2))
  (typed, _) = rehearse(seed)
  lines = typed.trim_end().lines()
  aside = each("rules", "board", "depths", "A 0", "score at A99")
  options = "--seed {seed}"
  with_game(() => {
    whole = shown_after(lines, options)
    for count in 0..lines.size {
      before = shown_after(lines[..count], options)
      prompt = before.trim_end().cut_last('\n').1 else panic("a prompt follows the rules")
      after = whole[before.size..]

      // The answer comes first, then the same prompt, and then the duel goes on as it would have.
      output = shown_after(lines[..count] + [aside] + lines[count..], options)
      expect output.starts_with(before) and output.ends_with("\n{prompt}\n{after}")
      expect not output[before.size..].trim_suffix("{prompt}\n{after}").is_blank()
    }
  })
}

test "the player can quit between rounds" with scenarios {
  with_game(() => {
    expect play("call A at A1\nA 3\nquit\n")
      .ends_with("next round.\nYou leave the duel unfinished.\n")
  })
}

test "the player can read the rules between rounds" with scenarios {
  with_game(() => {
    output = play("call A at A1\nA 3\nrules\n")
    expect output.count("WHO TOPPLES THE STACK") == 2 and not output.contains("Round 2")
  })
}

test "a duel goes to the first to win two rounds" with scenarios {
  seed = u64(each(0..20))
  (typed, winners) = rehearse(seed)
  won = winners.count(winner => winner == :human)
  headline = if won == 2 { "You win the duel!" } else { "The computer wins the duel." }
  with_game(() => {
    output = play(typed, "--seed {seed}")
    expect output.ends_with("{headline} Rounds won: you {won}, computer {winners.size - won}.\n")
    expect output.lower_ascii().count("you win the round") == won
    expect output.lower_ascii().count("computer wins the round") == winners.size - won
  })
}

test "no prediction is shown while the move can be taken back" with scenarios {
  with_game(() => {
    expect not play("call A at A1\nboard\nA 4\nback\nscore at A1\n").contains("predicts")
  })
}

test "nothing that's shown before the computer's move depends on its hand" with scenarios {
  (one, another) = twin_seeds()

  // This tries every card and every number, so it meets each refusal and ends with a safe move.
  var input = "board\nrules\ndepths\nA 1\nscore at A9\n"
  for card in round.deck { input.add("{card} at C3\nboard\ndepths\nA 0\nback\n") }
  for card in round.deck { input.add("{card} at C3\n") }
  for number in round.all_numbers { input.add("B {number}\n") }
  practice = each("", " --practice")
  with_game(() => {
    shown = [one, another].map(seed => {
      output = play(input, "--seed {seed}{practice}").replace("--seed {seed}.", "")
      expect output.contains("Returned: ") and output.contains("--- The computer plays")
      copy output.cut_text("--- The computer plays").0
    })

    expect shown[0] == shown[1]
  })
}
