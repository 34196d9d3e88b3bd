// Tests of the command itself: its options, and how it reads its input. Games are played in
// plain_play.tests, learning.tests and examples.tests.
import server/scenarios { becomes_true, run_command, start_command }
import ./games { play, with_game }

test "a game without a seed names the one that repeats it" with scenarios {
  with_game(() => {
    output = play("", "")
    seed = output.cut_text("--seed ").1 else panic("no seed was shown")
    expect play("", "--seed {seed.cut('.').0}") == output
  })
}

test "a wrong option is refused" with scenarios {
  with_game(() => {
    result = run_command("--seed x")
    expect result.exit_code == 2 and result.stdout == "" and result.stderr.contains("--seed")
  })
}

test "--help mentions --short" with scenarios {
  with_game(() => { expect play("", "--help").contains("  --short ") })
}

test "each prompt is shown before its answer is read" with scenarios {
  with_game(() => {
    game = start_command("--seed 1")
    expect becomes_true(1s, () => game.stdout().contains("Insert which card"))
    game.type_bytes([0xff, '\n'])
    game.type_text("score at A1\n")
    expect becomes_true(1s, () => game.stdout().contains("Run which routine"))
    game.type_text("quit\n")
    expect game.wait_for_exit(1s) == 0
  })
}
