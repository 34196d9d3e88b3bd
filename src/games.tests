// Helpers for the tests that run the real main on a simulated machine.
import server/scenarios { run_command }
import ./main

pub fn with_game(scene: fn()) { scenarios.run(main.main, autostart: false, scene) }

// Returns what a game prints, which has to end without an error. With seed 1, the human is first
// dealt call A, call B, call C, score and shrink 1, and the numbers 3, 5, 6 and 9.
pub fn play(input: Str, options: Str = "--seed 1") -> Text {
  result = run_command(options, input: input)
  expect result.exit_code == 0 and result.stderr == ""
  result.stdout
}
