// The limits on a run, and what a run comes to.

pub const stack_limit = 6
pub const step_limit = 30
pub const highest_number = 9

// A number card, which is the counter that a run starts with.
pub type Number = Int where 1 <= it <= highest_number

pub type Ending = returned | overflowed | out_of_steps

pub data Outcome {
  ending: Ending,
  depth: Int,   // The most frames that were on the stack at once.
  steps: Int,   // The cards that were carried out, with any call that was skipped or overflowed.
  scored: Int,  // How many of those were score cards.
}

pub fn Outcome.topples(self) -> Bool { @ending != :returned }

pub fn Outcome.points(self) -> Int {
  claim result == points_for(self)

  if @topples() { 0 } else { @depth + @scored }
}

// What a player may say of a run: that it returns having reached a depth, overflows or is too long.
pub type Guess = depth(Int) | over | long

pub Guess is Shown {
  fn text(self) -> Text {
    match self {
      :depth(depth) => "{depth}"
      :over => "over"
      :long => "long"
    }
  }
}

// The one guess that's right.
pub fn Outcome.answer(self) -> Guess {
  claim every guess: Guess { (guess == result) == bears_out(self, guess) }

  match @ending {
    :returned => :depth(@depth)
    :overflowed => :over
    :out_of_steps => :long
  }
}

pub type Verdict = right | wrong(guess: Guess, answer: Guess)

pub fn Outcome.judge(self, guess: Guess) -> Verdict {
  claim (result == :right) == bears_out(self, guess)
  claim if result is :wrong(guessed, answer) { guessed == guess and bears_out(self, answer) }

  if guess == @answer() { :right } else { :wrong(guess, @answer()) }
}

pub spec fn bears_out(outcome: Outcome, guess: Guess) -> Bool {
  match guess {
    :depth(depth) => outcome.ending == :returned and outcome.depth == depth
    :over => outcome.ending == :overflowed
    :long => outcome.ending == :out_of_steps
  }
}

// A run that returns earns its depth and what it scored. Any other earns nothing.
pub spec fn points_for(outcome: Outcome) -> Int {
  match outcome.ending {
    :returned => outcome.depth + outcome.scored
    :overflowed | :out_of_steps => 0
  }
}
