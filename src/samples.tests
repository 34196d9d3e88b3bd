// Programs for tests.
import ./program { Card, Program }

pub fn program_of(a: [Card], b: [Card] = [], c: [Card] = []) -> Program {
  Program { routines: [copy a, copy b, copy c] }
}

// It recurses safely on 2, 4, 6 and 8. An odd number shrinks past 0, and overflows.
pub fn by_twos() -> Program { program_of([:shrink(2), :call(:a)]) }

// It calls itself twice, so its steps double with each level.
pub fn doubling() -> Program { program_of([:shrink(1), :call(:a), :call(:a)]) }
