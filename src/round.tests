import ./samples { by_twos, doubling, program_of }

// The human goes first, and each player holds five score cards.
fn round_of(program: Program, human: [Number], computer: [Number]) -> Round {
  cards = List.filled(5, Card.score)
  hands = [Hand { cards, numbers: copy human }, Hand { cards, numbers: copy computer }]
  Round { program, first: :human, turns: [], hands }
}

// Puts a score card where no run in these tests reaches it, and runs A.
fn run_a(number: Number) -> Move {
  Move { card: :score, place: Place { routine: :c, line: 0 }, routine: :a, number }
}

test "the deck is the one that README.md lists" {
  kinds = [Card.score, :shrink(1), :shrink(2), :call(:a), :call(:b), :call(:c)]
  expect kinds.map(kind => deck.count(card => card == kind)) == [4, 4, 3, 3, 3, 3]
}

test "each player is dealt five cards of the deck and four numbers that nobody else has" (
  seed: u64,
) {
  var rng = random.new(seed)
  round = Round.deal(:human, edit rng)
  for hand in round.hands { expect hand.cards.size == 5 and hand.numbers.size == 4 }
  expect Set.of(round.hands[0].numbers + round.hands[1].numbers).size == 8
  dealt = round.hands[0].cards + round.hands[1].cards
  for card in dealt {
    expect dealt.count(each => each == card) <= deck.count(each => each == card)
  }
}

test "a turn spends one card and one number, and passes to the other player" {
  var round = round_of(by_twos(), [2, 4, 6, 8], [1, 3, 5, 7])
  _ = round.play(run_a(6))
  expect round.hand(:human) == Hand { cards: List.filled(4, Card.score), numbers: [2, 4, 8] }
  expect round.points(:human) == 3 and round.points(:computer) == 0
  expect round.to_move() == :computer and round.winner() is none
  expect round.view(:computer).unseen == [2, 4, 8, 9]
}

test "a move needs a card, a place and a number that are there" {
  var round = round_of(by_twos(), [2, 4, 6, 8], [1, 3, 5, 7])
  expect round.play(Move { ..run_a(2), card: :call(:a) }) fails :no_such_card(_)
  expect round.play(Move {
    ..run_a(2),
    place: Place { routine: :a, line: 3 },
  }) fails :no_such_place(_)

  expect round.play(run_a(3)) fails :no_such_number(3)
  expect round == round_of(by_twos(), [2, 4, 6, 8], [1, 3, 5, 7])
}

test "toppling loses the round, however far ahead the player was" {
  var round = round_of(by_twos(), [1, 4, 6, 8], [2, 3, 5, 7])
  for number in [8, 2, 1] { _ = round.play(run_a(number)) }
  expect round.points(:human) > round.points(:computer)
  expect round.toppler() == :human and round.winner() == :computer
  expect round.play(run_a(3)) fails :round_is_over
}

test "with no topple, more points win, and a tie goes to the first player" {
  (human_last, last, lead, winner) = each(
    (Number(8), Number(1), 1, Player.human),
    (Number(8), Number(9), 0, Player.human),
    (Number(1), Number(9), -1, Player.computer),
  )

  // A(1) earns one point, and A earns two with any other number.
  var round = round_of(program_of([:shrink(1), :call(:b)]), [2, 4, 6, human_last], [3, 5, 7, last])
  for number in [2, 3, 4, 5, 6, 7, human_last] { _ = round.play(run_a(number)) }
  expect round.winner() is none and round.view(:computer).is_last_turn
  _ = round.play(run_a(last))
  expect round.points(:human) - round.points(:computer) == lead and round.winner() == winner
}

test "only the guess that the run bears out earns a star" {
  (program, number, answer) = each(
    (by_twos(), Number(6), Guess.depth(3)),
    (program_of([:shrink(1), :call(:a)]), Number(6), Guess.depth(6)),
    (by_twos(), Number(1), Guess.over),
    (doubling(), Number(4), Guess.long),
  )

  guess = each(Guess.depth(3), Guess.depth(4), Guess.depth(6), Guess.over, Guess.long)
  var round = round_of(program, [1, 4, 6, 8], [2, 3, 5, 7])
  expect round.play(run_a(number), guess).verdict
    == if guess == answer { Verdict.right } else { :wrong(guess, answer) }
  expect round.stars == if guess == answer { 1 } else { 0 }
}

test "each star adds 2 points before the winner or a tie is decided" {
  (stars, winner) = each((0, Player.computer), (1, Player.computer), (2, Player.human))

  // The human's runs earn 1 + 2 + 3 + 4 points, and the computer's 5 + 6 + 1 + 2. The stars come
  // from the last runs.
  var round = round_of(program_of([:shrink(1), :call(:a)]), [1, 2, 3, 4], [5, 6, 7, 8])
  for number in [1, 5, 2, 6, 3] { _ = round.play(run_a(number)) }
  _ = round.play(Move { ..run_a(7), routine: :b })
  _ = round.play(run_a(4), if stars == 2 { Guess.depth(4) } else { none })
  last = Move { card: :score, place: Place { routine: :b, line: 0 }, routine: :b, number: 8 }
  _ = round.play(last, if stars > 0 { Guess.depth(1) } else { none })
  expect round.points(:human) == 10 and round.total(:human) == 10 + 2 * stars
  expect round.total(:computer) == 14 and round.winner() == winner
}

test "stars never excuse a topple" {
  var round = round_of(by_twos(), [1, 4, 6, 8], [2, 3, 5, 7])
  _ = round.play(run_a(8), :depth(4))
  _ = round.play(run_a(2), :depth(1))
  _ = round.play(run_a(1), :over)
  expect round.stars == 3 and round.winner() == :computer
}

// It's the human's second turn, and `stars` of the two runs so far were guessed.
fn round_with_stars(stars: Int) -> Round {
  var round = round_of(by_twos(), [1, 4, 6, 8], [2, 3, 5, 7])
  _ = round.play(run_a(8), if stars >= 1 { Guess.depth(4) } else { none })
  _ = round.play(run_a(2), if stars >= 2 { Guess.depth(1) } else { none })
  round
}

const call_in_a = Place { routine: :a, line: 1 }

test "an erasure costs 2 stars, and comes before the insertion and the run" {
  var round = round_with_stars(2)
  move = Move { ..run_a(1), erasure: call_in_a, place: call_in_a }
  expect round.play(move, :depth(1)).run.outcome.points() == 2
  expect round.program.cards(:a) == [:shrink(2), :score] and round.stars == 1
}

test "an erasure needs a card and the stars, and one that's refused costs nothing" {
  stars = each(0..3)
  var round = round_with_stars(stars)
  dot = Place { routine: :a, line: 2 }
  expect round.play(Move { ..run_a(4), erasure: dot }) fails :no_card_at(_)
  if stars < 2 {
    expect round.play(Move { ..run_a(4), erasure: call_in_a }) fails :too_few_stars
  } else {
    expect round.play(Move { ..run_a(4), erasure: call_in_a, place: dot }) fails :no_such_place(_)
  }

  expect round == round_with_stars(stars)
}

test "the computer can't spend the human's stars" {
  var round = round_with_stars(2)
  _ = round.play(run_a(4))
  expect round.play(Move { ..run_a(3), erasure: call_in_a }) fails :too_few_stars
}
