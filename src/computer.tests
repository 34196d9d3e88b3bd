import random
import ./machine
import ./program { Program }
import ./round { Hand, Player, Round }
import ./samples { program_of }

// Lists every legal move that's safe, by running each on the machine.
fn safe_moves(view: View) -> List<Move> {
  var moves = List<Move>()
  for card in view.hand.cards {
    for target in Routine.all {
      for line in 0..=view.program.cards(target).size {
        place = Place { routine: target, line }
        program = view.program.with_card(card, place)
        for number in view.hand.numbers {
          for routine in Routine.all {
            if machine.run(program, routine, number).outcome.ending == :returned {
              moves.push(Move { card, place, routine, number })
            }
          }
        }
      }
    }
  }

  moves
}

// Every routine leads to A, which counts down by ones and so suits every small number.
fn funnel() -> Program {
  program_of([:shrink(1), :call(:a)], [:call(:a)], [:call(:a)])
}

test "it leaves a trap that suits only the numbers that it holds" {
  hand = Hand { cards: [:score, :shrink(1)], numbers: [2, 4, 6] }
  plan = choose(View { program: funnel(), hand, unseen: [1, 3, 5], is_last_turn: false })
  chart = Chart.of(funnel().with_card(plan.move.card, plan.move.place))
  for routine in Routine.all {
    expect hand.numbers.all(number => not chart.predict(routine, number).topples())
    expect [1, 3, 5].all(number => chart.predict(routine, number).topples())
  }
}

test "on the round's last turn it only goes for points" {
  hand = Hand { cards: [:score, :shrink(1)], numbers: [6] }
  plan = choose(View { program: funnel(), hand, unseen: [1], is_last_turn: true })
  expect plan.move.card == :score and plan.predicted.points() == 12
}

test "with no safe move it still moves, and knows that it will topple" {
  hand = Hand { cards: [:score], numbers: [9] }
  plan = choose(View { program: funnel(), hand, unseen: [1], is_last_turn: true })
  expect plan.predicted.ending == :overflowed
}

test "whoever goes first has a safe move with any card and any number" {
  hand = Hand { cards: [each(round.deck)], numbers: [each(round.all_numbers)] }
  view = View { program: Program.starter(), hand, unseen: [], is_last_turn: false }
  expect not safe_moves(view).is_empty()
}

test "its moves are legal, go as predicted and are safe if any is" (seed: u64, first: Player) {
  var rng = random.new(seed)
  var state = Round.deal(first, edit rng)
  while state.winner() is none {
    view = state.view(state.to_move())
    plan = choose(view)
    expect state.play(plan.move).run.outcome == plan.predicted
    expect plan.predicted.topples() == safe_moves(view).is_empty()
  }
}

test "it beats a player who makes safe moves at random" {
  var rng = random.new(1), wins = 0
  for _ in 0..25 {
    for first in Player.all {
      var state = Round.deal(first, edit rng)
      while state.winner() is none {
        view = state.view(state.to_move())
        is_human = state.to_move() == :human
        random_move = if is_human { rng.choice(safe_moves(view)) } else { none }
        _ = state.play(random_move else choose(view).move)
      }

      if state.winner() == :computer { wins += 1 }
    }
  }

  expect wins >= 45
}

test "a way out erases only if it has to and can, at the first place that helps" {
  // Every run overflows until one of the three calls has gone, or a counter shrinks to 0.
  program = program_of([:call(:b)], [:score, :call(:c)], [:call(:b)])
  stars = Size(each(0..4))
  hand = Hand { cards: [:score], numbers: [9] }
  view = View { program, hand, unseen: [2], is_last_turn: false, stars }
  expect way_out(view)?.erasure == if stars < 2 { none } else { Place { routine: :a, line: 0 } }

  able = View { ..view, hand: Hand { cards: [:shrink(1)], numbers: [1] } }
  expect way_out(able) == choose(able).move
}

test "a player is trapped, whatever the stars, if one erasure isn't enough" {
  twice = [Card.call(:a), :call(:b)]
  program = program_of(twice, [:call(:b), :call(:b)], twice)
  hand = Hand { cards: [:call(:b)], numbers: [9] }
  expect way_out(View { program, hand, unseen: [2], is_last_turn: false, stars: 6 }) is none
}
