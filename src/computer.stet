// The computer's choice of move. It gets only a View, so it can't look at the other hand.
import ./chart { Chart }
import ./meaning { Course, course_of, whole_run }
import ./outcome { Number, Outcome }
import ./program { Card, Place, Routine }
import ./round { Move, View, can_erase, is_legal }

// A move, what its run will come to, and how good the computer thinks it is.
pub data Plan { move: Move, predicted: Outcome, worth: Int }

// Worth is counted in hundredths of a point.
const point = 100

// How bad it is to hold a number on which this many routines topple. A number with no safe routine
// is far worse than the rest, since its holder has to find a card that mends the program.
table danger(toppling_routines: Int) -> Int {
  0    => 0
  1    => 3 * point
  2    => 6 * point
  else => 18 * point
}

// Picks the move that's worth most, and a safe one if there is any. It never erases.
pub fn choose(view: View) -> Plan {
  proved require view.hand.cards.size > 0 and view.hand.numbers.size > 0
  claim terminates
  claim result.move.erasure is none and is_honest(view, result)
  claim every move: Move {
    if move.erasure is none and is_legal(view, move) and is_safe(view, move) {
      is_safe(view, result.move)
    }
  }

  // There's a move to choose, since any card can go at the top of A.
  prove is_legal(view, Move {
    card: view.hand.cards[0],
    place: Place { routine: :a, line: 0 },
    routine: :a,
    number: view.hand.numbers[0],
  })

  all_plans(view).max_by(plan => (not plan.predicted.topples(), plan.worth))
    else panic("a player whose turn it is has a card and a number")
}

// Finds a safe turn for a player who may have stars to spend, and only erases if it has to. The
// computer never plays this: it's what it shows a player who toppled.
pub fn way_out(view: View) -> Move? {
  proved require view.hand.cards.size > 0 and view.hand.numbers.size > 0
  claim if result is some(move) { is_legal(view, move) and is_safe(view, move) }
  claim every move: Move {
    if is_legal(view, move) and is_safe(view, move) {
      result is some(found) and (found.erasure is none or move.erasure is not none)
    }
  }

  if safe_move(view, none) is some(move) { return move }
  places = view.program.places()
  for index, place in places {
    // No safe turn erases at a place that has been tried.
    invariant every move: Move {
      if move.erasure is some(erased) and places[..index].has(erased) {
        not (is_legal(view, move) and is_safe(view, move))
      }
    }

    view.check_erasure(place) catch _ { continue }
    if safe_move(view, place) is some(move) { return move }
  }

  none
}

// The move that the computer would choose after `erasure`, unless even that one topples.
fn safe_move(view: View, erasure: Place?) -> Move? {
  proved require view.hand.cards.size > 0 and view.hand.numbers.size > 0
  proved require if erasure is some(place) { can_erase(view, place) }
  claim if result is some(move) {
    move.erasure == erasure and is_legal(view, move) and is_safe(view, move)
  }

  claim every move: Move {
    if move.erasure == erasure and is_legal(view, move) and is_safe(view, move) {
      result is not none
    }
  }

  best = choose(view.after(erasure))
  prove every move: Move {
    if move.erasure == erasure and is_legal(view, move) {
      rest = Move { ..move, erasure: none }
      is_legal(view.after(erasure), rest)
        and course_after(view.after(erasure), rest) == course_after(view, move)
    }
  }

  if best.predicted.topples() { none } else { Move { ..best.move, erasure } }
}

fn all_plans(view: View) -> List<Plan> {
  claim every plan in result { plan.move.erasure is none and is_honest(view, plan) }
  claim every move: Move {
    if move.erasure is none and is_legal(view, move) {
      any plan in result { plan.move == move }
    }
  }

  view.hand.cards.flat_map(card => plans_with(view, card))
}

fn plans_with(view: View, card: Card) -> List<Plan> {
  require view.hand.cards.has(card)
  claim every plan in result { plan.move.erasure is none and is_honest(view, plan) }
  claim every move: Move {
    if move.erasure is none and move.card == card and is_legal(view, move) {
      any plan in result { plan.move == move }
    }
  }

  view.program.places().flat_map(place => plans_after(view, card, place))
}

// Lists each run that could follow one insertion.
fn plans_after(view: View, card: Card, place: Place) -> List<Plan> {
  require view.hand.cards.has(card) and view.program.has_place(place)
  claim every plan in result { plan.move.erasure is none and is_honest(view, plan) }
  claim every move: Move {
    if move.erasure is none
        and move.card == card
        and move.place == place
        and view.hand.numbers.has(move.number) {
      any plan in result { plan.move == move }
    }
  }

  chart = Chart.of(view.program.with_card(card, place))
  var plans = List<Plan>()
  for number in view.hand.numbers {
    trap = trap_worth(view, chart, number)
    for routine in Routine.all {
      predicted = chart.predict(routine, number)
      move = Move { card, place, routine, number }
      plans.push(Plan { move, predicted, worth: predicted.points() * point + trap })
    }
  }

  plans
}

// A good trap topples the numbers that the other player may hold, and suits the ones that are kept.
fn trap_worth(view: View, chart: Chart, spent: Number) -> Int {
  if view.is_last_turn { return 0 }
  kept = view.hand.numbers.filter(number => number != spent)
  average_danger(chart, view.unseen) - average_danger(chart, kept)
}

fn average_danger(chart: Chart, numbers: [Number]) -> Int {
  if numbers.is_empty() { return 0 }
  total = numbers.sum(number => {
    danger(Routine.all.count(routine => chart.predict(routine, number).topples()))
  })

  total / numbers.size
}

spec fn course_after(view: View, move: Move) -> Course {
  whole_run(move.applied_to(view.program), move.routine, move.number)
}

spec fn is_safe(view: View, move: Move) -> Bool { course_after(view, move).ending == :returned }

// The plan's move is legal, and its run has just the ending, depth, steps and score predicted.
spec fn is_honest(view: View, plan: Plan) -> Bool {
  is_legal(view, plan.move) and course_of(plan.predicted) == course_after(view, plan.move)
}
