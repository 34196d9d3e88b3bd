// One round of the duel: the deal, the turns and who wins.
part proofs/round

import random { Rng }
import ./machine { Run }
import ./outcome {
  Guess, Number, Outcome, Verdict, bears_out, highest_number, points_for, stack_limit, step_limit,
}
import ./program { Card, Place, Program, Routine }
import ./refusals { Refusal }

pub const cards_each = 5
pub const turns_each = 4  // A player is dealt one number for each turn.
pub const points_per_star = 2
pub const stars_per_erasure = 2

pub const deck: List<Card> = List.filled(4, Card.score)
  + List.filled(4, Card.shrink(1))
  + List.filled(3, Card.shrink(2))
  + Routine.all.flat_map(routine => List.filled(3, Card.call(routine)))

pub const all_numbers: List<Number> = List.filled_by(highest_number, index => Number(index + 1))

pub type Player = human | computer

pub fn Player.other(self) -> Player {
  claim result != self

  if self == :human { :computer } else { :human }
}

pub data Hand { cards: List<Card>, numbers: List<Number> }

// Takes out any card at `erasure`, inserts `card` at `place`, and then runs `routine` with
// `number`.
pub data Move { erasure: Place? = none, card: Card, place: Place, routine: Routine, number: Number }

// The program that the move's run is made on.
pub fn Move.applied_to(self, program: Program) -> Program {
  after_erasure(program, @erasure).with_card(@card, @place)
}

fn after_erasure(program: Program, erasure: Place?) -> Program {
  if erasure is some(place) { program.without_card(place) } else { program }
}

// `guess` is what the human said of the run, whoever's it was.
pub data Turn { player: Player, move: Move, outcome: Outcome, guess: Guess? }

// A move's run, and the verdict on the human's guess about it, if there was one.
pub data Played { run: Run, verdict: Verdict? }

// All that one player may know. The other player's numbers are among `unseen`.
pub data View {
  program: Program,
  hand: Hand,
  unseen: List<Number>,
  is_last_turn: Bool,
  points: Int = 0,
  other_points: Int = 0,
  stars: Size = 0,
}

pub type Round {
  pub readonly program: Program,
  pub readonly first: Player,
  pub readonly turns: List<Turn>,
  pub readonly stars: Size = 0,  // Only the human has any.
  hands: [Hand; 2],
}
  // The players take turns, starting with the first, and nobody moves after a topple.
  claim @turns.size <= 2 * turns_each
  claim every index, turn in @turns { (turn.player == @first) == (index % 2 == 0) }
  claim every index in 0..@turns.size - 1 { @turns[index].outcome.ending == :returned }

  // A run's numbers are within the limits, so adding up points can't overflow.
  claim every turn in @turns {
    1 <= turn.outcome.depth <= stack_limit and 0 <= turn.outcome.scored <= step_limit
  }

  // The stars are this round's right guesses, less 2 for each erasure. The computer never erases.
  claim @stars
    == @turns.count(turn => turn.guess is some(guess) and bears_out(turn.outcome, guess))
      - 2 * @turns.count(turn => turn.move.erasure is not none)
  claim every turn in @turns { turn.player == :human or turn.move.erasure is none }

  // A hand has what was dealt, less a card and a number for each of its player's turns.
  claim every player: Player {
    hand = @hands[Int(player)]
    taken = (@turns.size + if player == @first { 1 } else { 0 }) / 2
    hand.cards.size == cards_each - taken and hand.numbers.size == turns_each - taken
  }

  // No number is held twice, played twice, or held after it was played.
  claim every number: Number {
    @hands[0].numbers.count_of(number)
        + @hands[1].numbers.count_of(number)
        + @turns.count(turn => turn.move.number == number)
      <= 1
  }

pub fn Round.deal(first: Player, edit rng: Rng) -> Round {
  claim result.first == first and result.turns.is_empty() and result.program == Program.starter()
  claim every card: Card {
    result.hand(:human).cards.count_of(card) + result.hand(:computer).cards.count_of(card)
      <= deck.count_of(card)
  }

  var cards = copy deck, numbers = copy all_numbers
  rng.shuffle(edit cards)
  rng.shuffle(edit numbers)
  hands = [Hand.dealt(cards, numbers, 0), Hand.dealt(cards, numbers, 1)]
  proof no_number_is_dealt_twice(numbers, hands[0].numbers, hands[1].numbers)
  Round { program: Program.starter(), first, turns: [], hands }
}

fn Hand.dealt(cards: [Card], numbers: [Number], seat: Int) -> Hand {
  Hand {
    cards: cards[seat * cards_each..(seat + 1) * cards_each].sorted_by(card => "{card}"),
    numbers: numbers[seat * turns_each..(seat + 1) * turns_each].sorted(),
  }
}

pub fn Round.hand(self, player: Player) -> read Hand { @hands[Int(player)] }

pub fn Round.view(self, player: Player) -> View {
  claim result.program == @program and result.hand == @hand(player)
  claim result.stars == if player == :human { @stars } else { 0 }

  // The other player holds all but one of the unseen numbers, as the board says.
  claim every number in @hand(player.other()).numbers { result.unseen.has(number) }
  claim result.unseen.size == @hand(player.other()).numbers.size + 1

  hand = @hand(player)
  unseen = all_numbers.filter(number => {
    not hand.numbers.has(number) and not @turns.any(turn => turn.move.number == number)
  })

  proof unseen_numbers(self, player)
  View {
    program: @program,
    hand,
    unseen,
    is_last_turn: @turns.size == 2 * turns_each - 1,
    points: @points(player),
    other_points: @points(player.other()),
    stars: if player == :human { @stars } else { 0 },
  }
}

// A view gives away nothing about the other player's hand.
pub proof fn hands_are_secret(one: Round, another: Round, player: Player) {
  require one.program == another.program and one.turns == another.turns
  require one.hand(player) == another.hand(player)
  claim one.view(player) == another.view(player)
}

pub fn Round.to_move(self) -> Player {
  claim (result == @first) == (@turns.size % 2 == 0)

  if @turns.last() is some(turn) { turn.player.other() } else { @first }
}

pub fn Round.points(self, player: Player) -> Int {
  claim never panics
  claim result == earned(@turns, player)

  own = @turns.filter(turn => turn.player == player)
  prove every turn in own {
    1 <= turn.outcome.depth <= stack_limit and 0 <= turn.outcome.scored <= step_limit
  }

  own.sum(turn => turn.outcome.points())
}

// What a player's own runs have earned.
spec fn earned(turns: [Turn], player: Player) -> Int {
  turns.sum(turn => if turn.player == player { points_for(turn.outcome) } else { 0 })
}

pub fn Round.star_points(self) -> Int { @stars * points_per_star }

// The points that decide a round in which nobody topples.
pub fn Round.total(self, player: Player) -> Int {
  claim never panics
  claim result == earned_with_stars(self, player)

  @points(player) + if player == :human { @star_points() } else { 0 }
}

spec fn earned_with_stars(round: Round, player: Player) -> Int {
  earned(round.turns, player) + if player == :human { 2 * round.stars } else { 0 }
}

pub fn Round.toppler(self) -> Player? {
  // Nobody is blamed for a topple but a player whose own run failed to return.
  claim (result is none) == @turns.all(turn => turn.outcome.ending == :returned)
  claim if result is some(blamed) {
    @turns.any(turn => turn.player == blamed and turn.outcome.ending != :returned)
  }

  @turns.first_where(turn => turn.outcome.topples())?.player
}

// Returns none while the round goes on. A tie goes to the first player, whose runs came earlier and
// so had fewer cards to score with.
pub fn Round.winner(self) -> Player? {
  claim never panics
  claim (result is none)
    == (@turns.size < 2 * turns_each and @turns.all(turn => turn.outcome.ending == :returned))
  claim if @toppler() is some(loser) { result is some(player) and player != loser }
  claim if @toppler() is none and result is some(player) {
    (own, others) = (earned_with_stars(self, player), earned_with_stars(self, player.other()))
    own > others or (own == others and player == @first)
  }

  if @toppler() is some(loser) { return loser.other() }
  if @turns.size < 2 * turns_each { return none }
  if @total(@first) >= @total(@first.other()) { @first } else { @first.other() }
}

pub fn View.check_erasure(self, place: Place) {
  claim succeeds == can_erase(self, place)

  if not @program.has_card(place) { fail Refusal.no_card_at(place) }
  if @stars < stars_per_erasure { fail Refusal.too_few_stars }
}

// What the player has left to play with, once any erasure has been made and paid for.
pub fn View.after(self, erasure: Place?) -> View {
  proved require if erasure is some(place) { can_erase(self, place) }
  claim match erasure {
    some(place) => result.program == @program.without_card(place) and result.stars == @stars - 2
    none => result == self
  }

  cost = if erasure is none { 0 } else { stars_per_erasure }
  View { ..self, program: after_erasure(@program, erasure), stars: @stars - cost }
}

pub fn View.check_insertion(self, card: Card, place: Place) {
  if not @hand.cards.has(card) { fail Refusal.no_such_card(card) }
  if not @program.has_place(place) { fail Refusal.no_such_place(place) }
}

pub fn View.check_number(self, number: Int) -> Number {
  @hand.numbers.first_where(held => held == number) else fail Refusal.no_such_number(number)
}

pub spec fn can_erase(view: View, place: Place) -> Bool {
  view.program.has_card(place) and view.stars >= 2
}

pub spec fn is_legal(view: View, move: Move) -> Bool {
  (if move.erasure is some(place) { can_erase(view, place) })
    and view.hand.cards.has(move.card)
    and after_erasure(view.program, move.erasure).has_place(move.place)
    and view.hand.numbers.has(move.number)
}

// Makes a move for whoever's turn it is. Both players' moves come through here.
pub fn Round.play(edit self, move: Move, guess: Guess? = none) -> Played {
  spec mover = (old self).to_move()
  claim succeeds == ((old self).winner() is none and is_legal((old self).view(mover), move))
  claim if fails { self == old self }
  claim @first == old @first
  claim if succeeds {
    @program == move.applied_to(old @program)
      and result.run == machine.run(@program, move.routine, move.number)
      and @turns == old @turns + [Turn { player: mover, move, outcome: result.run.outcome, guess }]
      and result.verdict == guess.map(made => result.run.outcome.judge(made))
  }

  // The mover pays that card and that number, and nothing else leaves either hand.
  claim if succeeds {
    is_permutation(@hand(mover).cards + [move.card], (old self).hand(mover).cards)
      and is_permutation(@hand(mover).numbers + [move.number], (old self).hand(mover).numbers)
      and @hand(mover.other()) == (old self).hand(mover.other())
  }

  if @winner() is not none { fail Refusal.round_is_over }
  player = @to_move()
  start = @view(player)
  if move.erasure is some(place) { start.check_erasure(place) }
  current = start.after(move.erasure)
  current.check_insertion(move.card, move.place)
  _ = current.check_number(move.number)

  edit hand = @hands[Int(player)]
  spend(edit hand.cards, move.card)
  spend(edit hand.numbers, move.number)
  if player == :human { @stars = current.stars }
  @program = current.program.with_card(move.card, move.place)
  run = machine.run(@program, move.routine, move.number)
  @turns.push(Turn { player, move, outcome: run.outcome, guess })
  verdict = guess.map(made => run.outcome.judge(made))
  if verdict is some(:right) { @stars += 1 }
  Played { run, verdict }
}

fn spend<T: Equal>(edit held: List<T>, item: T) {
  _ = held.remove(held.find(item) else panic("the move was checked"))
}
