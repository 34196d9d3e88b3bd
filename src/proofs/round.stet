// Lemmas that count the number cards.
part of round

proof fn no_number_is_dealt_twice(shuffled: [Number], one: [Number], another: [Number]) {
  require is_permutation(shuffled, all_numbers)
  require is_permutation(one, shuffled[..turns_each])
  require is_permutation(another, shuffled[turns_each..2 * turns_each])
  claim every number: Number { one.count_of(number) + another.count_of(number) <= 1 } by {
    prove all_numbers.count_of(number) == 1
  }
}

spec fn is_unseen(round: Round, player: Player, number: Number) -> Bool {
  not round.hand(player).numbers.has(number)
    and not round.turns.any(turn => turn.move.number == number)
}

// The unseen numbers are the other player's, and the one that wasn't dealt.
proof fn unseen_numbers(round: Round, player: Player) {
  held = round.hand(player.other()).numbers
  claim every number in held { all_numbers.has(number) and is_unseen(round, player, number) } by {
    prove round.hand(player).numbers.count_of(number) == 0
    prove round.turns.count(turn => turn.move.number == number) == 0
  }

  claim all_numbers.count(number => is_unseen(round, player, number)) == held.size + 1

  played = round.turns.map(turn => turn.move.number)
  seen = round.hand(player).numbers + played
  count_unseen(seen)
}

// Each number that is seen leaves one fewer unseen.
proof fn count_unseen(seen: [Number]) {
  require every number: Number { seen.count_of(number) <= 1 }
  claim all_numbers.count(number => not seen.has(number)) == highest_number - seen.size

  last = seen.last() else return
  earlier = seen[..seen.size - 1]
  count_unseen(earlier)
  prove not earlier.has(last)
  prove all_numbers.count_of(last) == 1
  prove every number: Number { seen.has(number) == (earlier.has(number) or number == last) }
}
