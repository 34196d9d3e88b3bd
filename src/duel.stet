// A duel is a series of rounds, in which the players take turns to go first.
import ./round { Player }

pub const wins_needed = 2

// The winner of each round so far.
pub data Duel { winners: List<Player> = [] }

pub fn Duel.wins(self, player: Player) -> Int { @winners.count(winner => winner == player) }

pub fn Duel.next_first(self) -> Player {
  if @winners.size % 2 == 0 { :human } else { :computer }
}

pub fn Duel.champion(self) -> Player? {
  Player.all.first_where(player => @wins(player) >= wins_needed)
}

expect Duel {}.next_first() == :human and Duel { winners: [:human] }.next_first() == :computer
expect Duel { winners: [:human, :computer] }.champion() is none
expect Duel { winners: [:human, :computer, :computer] }.champion() == :computer
