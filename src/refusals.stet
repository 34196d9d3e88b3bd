// Each reason that the game has for turning down a line. screen.refusal puts them into words.
import ./program { Card, Place }

pub type Refusal =
  // The round doesn't allow the move.
  | round_is_over
  | no_such_card(Card)
  | no_such_place(Place)
  | no_such_number(Int)
  | no_card_at(Place)
  | too_few_stars
  // The line doesn't suit the prompt.
  | not_a_command
  | not_a_guess
  | nothing_inserted
  | second_insertion
  | second_erasure
  | erasure_after_insertion
  | depths_need_practice
