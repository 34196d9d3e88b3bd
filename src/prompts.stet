// The dialogue at each prompt. Every prompt is a whole line, and so is every answer.
import io
import ./chart { Chart }
import ./command { Command, Reply }
import ./computer
import ./machine
import ./outcome { Guess }
import ./program { Card, Place, Program }
import ./refusals { Refusal }
import ./round { Move, View, can_erase, is_legal }
import ./screen

// The player typed quit, or the input ended.
pub data Left {}

pub type Dialogue {
  input: io.Reader,
  pub readonly is_practice: Bool,
  pub readonly is_learning: Bool,
}

pub fn Dialogue.new(is_practice: Bool, is_learning: Bool) -> Dialogue {
  Dialogue { input: io.stdin(), is_practice, is_learning }
}

// The human's move, and whether `depths` showed a chart while it was being chosen.
pub data Choice { move: Move, has_seen_depths: Bool }

// This isn't given the Round, so nothing that it prints can come from the computer's hand. `start`
// is the view as the turn begins, and `current`, here and below, is what's left after any erasure.
pub fn Dialogue.ask_move(edit self, start: View) -> Choice {
  claim if succeeds { is_legal(start, result.move) }
  claim before screen.depths(_) { old @is_practice }
  claim if succeeds { result.has_seen_depths == (screen.depths called) }

  // An erasure stands until it's taken back, and the board and the prompts go by what it leaves.
  claim before Dialogue.ask_change(_, current, erasure) {
    current == start.after(erasure)
      and last screen.board(shown) returned _
      and shown == current
      and if erasure is some(place) {
        last Dialogue.ask_change returned :erase(typed) and typed == place
      } else {
        not (last Dialogue.ask_change returned :erase(_))
      }
  }

  // The move is made of the answers, and the player is only asked again after taking it back.
  claim before Dialogue.ask_run(_, current, erasure, card, place) {
    last Dialogue.ask_change(_, seen, erased) returned typed
      and typed == :insert(card, place)
      and seen == current
      and erased == erasure
  }

  claim before Dialogue.ask_change { not (last Dialogue.ask_run returned some(_)) }
  claim if succeeds {
    last Dialogue.ask_run returned some(move) and result.move == move
  }

  Console.print("\n{screen.human_turn_heading}")
  var erasure: Place? = none, has_seen_depths = false
  loop {
    current = start.after(erasure)
    Console.print(screen.board(current, @is_learning))
    match @ask_change(current, erasure, edit has_seen_depths) {
      :erase(place) => erasure = place
      :back => erasure = none
      :insert(card, place) => {
        if @ask_run(current, erasure, card, place, edit has_seen_depths) is some(move) {
          return Choice { move, has_seen_depths }
        }

        erasure = none
      }
    }
  }
}

// What a player may do to the program before a card has gone in.
type Change = erase(Place) | back | insert(Card, Place)

// `erasure` is the one that this turn has made so far, if any.
fn Dialogue.ask_change(
  edit self,
  current: View,
  erasure: Place?,
  edit has_seen_depths: Bool,
) -> Change {
  claim before screen.depths(chart) { chart.program == current.program }
  claim before screen.board(shown) { shown == current }
  claim has_seen_depths == (old has_seen_depths or screen.depths called)

  // The first legal change that's typed is the one that's taken.
  claim before Dialogue.ask_command {
    not (last Dialogue.ask_command returned typed and is_legal_change(current, erasure, typed))
  }

  claim if succeeds {
    last Dialogue.ask_command returned typed
      and is_legal_change(current, erasure, typed)
      and match result {
        :erase(place) => typed == :erase(place)
        :back => typed == :back
        :insert(card, place) => typed == :insert(card, place)
      }
  }

  loop {
    match @ask_command(screen.insertion_prompt(current)) {
      :erase(_) if erasure is not none => refuse(:second_erasure)
      :erase(place) => {
        current.check_erasure(place) catch reason {
          refuse(reason)
          continue
        }

        return :erase(place)
      }
      :insert(card, place) => {
        current.check_insertion(card, place) catch reason {
          refuse(reason)
          continue
        }

        return :insert(card, place)
      }
      :back if erasure is not none => return :back
      :run(_, _) | :back => refuse(:nothing_inserted)
      :board => Console.print(screen.board(current, @is_learning))
      :depths => @show_depths(current.program, edit has_seen_depths)
    }
  }
}

// Returns none if the player takes the turn back.
fn Dialogue.ask_run(
  edit self,
  current: View,
  erasure: Place?,
  card: Card,
  place: Place,
  edit has_seen_depths: Bool,
) -> Move? {
  claim before screen.depths(chart) { chart.program == current.program.with_card(card, place) }
  claim has_seen_depths == (old has_seen_depths or screen.depths called)

  // The first run that's typed with a number from the hand is the one that's taken.
  claim before Dialogue.ask_command {
    not (last Dialogue.ask_command returned :run(_, typed)
      and current.hand.numbers.any(held => held == typed))
  }

  claim if succeeds {
    last Dialogue.ask_command returned typed and match result {
      some(move) => typed == :run(move.routine, move.number)
        and move.erasure == erasure
        and move.card == card
        and move.place == place
      none => typed == :back
    }
  }

  program = current.program.with_card(card, place)
  Console.print(screen.listing(program))
  loop {
    match @ask_command(screen.run_prompt(current)) {
      :run(routine, typed) => {
        number = current.check_number(typed) catch reason {
          refuse(reason)
          continue
        }

        return Move { erasure, card, place, routine, number }
      }
      :erase(_) => refuse(:erasure_after_insertion)
      :insert(_, _) => refuse(:second_insertion)
      :back => return none
      :board => Console.print(screen.listing(program))
      :depths => @show_depths(program, edit has_seen_depths)
    }
  }
}

fn Dialogue.show_depths(self, program: Program, edit has_seen_depths: Bool) {
  if not @is_practice { return refuse(:depths_need_practice) }

  has_seen_depths = true
  Console.print(screen.depths(Chart.of(program)))
}

// Returns none for a pass. `program` already has the move's card in it.
pub fn Dialogue.ask_guess(edit self, program: Program, move: Move) -> Guess? {
  // Nothing about the run is worked out here, so nothing can be given away.
  claim never uses machine.run
  claim never uses Chart.of
  claim never uses computer.choose

  // The first guess or pass that's typed is the one that's taken.
  claim before Dialogue.read_line { not (last command.parse returned some(:guess(_) | :pass)) }

  claim if succeeds {
    last command.parse returned some(reply)
      and reply == if result is some(guess) { :guess(guess) } else { :pass }
  }

  loop {
    match @ask(screen.guess_prompt(move)) {
      some(:guess(guess)) => return guess
      some(:pass) => return none
      some(:command(:board)) => Console.print(screen.listing(program))
      else => refuse(:not_a_guess)
    }
  }
}

// Without a pause, the next deal would scroll this round's ending away.
pub fn Dialogue.pause(edit self) {
  while @ask("\n{screen.pause_prompt}") is some(:command(_)) { refuse(:round_is_over) }
}

fn Dialogue.ask_command(edit self, prompt: Str) -> Command {
  loop {
    if @ask(prompt) is some(:command(typed)) { return typed }
    refuse(:not_a_command)
  }
}

// Every prompt comes through here. It deals with `rules` and `quit`, and never returns them.
fn Dialogue.ask(edit self, prompt: Str) -> Reply? {
  loop {
    match command.parse(@read_line(prompt), @is_learning) {
      some(:rules) => Console.print(screen.rules(@is_learning))
      some(:quit) => fail Left {}
      reply => return reply
    }
  }
}

fn Dialogue.read_line(edit self, prompt: Str) -> Text {
  Console.print(prompt)
  line = @input.read_line() else fail Left {}
  line.utf8_lossy()
}

fn refuse(reason: Refusal) { Console.print(screen.refusal(reason)) }

spec fn is_legal_change(view: View, erasure: Place?, typed: Command) -> Bool {
  match typed {
    :erase(place) => erasure is none and can_erase(view, place)
    :back => erasure is not none
    :insert(card, place) => view.hand.cards.has(card) and view.program.has_place(place)
    :run(_, _) | :board | :depths => false
  }
}
