// The shared program that the players build: three routines, each a list of cards.

pub table Routine | letter: Str {
  a               | "A"
  b               | "B"
  c               | "C"
}

pub Routine is Shown {
  fn text(self) -> Text { @letter }
}

pub type Amount = Int where 1 <= it <= 2
pub type Card = score | shrink(Amount) | call(Routine)

pub Card is Shown {
  fn text(self) -> Text {
    match self {
      :score => "score"
      :shrink(amount) => "shrink {amount}"
      :call(routine) => "call {routine}"
    }
  }
}

// A position in a routine. `line` counts from 0 here, and from 1 where a player sees it.
pub data Place { routine: Routine, line: Size }

pub Place is Shown {
  fn text(self) -> Text { "{@routine}{@line + 1}" }
}

pub data Program { routines: [List<Card>; 3] }

// The program that each round starts with. It has no recursion, which is left to the players.
pub fn Program.starter() -> Program {
  Program { routines: [[:shrink(1), :call(:b)], [:shrink(1), :call(:c)], [:shrink(1), :score]] }
}

pub fn Program.cards(self, routine: Routine) -> [Card] { @routines[Int(routine)] }

// A card can go above any card of a routine, or at its end.
pub fn Program.has_place(self, place: Place) -> Bool { place.line <= @cards(place.routine).size }

pub fn Program.places(self) -> List<Place> {
  claim every place: Place { result.has(place) == @has_place(place) }

  Routine.all.flat_map(routine => @places_in(routine))
}

fn Program.places_in(self, routine: Routine) -> List<Place> {
  claim every place: Place {
    result.has(place) == (place.routine == routine and @has_place(place))
  }

  places = List.filled_by(@cards(routine).size + 1, line => Place { routine, line })
  prove every place: Place {
    if place.routine == routine and @has_place(place) { places[place.line] == place }
  }

  places
}

pub fn Program.with_card(self, card: Card, place: Place) -> Program {
  require @has_place(place)

  // The card lands on the line that was named, and every other card keeps its order.
  claim result.cards(place.routine)
    == @cards(place.routine)[..place.line] + [card] + @cards(place.routine)[place.line..]
  claim every other: Routine {
    other == place.routine or result.cards(other) == @cards(other)
  }

  var routines = copy @routines
  routines[Int(place.routine)].insert(place.line, card)
  Program { routines }
}

pub fn Program.has_card(self, place: Place) -> Bool { place.line < @cards(place.routine).size }

pub fn Program.without_card(self, place: Place) -> Program {
  require @has_card(place)

  // The card on the line that was named goes, and every other card keeps its order.
  claim result.cards(place.routine)
    == @cards(place.routine)[..place.line] + @cards(place.routine)[place.line + 1..]
  claim every other: Routine {
    other == place.routine or result.cards(other) == @cards(other)
  }

  var routines = copy @routines
  _ = routines[Int(place.routine)].remove(place.line)
  Program { routines }
}
