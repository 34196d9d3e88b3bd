test "a card goes in at the top, in the middle or at the end" {
  start = Program.starter()
  expect start.with_card(:score, Place { routine: :a, line: 0 }).cards(:a)
    == [:score, :shrink(1), :call(:b)]
  expect start.with_card(:shrink(2), Place { routine: :b, line: 1 }).cards(:b)
    == [:shrink(1), :shrink(2), :call(:c)]
  expect start.with_card(:call(:a), Place { routine: :c, line: 2 }).cards(:c)
    == [:shrink(1), :score, :call(:a)]
}

expect not Program.starter().has_place(Place { routine: :a, line: 3 })

test "any card can be taken out, even a routine's only one" {
  top = Place { routine: :b, line: 0 }
  start = Program.starter()
  expect start.without_card(Place { routine: :b, line: 1 }).cards(:b) == [:shrink(1)]
  expect start.without_card(top).cards(:b) == [:call(:c)]
  emptied = start.without_card(top).without_card(top)
  expect emptied.cards(:b).is_empty() and emptied.has_place(top) and not emptied.has_card(top)
}
