import ./games { ask, island_of, publish_gaps, shake }

test "readings are listed from the number that I give" {
  var state = island_of([("ann", "I5 U9 G17")])
  shake(edit state)
  publish_gaps(edit state, "ann", "1", [7, 20, 20])
  heading = "Tremor 1 is open, with 3 readings."
  first = "   1  ann: gap 7 +/- 1 s, so 2.75 to 4.25 squares from I5"
  second = "   2  ann: gap 20 +/- 1 s, so 9.25 to 10.75 squares from U9"
  third = "   3  ann: gap 20 +/- 1 s, so 9.25 to 10.75 squares from G17"
  expect ask(state, "ann", "readings 1 0").lines() == [heading, first, second, third]
  expect ask(state, "ann", "readings 1 3").lines() == [heading, third]
  expect ask(state, "ann", "readings 1 4") == heading
}

test "equal scores share a place" {
  var state = island_of([("ann", "I5"), ("bob", "I5"), ("cy", ""), ("dee", "")])
  shake(edit state)
  for name in ["ann", "bob"] { publish_gaps(edit state, Name(name), "1", [75]) }
  shake(edit state, 4)
  expect ask(state, none, "scores").lines() == [
    "      observer          season  all time",
    "   1  cy                     0         0",
    "   1  dee                    0         0",
    "   3  ann                   -3        -3",
    "   3  bob                   -3        -3",
  ]
}
