import ./games { ask, new_game, play, shake }
import ./state { State }

// Ann's three readings of tremor 1 meet at K8.
fn located_game(seed: u64 = 1) -> State {
  var state = new_game()
  shake(edit state, seed: seed)
  for pick in ["I5 0 7", "N11 0 8", "F16 0 19"] { _ = play(edit state, "ann", "pick 1 {pick} 1") }
  _ = play(edit state, "ann", "publish 1")
  state
}

fn verdict(state: State, line: Str) -> Text {
  ask(state, none, line).lines().last() else panic("no reply")
}

test "each reading narrows the map" {
  state = located_game()
  expect verdict(state, "map 1 without ann") == "520 squares fit."
  expect verdict(state, "map 1 only 1") == "24 squares fit."
  expect verdict(state, "map 1 only 1 2") == "2 squares fit: L7 K8"
  expect verdict(state, "map") == "1 square fits: K8"
  expect ask(state, none, "map").contains("\n 8    , . . . . . . . . # . ")
}

test "contradictory readings are reported, and can be left out" {
  var state = located_game()
  _ = play(edit state, "bob", "pick 1 N11 0 30")
  _ = play(edit state, "bob", "publish 1")
  expect ask(state, none, "map 1").lines()[..4] == [
    "Tremor 1, from 4 of 4 readings",
    "CONFLICT: no square fits all of these readings.",
    "   1  ann: gap 7 +/- 1 s, so 3 to 4 squares from I5",
    "   4  bob: gap 30 +/- 2 s, so 14 to 16 squares from N11",
  ]

  choice = each("without 4", "without bob", "only ann", "only 1 ann 1", "agreed")
  expect verdict(state, "map 1 {choice}") == "1 square fits: K8"
}

test "neither the truth, a private pick nor the viewer moves the map" (seed: u64) {
  var state = located_game(seed)
  _ = play(edit state, "bob", "pick 1 N11 0 30")
  expect ask(state, "bob", "map 1") == ask(located_game(), none, "map 1")
}

test "a choice has to name readings that exist" {
  state = located_game()
  expect ask(state, none, "map 1 without 4") fails :no_such_reading(4)
  expect ask(state, none, "map 1 only ann bob") fails :no_readings_by("bob")
  expect ask(state, none, "map 1 {each("only", "2", "agreed 1")}") fails :bad_choice
  expect ask(state, none, "map 2") fails :no_such_tremor(2)
}

test "the survey draws pinned tremors, and reports the others" {
  var state = located_game()
  shake(edit state, 2)
  for pick in ["I5 0 7", "N11 0 8"] { _ = play(edit state, "ann", "pick 2 {pick} 1") }
  _ = play(edit state, "ann", "publish 2")
  survey = ask(state, none, "survey")
  expect survey.contains("\n 7      , . . . . . . . . 1 . ")
  expect survey.contains("\n 8    , . . . . . . . . 2 . . ")
  expect survey.ends_with("fewer: 1 2\nToo vague to draw: 3")

  _ = play(edit state, "bob", "pick 2 N11 0 30")
  _ = play(edit state, "bob", "publish 2")
  expect verdict(state, "survey") == "CONFLICT, so not drawn: 2. Try: survey agreed"
  expect ask(state, none, "survey {each("agreed", "without bob")}") == survey
}

test "a season's survey starts empty" {
  expect verdict(new_game(), "survey") == "Too vague to draw: none"

  var state = located_game()
  shake(edit state, 20)
  expect ask(state, none, "survey").ends_with("fewer: none\nToo vague to draw: 21")
  expect verdict(state, "map 1") == "1 square fits: K8"
}
