import ./games { ask, new_game, play, shake }

test "a tremor is recorded by the stations that stood at the time" {
  var state = new_game()
  expect ask(state, "ann", "trace") fails :no_tremor_yet
  shake(edit state)
  before = ask(state, "ann", "trace")
  expect before.count("Tremor 1 at ") == 3

  _ = play(edit state, "ann", "lift I5")
  _ = play(edit state, "ann", "plant J7")
  shake(edit state)
  expect ask(state, "ann", "trace 1") == before
  expect ask(state, "ann", "trace").contains("Tremor 2 at J7, on fields")
}

test "a newcomer has no trace of an earlier tremor" {
  var state = new_game()
  shake(edit state)
  state.join("cy", "key")
  _ = play(edit state, "cy", "plant J7")
  expect ask(state, "cy", "trace 1") fails :not_recorded(1)
  expect ask(state, none, "trace 1") fails :not_signed_in
}

test "a tremor closes when four newer ones have come, and is later forgotten" {
  var state = new_game()
  shake(edit state, 4)
  expect ask(state, "ann", "trace 1").starts_with("Tremor 1")
  expect ask(state, "ann", "trace 5") fails :no_such_tremor(5)
  shake(edit state)
  expect ask(state, "ann", "trace 1") fails :tremor_closed(1)
  shake(edit state, 36)
  expect ask(state, "ann", "trace 1") fails :no_such_tremor(1)
  expect state.tremors.size() == 40 and state.sheets.size() == 2
}
