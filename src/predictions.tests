import ./games { ask, last_line, new_game, play, settle, shake, square_named, told }
import ./news

test "a prediction is drawn and erased along lines, within its limit" {
  var state = new_game()
  expect play(edit state, "ann", "predict D8 W8 W9").contains("on 21 of the 40 squares")
  expect play(edit state, "ann", "predict D7 W7") fails :prediction_too_large
  expect play(edit state, "ann", "predict D7 V7 V8").contains("on 40 of the 40 squares")
  expect play(edit state, "ann", "erase D8 H8").contains("on 35 of the 40 squares")
  expect play(edit state, "ann", "predict J17 Q17") fails :at_sea(_)
  expect ask(state, "bob", "predict").contains("on 0 of the 40 squares")
  expect play(edit state, "ann", "erase all").contains("on 0 of the 40 squares")
}

test "erase rubs out one square, or the whole line through several" {
  var state = new_game()
  for line in ["predict F8 L8", "erase F8", "erase L8", "erase H8 J8"] {
    _ = play(edit state, "ann", line)
  }

  expect state.observer("ann").prediction == Set.of([square_named("G8"), square_named("K8")])
  _ = play(edit state, "ann", "predict F8 L8")
  expect play(edit state, "ann", "erase F8 L8").contains("on 0 of the 40 squares")
}

test "erase needs squares or all, and may name the sea, though predict may not" {
  var state = new_game()
  _ = play(edit state, "ann", "predict F8 L8")
  expect told(edit state, "ann", "erase") == "! Usage: erase SQUARE... | all"
  expect told(edit state, "ann", "erase all F8")
    == "! A square is a letter and a number, from A1 to Z20."
  expect told(edit state, "ann", "erase A1").contains("on 7 of the 40 squares")
  expect told(edit state, "ann", "erase A8 G8").contains("on 5 of the 40 squares")
  expect told(edit state, "ann", "predict J17 Q17") == "! M17 is at sea."
  expect told(edit state, "ann", "predict").contains("on 5 of the 40 squares")
  expect told(edit state, "ann", "erase ALL").contains("on 0 of the 40 squares")
}

test "a prediction is settled once, against the faults of its own season" {
  var state = new_game()
  shake(edit state, 20)
  state.faults = island.path([square_named("F8"), square_named("P8")])
  _ = play(edit state, "ann", "predict O8 R8")
  _ = play(edit state, "ann", "predict P8")
  _ = play(edit state, "bob", "predict F10")
  expect ask(state, "ann", "faults") fails :first_season

  shake(edit state)
  expect news.since(state, "ann", 20).lines()[1]
    == "* It was won by ann, with 19 points. Your prediction earned +19, and you finished on 19."
  expect ask(state, "ann", "faults").contains("\n 8    , . . . # # # # # # # # # * * + x . ")
  expect ask(state, none, "faults").contains("\n 8    , . . . # # # # # # # # # # # . . . ")
  expect state.faults != state.revealed_faults

  shake(edit state, 20)
  expect state.observer("ann").total_points == 19 and state.observer("bob").total_points == -4
  expect ask(state, none, "faults").ends_with("Nobody won it.")
}

test "up to three winners are named, and more are counted" {
  (names, winners) = each(("ann bob cy", "ann and bob and cy"), ("ann bob cy dee", "4 observers"))
  var state = State.new()
  shake(edit state)
  for name in names.words() {
    settle(edit state, Name(name))
    _ = play(edit state, Name(name), "predict {state.faults[0]}")
  }

  shake(edit state, 20)
  expect last_line(ask(state, none, "faults")) == "It was won by {winners}, with 10 points."
}

test "a prediction made before the first tremor counts" {
  var state = new_game()
  _ = play(edit state, "ann", "predict F8")
  shake(edit state)
  expect state.observer("ann").prediction.size == 1
}

test "guessing blindly loses points" (seed: u64) {
  var state = new_game()
  shake(edit state, seed: seed)
  expect scoring.prediction_points(island.land(), state.faults) < 0
}
