import ./games { ask, new_game, play, publish_gap, shake, true_gap }
import ./news

// In tremor 1, Ann has a tight and a loose reading that are sound, and Bob has one that missed.
fn game_with_readings() -> State {
  var state = new_game()
  shake(edit state)
  publish_gap(edit state, "ann", "I5", true_gap(state, "I5"), tolerance: 1)
  publish_gap(edit state, "ann", "N11", true_gap(state, "N11") + 3, tolerance: 4)
  publish_gap(edit state, "bob", "N11", 70, tolerance: 5)
  state
}

test "readings are judged when their tremor closes, and no sooner" {
  var state = game_with_readings()
  shake(edit state, 3)
  expect state.observer("ann").total_points == 0
  expect not ask(state, "ann", "readings 1").contains("(")

  shake(edit state)
  judgments = ask(state, none, "readings 1").lines().filter_map(line => line.cut('(').1)
  expect judgments == ["sound, +5)", "sound, +2)", "missed, -3)"]
  expect news.since(state, "ann", 4).lines()[0]
    == "* Tremor 1 has closed. Your readings: I5 sound, +5; N11 sound, +2."
  expect ask(state, none, "scores").lines()[1..]
    == ["   1  ann                    7         7", "   2  bob                   -3        -3"]
}

test "a reading is paid once, and a new season starts from nothing" {
  var state = game_with_readings()
  shake(edit state, 19)
  expect state.observer("ann").season_points == 7
  publish_gap(edit state, "ann", "I5", true_gap(state, "I5"), tolerance: 2)

  shake(edit state, 25)
  expect state.observer("ann").season_points == 0
  expect state.observer("ann").total_points == 11
  expect state.board.readings_of(1).is_empty()
}

test "long listings are cut short" {
  var state = new_game()
  names = List.filled_by(60, i => "cy{i}")
  for name in names {
    state.join(name, "key")
    _ = play(edit state, name, "plant I5")
  }

  shake(edit state)
  for name in names { publish_gap(edit state, name, "I5", 9, tolerance: 2) }
  expect ask(state, none, "readings").ends_with("\nMore: readings 1 51")
  expect ask(state, none, "readings 1 51").lines().size == 11
  expect ask(state, none, "scores").lines().size == 21
  expect ask(state, "cy9", "scores").ends_with("\n   1  cy9                    0         0")
}
