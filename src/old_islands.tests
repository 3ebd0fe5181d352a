import ./games { ask, closings, island_of, publish_gap, quake, shake, shake_with }

// At N11, the main source's gap is 8, and the second quake's is 6.
test "a tremor from before there were parts keeps the old rule, for its main readings alone" {
  (part, gap, new_rule, old_rule) = each(
    ("1", 9, "sound, +5", "sound, +5"),
    ("1", 6, "wrong part, -3", "sound, +5"),
    ("1", 30, "missed, -3", "missed, -3"),
    ("1b", 6, "sound, +5", "sound, +5"),
    ("1b", 9, "wrong part, -3", "wrong part, -3"),
    ("1b", 30, "missed, -3", "missed, -3"),
  )
  predates_parts = each(false, true)
  var state = island_of([("bob", "N11")])
  shake_with(edit state, [quake("K8", start: 6), quake("P13", start: 15)])
  state.tremors.put(1, Tremor { ..state.tremor(1), predates_parts })
  publish_gap(edit state, "bob", part, "N11", gap)
  shake(edit state, 4)

  judgment = if predates_parts { old_rule } else { new_rule }
  expect closings(state, "bob", 4) == ["* Tremor {part} has closed. Your readings: N11 {judgment}."]
  expect ask(state, none, "readings {part}").ends_with("({judgment})")
  expect state.observer("bob").total_points == if judgment.starts_with("sound") { 5 } else { -3 }
}
