import ./games { ask, findings_of, new_game, play, quake, settle, shake, shake_with, square_named }
import ./geology { Tremor }
import ./needles

test "a tremor is recorded by the stations that stood at the time" {
  var state = new_game()
  expect ask(state, "ann", "trace") fails :no_tremor_yet
  shake(edit state)
  before = ask(state, "ann", "trace")
  expect before.count("Tremor 1 at ") == 3

  _ = play(edit state, "ann", "lift I5")
  _ = play(edit state, "ann", "plant J7")
  shake(edit state)
  expect ask(state, "ann", "trace 1") == before
  expect ask(state, "ann", "trace").contains("Tremor 2 at J7, on fields")
}

test "a newcomer has no trace of an earlier tremor" {
  var state = new_game()
  shake(edit state)
  settle(edit state, "cy", "J7")
  expect ask(state, "cy", "trace 1") fails :not_recorded(Part { tremor: 1, rank: 0 })
  expect ask(state, none, "trace 1") fails :not_signed_in
}

test "a tremor closes when four newer ones have come, and is later forgotten" {
  var state = new_game()
  shake(edit state, 4)
  expect ask(state, "ann", "trace 1").starts_with("Tremor 1")
  expect ask(state, "ann", "trace 5") fails :no_such_tremor(5, 0)
  shake(edit state)
  expect ask(state, "ann", "trace 1") fails :tremor_closed(Part { tremor: 1, rank: 0 })
  shake(edit state, 36)
  expect ask(state, "ann", "trace 1") fails :no_such_tremor(1, 0)
  expect state.tremors.size() == 40 and state.sheets.size() == 2
}

test "a pick can be changed until it's published" {
  var state = new_game()
  shake(edit state)
  expect play(edit state, "ann", "publish 1") fails :nothing_picked
  _ = play(edit state, "ann", "pick 1 I5 3 9")
  _ = play(edit state, "ann", "pick 1 I5 3 10 1")
  _ = play(edit state, "ann", "pick 1 F16 4 5")
  expect state.board.readings_of(parts.main_of(1)).is_empty()

  expect play(edit state, "ann", "publish 1 I5")
    == "Published reading 1 of tremor 1: gap 7 +/- 1 s, so 2.75 to 4.25 squares from I5."
  expect play(edit state, "ann", "pick 1 I5 3 11") fails :already_published(_)
  expect play(edit state, "ann", "publish 1 I5") fails :already_published(_)
  expect play(edit state, "ann", "publish 1 N11") fails :nothing_picked
  expect play(edit state, "ann", "publish 1")
    == "Published reading 2 of tremor 1: gap 1 +/- 2 s, so 0 to 1.75 squares from F16."
}

test "a pick says when its source began, to its observer alone" {
  (marks, began) = each(("7 14", 6), ("7 15", 5), ("9 9", 9), ("0 3", 0), ("0 75", -18))
  var state = new_game()
  shake(edit state)
  expect play(edit state, "ann", "pick 1 I5 {marks}").contains(" from I5. Began at {began}.\n")
  expect not play(edit state, "ann", "publish 1").contains("Began")

  line = ask(state, "ann", "trace 1").lines()[15]
  expect line.starts_with("Published: gap ") and line.ends_with(" from I5. Began at {began}.")
  for query in ["trace 1", "readings 1", "map 1", "status"] {
    expect not ask(state, "bob", query).contains("Began")
  }
}

test "nobody picks, publishes or sees another's trace" {
  var state = new_game()
  shake(edit state)
  before = ask(state, "bob", "trace")
  _ = play(edit state, "ann", "pick 1 N11 3 9")
  expect ask(state, "bob", "trace") == before
  expect play(edit state, "bob", "publish 1 N11") fails :nothing_picked
  expect play(edit state, "bob", "pick 1 I5 3 9") fails :no_trace(_)
}

test "a pick that's left unpublished is lost when its tremor closes" {
  var state = new_game()
  shake(edit state)
  _ = play(edit state, "ann", "pick 1 I5 3 9")
  shake(edit state, 4)
  expect play(edit state, "ann", "publish 1") fails :tremor_closed(Part { tremor: 1, rank: 0 })
}

test "the status shows what's left to do" {
  var state = new_game()
  shake(edit state)
  for station in ["I5", "N11"] { _ = play(edit state, "ann", "pick 1 {station} 3 9") }
  _ = play(edit state, "ann", "publish 1 I5")
  overview = "Season 1 has 19 tremors to come.\nTremor 1 is open, with 1 reading."
  expect ask(state, none, "status") == overview
  expect ask(state, "ann", "status") == "{overview} Yours: I5 done, N11 to publish, F16 to pick"
}

// The seconds in which the trace that Ann is shown jumps.
fn jumps_seen(state: State, tremor: TremorNumber, station: Str) -> List<Int> {
  needles.jumps(noise_seed => {
    var noisy = copy state
    noisy.tremors.put(tremor, Tremor { ..state.tremor(tremor), noise_seed })
    reply = ask(noisy, "ann", "trace {tremor}") catch _ { panic("the tremor is open") }
    (reply.cut_text("Tremor {tremor} at {station},").1?.cut('\n').1) else panic("no such trace")
  })
}

test "marking the jumps in my traces keeps the source on the map, and earns full points" {
  var state = new_game(), readings = 0
  shake(edit state)
  for tremor in 1..=16 {
    shake(edit state)  // A newer tremor is open too, and mustn't be drawn in its place.
    [source] = state.tremor(tremor).sources else continue
    for station in ["I5", "N11", "F16"] {
      (fast, slow) = needles.true_arrivals(source, square_named(station))
      expect jumps_seen(state, tremor, station) == if fast == slow { [fast] } else { [fast, slow] }
      _ = play(edit state, "ann", "pick {tremor} {station} {fast} {slow} 1")
      readings += 1
    }

    _ = play(edit state, "ann", "publish {tremor}")
    expect findings_of(ask(state, none, "map {tremor}"))[0].words().has("{source.square}")
  }

  shake(edit state, 4)
  expect readings >= 24 and state.observer("ann").total_points == 5 * readings
}

// From I5, P7 is 7.28 squares away and P8 is 7.62, so both make a gap of 15 on the paper.
test "a gap that's off by just its tolerance keeps the source on the map, and is paid" {
  (place, gap) = each(("P7", 16), ("P8", 14))
  source = quake(place)
  var state = new_game()
  shake_with(edit state, [source])
  expect jumps_seen(state, 1, "I5") == [7, 22]

  _ = play(edit state, "ann", "pick 1 I5 7 {7 + gap} 1")
  _ = play(edit state, "ann", "publish 1")
  chart = ask(state, none, "map 1").lines()[1..]
  expect chart[1 + source.square.row][4 + 2 * source.square.column] == '#'
  shake(edit state, 4)
  expect state.observer("ann").total_points == 5
}
