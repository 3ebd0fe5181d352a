// One game with a second quake, in stages that follow each other.
import random
import ./games { ask, closings, island_of, play, play_all, quake, settle, shake, shake_with, told }
import ./observers { Name }
import ./state { State }

fn after_tremor_1() -> State {
  var state = island_of([("ann", "I5 U9 G17"), ("bob", "N11")])
  shake_with(edit state, [quake("K8", start: 6), quake("P13", start: 15)])
  state
}

const anns_picks: [Str; 6] = [
  "pick 1b I5 20 41 1",
  "pick 1 I5 7 14 1",
  "pick 1 U9 11 31 1",
  "pick 1 G17 10 30 1",
  "pick 1b U9 18 31 1",
  "pick 1b G17 19 39 1",
]

fn after_ann_publishes(names: [Str]) -> State {
  var state = after_tremor_1()
  play_all(edit state, "ann", anns_picks)
  for part in names { _ = play(edit state, "ann", "publish {part}") }
  state
}

fn after_bobs_mix_up() -> State {
  var state = after_ann_publishes(["1", "1b"])
  play_all(edit state, "bob", ["pick 1b N11 8 16 1", "publish 1b"])
  state
}

fn after_tremor_2() -> State {
  var state = after_bobs_mix_up()
  play_all(edit state, "bob", ["pick 1 N11 16 22 1", "publish 1"])
  shake_with(edit state, [quake("M6", start: 9)])
  play_all(edit state, "ann", [
    "pick 2 I5 11 19 1", "publish 2", "pick 2b I5 30 38 2", "publish 2b",
  ])
  play_all(edit state, "bob", ["pick 2b N11 0 75"])
  state
}

test "a second pick has marks and a line of its own, and leaves the main part unpicked" {
  var state = after_tremor_1()
  expect play(edit state, "ann", "pick 1b I5 20 41 1").lines()[13..] == [
    ": 0123456789012345678901234567890123456789012345678901234567890123456789012345",
    ":                     f                    s",
    "Mark it with: pick 1 I5 FAST SLOW",
    "1b: Picked: gap 21 +/- 1 s, so 9.75 to 11.25 squares from I5. Began at 15.",
    "Pick again to change it, or make it final: publish 1b",
  ]
  expect play(edit state, "ann", "publish 1") fails :nothing_picked
}

test "a trace shows the second pick below the main one" {
  state = after_ann_publishes(["1b"])
  traces = ask(state, "ann", "trace 1")
  expect traces.lines()[14..18] == [
    ":        F      S",
    ":                     f                    s",
    "Picked: gap 7 +/- 1 s, so 2.75 to 4.25 squares from I5. Began at 6.",
    "1b: Published: gap 21 +/- 1 s, so 9.75 to 11.25 squares from I5. Began at 15.",
  ]
  expect traces.lines().filter_map(line => line.cut_text(" Began at ").1)
    == ["6.", "15.", "6.", "15.", "5.", "14."]
  expect ask(state, "ann", "trace 1b") == traces
}

test "publishing the main part leaves the second one open to picks" {
  var state = after_ann_publishes([])
  expect play(edit state, "ann", "publish 1").lines().size == 3
  expect ask(state, none, "map 1").ends_with("\n1 square fits: K8")
  expect ask(state, none, "map 1b").starts_with("Tremor 1b, from 0 of 0 readings\n")
  expect ask(state, none, "map 1b").ends_with("\n520 squares fit.")
  expect play(edit state, "ann", "pick 1 I5 7 15") fails :already_published(_)
  expect play(edit state, "ann", "pick 1b I5 20 41 1").ends_with("publish 1b")
}

test "a second part's readings are numbered from 1, make its own map, and are final" {
  var state = after_ann_publishes(["1"])
  main_map = ask(state, none, "map 1")
  expect play(edit state, "ann", "publish 1b").lines() == [
    "Published reading 1 of tremor 1b: gap 21 +/- 1 s, so 9.75 to 11.25 squares from I5.",
    "Published reading 2 of tremor 1b: gap 13 +/- 1 s, so 5.75 to 7.25 squares from U9.",
    "Published reading 3 of tremor 1b: gap 20 +/- 1 s, so 9.25 to 10.75 squares from G17.",
  ]
  expect ask(state, none, each("map 1b", "map 1B")).ends_with("\n2 squares fit: P12 P13")
  expect ask(state, none, each("map 1", "map")) == main_map
  expect play(
    edit state,
    "ann",
    each("pick 1b I5 20 42", "publish 1b I5"),
  ) fails :already_published(_)
}

test "a reading of the wrong quake spoils only the part that it's published for" {
  var state = after_bobs_mix_up()
  map = ask(state, none, "map 1b")
  expect map.starts_with("Tremor 1b, from 4 of 4 readings\nCONFLICT")
  expect map.ends_with("with: map 1b without NUMBER, or: map 1b agreed")
  expect ask(state, none, "map 1b without bob").ends_with("\n2 squares fit: P12 P13")
  expect ask(state, none, "map 1 without bob") fails :no_readings_by("bob")
  expect ask(state, none, "map 1b agreed").lines()[1..] == [
    "CONFLICT: 2 groups of readings agree equally well.",
    "At P12 (2 squares): 1 2 3",
    "At P14 (2 squares): 2 3 4",
    "See one with: map 1b only NUMBERS",
  ]

  play_all(edit state, "bob", ["pick 1 N11 16 22 1", "publish 1"])
  expect ask(state, none, "map 1b") == map
}

test "a second quake that never happened can be read like any other" {
  state = after_tremor_2()
  expect ask(state, none, "readings 2b").lines() == [
    "Tremor 2b is open, with 1 reading.",
    "   1  ann: gap 8 +/- 2 s, so 2.75 to 5.25 squares from I5",
  ]
  expect ask(state, "bob", "trace 2").ends_with(" from N11. Began at -18.")
}

test "the status shows a second part once it has a reading, or I've picked it" {
  var state = after_tremor_1()
  bobs_status = ask(state, "bob", "status")
  expect not bobs_status.contains("1b")
  _ = play(edit state, "ann", "pick 1b I5 20 41 1")
  expect ask(state, "ann", "status")
    .ends_with("G17 to pick\nTremor 1b is open, with 0 readings. Yours: I5 to publish")
  expect ask(state, "bob", "status") == bobs_status

  expect ask(after_ann_publishes(["1", "1b"]), each(some(Name("bob")), none), "status")
    .ends_with("\nTremor 1b is open, with 3 readings.")
  expect ask(after_tremor_2(), "ann", "status").lines()[1..] == [
    "Tremor 1 is open, with 4 readings. Yours: I5 done, U9 done, G17 done",
    "Tremor 1b is open, with 4 readings. Yours: I5 done, U9 done, G17 done",
    "Tremor 2 is open, with 1 reading. Yours: I5 done, U9 to pick, G17 to pick",
    "Tremor 2b is open, with 1 reading. Yours: I5 done",
  ]
}

fn scores_of(state: State) -> List<Int> {
  [state.observer("ann").total_points, state.observer("bob").total_points]
}

test "each part is judged by its own source, and has its own line of news" {
  var state = after_tremor_2()
  shake(edit state, 2)
  expect scores_of(state) == [0, 0]

  shake(edit state)
  expect closings(state, "ann", 4) == [
    "* Tremor 1 has closed. Your readings: G17 sound, +5; I5 sound, +5; U9 sound, +5.",
    "* Tremor 1b has closed. Your readings: G17 sound, +5; I5 sound, +5; U9 sound, +5.",
  ]
  expect closings(state, "bob", 4) == [
    "* Tremor 1 has closed. Your readings: N11 wrong part, -3.",
    "* Tremor 1b has closed. Your readings: N11 wrong part, -3.",
  ]
  expect ask(state, none, each("readings 1", "readings 1b")).ends_with(" N11  (wrong part, -3)")
  expect scores_of(state) == [30, -6]

  shake(edit state)
  expect closings(state, "ann", 5) == [
    "* Tremor 2 has closed. Your readings: I5 sound, +5.",
    "* Tremor 2b has closed. Your readings: I5 no second quake, -3.",
  ]
  expect closings(state, "bob", 5).is_empty()
  expect ask(state, none, "readings 2b").ends_with(" I5  (no second quake, -3)")
  expect scores_of(state) == [32, -6]
  expect closings(state, "ann", 4).map(line => Text(line.cut_text(" has").0))
    == ["* Tremor 1", "* Tremor 1b", "* Tremor 2", "* Tremor 2b"]
}

test "a refusal names the part, unless it's of a trace" {
  var state = after_tremor_2()
  settle(edit state, "cy")
  expect told(edit state, "cy", "publish 1b") == "! You had no station up during tremor 1b."
  line = each("map 9b", "readings 9b", "pick 9b I5 3 9", "publish 9b")
  expect told(edit state, "ann", line) == "! There's no tremor 9b on record."
  expect told(edit state, "ann", "trace 9b") == "! There's no tremor 9 on record."
  expect told(edit state, "ann", "map 99") == "! There's no tremor 99 on record."

  shake(edit state, 3)
  expect told(edit state, "ann", "pick 1b I5 20 41") == "! Tremor 1b is closed."
  expect told(edit state, "ann", "trace 1b") == "! Tremor 1 is closed."
}

test "a second part is forgotten with its tremor" {
  var state = after_tremor_2()
  shake(edit state, 38)
  expect ask(state, none, "readings 1b").starts_with("Tremor 1b is closed, with 4 readings.")
  shake(edit state)
  expect ask(state, none, "readings 1b") fails :no_such_tremor(1, 1)
  expect state.board.readings.size() == 2
}

// What Ann can see of her work on one part of tremor 1, and of everyone's readings.
fn views_of(state: State, part: Str) -> List<Text> {
  (label, marks) = if part == "1" { ("P", "FS") } else { ("1b: ", "fs") }
  own = ask(state, "ann", "trace 1").lines().filter(line => {
    line.starts_with(label) or (line.starts_with(":") and line.bytes.any(byte => marks.has(byte)))
  })

  [own.join("\n"), ask(state, none, "readings {part}"), ask(state, none, "map {part}")]
}

test "nothing that's done to one part changes the other" (seed: u64) {
  var rng = random.new(seed), state = after_tremor_1()
  for _ in 0..12 {
    (part, other) = if rng.chance(0.5) { ("1", "1b") } else { ("1b", "1") }
    station = ["I5", "U9", "G17"][rng.below(3)]
    pick = "pick {part} {station} {rng.below(20)} {rng.between(20, 40)}"
    line = [pick, pick, "publish {part} {station}", "publish {part}"][rng.below(4)]
    before = views_of(state, other)
    _ = play(edit state, "ann", line) catch refusal {
      expect refusal is :already_published(_) | :nothing_picked
    }

    expect views_of(state, other) == before
  }
}
