import random
import ./games {
  ask, findings_of, game_with, last_line, located_game, new_game, play, publish_gap, shake,
}
import ./ruler { area_of, chosen_by, grid, Published, symbol_at }
import ./state { State }

test "each reading narrows the map" {
  state = located_game()
  expect last_line(ask(state, none, "map 1 without ann")) == "520 squares fit."
  expect last_line(ask(state, none, "map 1 only 1")) == "40 squares fit."
  expect last_line(ask(state, none, "map 1 only 1 2")) == "4 squares fit: L7 K8 L8 J9"
  expect last_line(ask(state, none, "map")) == "1 square fits: K8"
  expect ask(state, none, "map").contains("\n 8    , . . . . . . . . # . ")
}

test "contradictory readings are reported, and can be left out" {
  var state = located_game()
  publish_gap(edit state, "bob", "1", "N11", 30, tolerance: 2)
  expect ask(state, none, "map 1").lines()[..4] == [
    "Tremor 1, from 4 of 4 readings",
    "CONFLICT: no square fits all of these readings.",
    "   1  ann: gap 7 +/- 1 s, so 2.75 to 4.25 squares from I5",
    "   4  bob: gap 30 +/- 2 s, so 13.75 to 16.25 squares from N11",
  ]

  choice = each("without 4", "without bob", "only ann", "only 1 ann 1")
  expect last_line(ask(state, none, "map 1 {choice}")) == "1 square fits: K8"
  expect ask(state, none, "map 1 agreed").ends_with("\n1 square fits: K8\nLeft out: 4")
}

test "neither the truth, a private pick nor the viewer moves the map" (seed: u64) {
  var state = located_game(seed)
  _ = play(edit state, "bob", "pick 1 N11 0 30")
  expect ask(state, "bob", "map 1") == ask(located_game(), none, "map 1")
}

test "a choice has to name readings that exist" {
  state = located_game()
  expect ask(state, none, "map 1 without 4") fails :no_such_reading(4)
  expect ask(state, none, "map 1 only ann bob") fails :no_readings_by("bob")
  expect ask(state, none, "map 1 {each("only", "2", "agreed 1")}") fails :bad_choice
  expect ask(state, none, "map 2") fails :no_such_tremor(2, 0)
}

test "a second part has a map and a list of its own, whether or not a second quake happened" (
  seed: u64,
) {
  state = located_game(seed)
  expect ask(state, none, "map 1b").starts_with("Tremor 1b, from 0 of 0 readings\n")
  expect last_line(ask(state, none, "map 1b")) == "520 squares fit."
  expect ask(state, none, "map 1b without ann") fails :no_readings_by("ann")
  expect ask(state, none, "readings 1b") == "Tremor 1b is open, with 0 readings."
  expect ask(state, none, "readings") == ask(state, none, "readings 1")
}

test "a reading that ties with another is a conflict, and doesn't enlarge the agreed map" {
  before = game_with([("F16", 2, 1)])
  expect last_line(ask(before, none, "map 1 agreed"))
    == "8 squares fit: E15 F15 G15 E16 G16 E17 F17 G17"

  after = game_with([("F16", 2, 1), ("S4", 2, 3)])
  expect ask(after, none, "map 1").lines()[1].starts_with("CONFLICT")
  expect ask(after, none, "map 1 agreed").lines() == [
    "Tremor 1, from 2 of 2 readings",
    "CONFLICT: 2 groups of readings agree equally well.",
    "At R2 (21 squares): 2",
    "At E15 (8 squares): 1",
    "See one with: map 1 only NUMBERS",
  ]
}

test "groups that share a reading can tie" {
  state = game_with([("I5", 7, 1), ("N11", 8, 1), ("G17", 12, 1)])
  expect ask(state, none, "map 1 agreed") == """
    Tremor 1, from 3 of 3 readings
    CONFLICT: 2 groups of readings agree equally well.
    At L7 (4 squares): 1 2
    At J11 (6 squares): 2 3
    See one with: map 1 only NUMBERS
    """

  expect last_line(ask(state, none, "map 1 only 2 3")) == "6 squares fit: J11 J12 K13 L14 L15 M15"
}

test "one group in two patches is no tie" {
  state = game_with([("I5", 14, 1), ("N11", 14, 1)])
  expect last_line(ask(state, none, "map 1 agreed")) == "4 squares fit: P4 P5 G11 G12"
}

test "a tie lists five groups at most" {
  stations = ["I5", "U9", "G17", "S4", "N11", "K8", "F16"]
  expect ask(game_with(stations.map(at => (at, 0, 1))), none, "map 1 agreed").lines()[1..] == [
    "CONFLICT: 7 groups of readings agree equally well.",
    "At S4 (1 square): 4",
    "At I5 (1 square): 1",
    "At K8 (1 square): 6",
    "At U9 (1 square): 2",
    "At N11 (1 square): 5",
    "and 2 more",
    "See one with: map 1 only NUMBERS",
  ]
}

fn numbers_up_to(last: Int) -> Text { List.filled_by(last, i => "{i + 1}").join(" ") }

// The readings at I5 come first, and each reading fits just its own station's square.
fn two_camps(at_i5: Int, at_u9: Int) -> State {
  game_with(List.filled_by(at_i5 + at_u9, i => (if i < at_i5 { "I5" } else { "U9" }, 0, 1)))
}

test "a group's list stops at 50 readings" {
  (size, ending) = each((50, ""), (51, " and 1 more"), (52, " and 2 more"))
  expect ask(two_camps(size, size), none, "map 1 agreed").lines()[2]
    == "At I5 (1 square): {numbers_up_to(50)}{ending}"
}

test "a further reading settles a tie, and the map says which reading it left out" {
  state = game_with([("F16", 2, 1), ("S4", 2, 3), ("G17", 4, 1)])
  lines = ask(state, none, "map 1 agreed").lines().map(line => Text(line))
  expect lines[0] == "Tremor 1, from 2 of 3 readings"
  expect lines.last_items(2) == ["4 squares fit: F15 G15 E16 E17", "Left out: 2"]
  expect ask(state, none, "map 1 without 2") == lines[..lines.size - 1].join("\n")
}

test "a reading that fits no square is left out" {
  map = ask(game_with([("N11", 75, 1)]), none, "map 1 agreed")
  expect map.starts_with("Tremor 1, from 0 of 1 reading\n")
  expect map.ends_with("\n520 squares fit.\nLeft out: 1")
}

test "the list of what's left out stops at 50 readings" {
  map = ask(two_camps(52, 53), none, "map 1 agreed")
  expect map.ends_with("\n1 square fits: U9\nLeft out: {numbers_up_to(50)} and 2 more")
}

test "a map agrees with a ruler, and a conflict blames readings that contradict" (seed: u64) {
  set_time_limit(120s)
  var rng = random.new(seed), state = new_game()
  shake(edit state)
  (part, other_part) = if rng.chance(0.5) { ("1", "1b") } else { ("1b", "1") }
  readings = ruler.publish_some(edit state, edit rng, part)
  shake(edit state)

  // No other part's readings may get in.
  for other in [other_part, "2", "2b"] { _ = ruler.publish_some(edit state, edit rng, other) }

  for choice in ruler.some_choices(readings, edit rng) {
    map = ask(state, none, "map {part} {choice}")
    chosen = chosen_by(choice, readings) else {
      expect map == ruler.report_of_tie(part, readings)
      continue
    }

    area = area_of(chosen)
    expect map.starts_with("Tremor {part}, from {chosen.size} of {readings.size} reading")
    if area.is_empty() {
      lines = map.lines()
      expect lines[1] == "CONFLICT: no square fits all of these readings."
      blamed = lines[2..lines.size - 2].map(line => ruler.reading_in(line, chosen))
      expect area_of(blamed).is_empty()
    } else {
      expect grid.filter(square => symbol_at(map, square) == '#') == area
      findings = findings_of(map)
      expect findings[0].starts_with("{area.size} square")
      expect findings[0].cut(':').1 == if area.size <= 12 { " {area.join(" ")}" } else { none }
      expect findings[1..].join("\n")
        == if choice == "agreed" { ruler.left_out(chosen, readings) } else { "" }
    }
  }
}

// These rings are thin and unrelated, so they often tie, in many groups and in several patches.
test "as wild readings come in, agreed reports each tie, and its area never grows" (seed: u64) {
  set_time_limit(120s)
  var rng = random.new(seed), readings = List<Published>(), area_before: List<Text>? = copy grid
  for number in 1..=8 {
    station = "{Char(u8(rng.between(70, 85)))}{rng.between(5, 14)}"  // F5 to U14 is all land.
    gap = rng.below(if seed % 2 == 0 { 4 } else { 40 })
    readings.push(Published { number, by: "", station, gap, tolerance: 1 })
    state = game_with(readings.map(it => (it.station, it.gap, it.tolerance)))
    map = ask(state, none, "map 1 agreed")
    if chosen_by("agreed", readings) is some(chosen) {
      area = grid.filter(square => symbol_at(map, square) == '#')
      expect area == area_of(chosen)
      expect findings_of(map)[1..].join("\n") == ruler.left_out(chosen, readings)
      if area_before is some(squares) { expect area.all(square => squares.has(square)) }
      area_before = area
    } else {
      expect map == ruler.report_of_tie("1", readings)
      area_before = none
    }
  }
}
