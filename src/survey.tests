import random
import ./games {
  ask, digits_on, findings_of, game_with, island_of, last_line, located_game, new_game, play,
  publish_gap, publish_gaps, shake, told,
}
import ./ruler { area_of, chosen_by, grid, Published, symbol_at }
import ./state { State }

test "the survey draws pinned tremors, and reports the others" {
  var state = located_game()
  shake(edit state, 2)
  publish_gaps(edit state, "ann", "2", [7, 8])
  survey = ask(state, none, "survey")
  expect survey.contains("\n 7      , . . . . . . . . 1 . ")
  expect survey.contains("\n 8    , . . . . . . . . 2 1 . ")
  expect survey.ends_with("fewer: 1 2\nToo vague to draw: 3")

  publish_gap(edit state, "bob", "2", "N11", 30, tolerance: 2)
  expect last_line(ask(state, none, "survey")) == "CONFLICT, so not drawn: 2. Try: survey agreed"
  expect ask(state, none, "survey without bob") == survey
  expect ask(state, none, "survey agreed")
    == "{survey}\nReadings were left out of: 2. See: map 2 agreed"
}

test "a survey's choice has to match a reading, but of any one tremor" {
  var state = island_of([("ann", "I5 U9 G17")])
  shake(edit state)
  publish_gaps(edit state, "ann", "1", [7, 20, 20])
  expect told(edit state, "ann", "survey only 3 4") == "! There's no reading 4 to choose."
  expect told(edit state, "ann", "survey without bob") == "! There's no reading by bob to choose."

  shake(edit state)
  publish_gaps(edit state, "ann", "2", [7])
  expect told(edit state, "ann", "map 2 only 3") == "! There's no reading 3 to choose."
  expect findings_of(ask(state, "ann", "survey without 3"))
    == ["Pinned to 12 squares or fewer: 1", "Too vague to draw: 2"]
}

test "a season's survey starts empty" {
  expect last_line(ask(new_game(), none, "survey")) == "Too vague to draw: none"

  var state = located_game()
  shake(edit state, 20)
  expect ask(state, none, "survey").ends_with("fewer: none\nToo vague to draw: 21")
  expect last_line(ask(state, none, "map 1")) == "1 square fits: K8"
}

test "the survey marks a square that ten or more tremors fit with a plus" {
  var state = new_game()
  for tremor in 1..=10 {
    if tremor == 10 { expect symbol_at(ask(state, none, "survey"), "K8") == '9' }
    shake(edit state)
    publish_gaps(edit state, "ann", "{tremor}", [7, 8])
  }

  expect symbol_at(ask(state, none, "survey"), "K8") == '+'
}

// Ties.

test "the survey doesn't draw a tied tremor" {
  state = game_with([("I5", 7, 1), ("N11", 8, 1), ("G17", 12, 1)])
  survey = ask(state, none, "survey agreed")
  expect not grid.any(square => symbol_at(survey, square).is_digit())
  expect survey.ends_with("\nCONFLICT, so not drawn: 1. Try: map 1 agreed")
  expect last_line(ask(state, none, "survey")) == "CONFLICT, so not drawn: 1. Try: survey agreed"
}

test "the survey lists each tied tremor, and points to the first" {
  var state = new_game()
  for tremor in 1..=4 {
    shake(edit state)
    publish_gap(edit state, "ann", "{tremor}", "I5", 0)
    if tremor is 2 | 4 { publish_gap(edit state, "bob", "{tremor}", "S4", 0) }
  }

  expect last_line(ask(state, none, "survey agreed"))
    == "CONFLICT, so not drawn: 2 4. Try: map 2 agreed"
  expect ask(state, none, "map 4 agreed").ends_with("\nSee one with: map 4 only NUMBERS")
}

test "a further reading settles a tie, and the tremor is drawn with a note" {
  state = game_with([("F16", 2, 1), ("S4", 2, 3), ("G17", 4, 1)])
  expect ask(state, none, "survey agreed")
    .ends_with("fewer: 1\nToo vague to draw: none\nReadings were left out of: 1. See: map 1 agreed")
}

// Second parts. Ann reads two quakes in tremor 1, at K8 and P13.

fn after_the_main_part() -> State {
  var state = island_of([("ann", "I5 U9 G17"), ("bob", "N11")])
  shake(edit state)
  publish_gaps(edit state, "ann", "1", [7, 20, 20])
  state
}

fn after_both_parts() -> State {
  var state = after_the_main_part()
  publish_gaps(edit state, "ann", "1b", [21, 13, 20])
  state
}

test "the survey counts a second part as one more tremor, once it has a reading" {
  var state = after_the_main_part()
  _ = play(edit state, "ann", "pick 1b I5 20 41 1")
  expect not ask(state, "ann", "survey").contains("1b")

  survey = ask(after_both_parts(), none, "survey")
  expect digits_on(survey) == ["K8:1", "P12:1", "P13:1"]
  expect survey.contains("\nPinned to 12 squares or fewer: 1 1b\n")
}

test "a survey's choice applies to each part separately" {
  var state = after_both_parts()
  publish_gaps(edit state, "bob", "1b", [8])  // This is the main quake's gap.
  agreed = ask(state, none, "survey agreed")
  expect digits_on(agreed) == ["K8:1"]
  expect agreed.ends_with("\nCONFLICT, so not drawn: 1b. Try: map 1b agreed")
  expect digits_on(ask(state, none, "survey without {each("bob", "4")}"))
    == ["K8:1", "P12:1", "P13:1"]

  // A second part is counted even if the choice leaves out all its readings.
  publish_gaps(edit state, "bob", "1", [6])
  shake(edit state)
  for part in ["2", "2b"] { publish_gaps(edit state, "ann", part, [8]) }
  expect ask(state, none, "survey only bob").ends_with("to draw: 1 1b 2 2b")
}

// Random seasons, against the model in ruler.tests.

fn says_left_out(state: State, part: Str) -> Bool {
  last_line(ask(state, none, "map {part} agreed")).starts_with("Left out:")
}

test "a survey agrees with a ruler" (seed: u64) {
  set_time_limit(120s)
  var rng = random.new(seed), state = new_game(), season = List<List<Published>>()
  var names = List<Text>()
  for tremor in 1..=4 {
    shake(edit state)
    for part in ["{tremor}", "{tremor}b"] {
      readings = ruler.publish_some(edit state, edit rng, part)
      if part.ends_with("b") and readings.is_empty() { continue }
      names.push(part)
      season.push(readings)
    }
  }

  for choice in ruler.some_choices(season.flat_map(readings => copy readings), edit rng) {
    areas = season.map(readings => chosen_by(choice, readings).map(it => area_of(it)) else [])
    survey = ask(state, none, "survey {choice}")
    tremors = List.filled_by(names.size, i => (names[i], areas[i]))
    for label in ["Pinned", "Blasts", "Too vague", "CONFLICT"] {
      expect ruler.tremors_after(label, survey)
        == tremors.filter(((name, area)) => ruler.list_for(name, area) == label).map(it => it.0)
    }

    expect survey.contains("Blasts") == not ruler.tremors_after("Blasts", survey).is_empty()
    pinned = ruler.tremors_after("Pinned", survey)
    for square in grid {
      count = tremors.count(((name, area)) => pinned.has(name) and area.has(square))
      expect (symbol_at(survey, square).to_digit(10) else 0) == count
    }

    // It tells of just the parts whose own maps do, and of just those that the ruler does.
    disputed = names.filter(name => choice == "agreed" and says_left_out(state, name))
    for at, readings in season {
      expect disputed.has(names[at])
        == (choice == "agreed" and (chosen_by(choice, readings) else readings) != readings)
    }

    note = if disputed.first() is some(first) {
      "\nReadings were left out of: {disputed.join(" ")}. See: map {first} agreed"
    } else {
      ""
    }

    expect survey.ends_with(note) and survey.count("left out") == note.count("left out")
    if ruler.tremors_after("CONFLICT", survey).first() is some(first) {
      hint = if choice == "agreed" { "map {first} agreed" } else { "survey agreed" }
      expect survey.ends_with(". Try: {hint}{note}")
    }
  }
}
