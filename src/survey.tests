import random
import ./games {
  ask, blast, caption_of, digits_on, findings_of, game_with, island_of, last_line, located_game,
  new_game, play, publish_gap, publish_gaps, quake, shake, shake_with, told,
}
import ./ruler { area_of, chosen_by, grid, Published, symbol_at }
import ./state { State }

test "the survey draws pinned tremors, and reports the others" {
  var state = located_game()
  shake(edit state, 2)
  publish_gaps(edit state, "ann", "2", [7, 8])
  survey = ask(state, none, "survey")
  expect survey.contains("\n 7      , . . . . . . . . 1 . ")
  expect survey.contains("\n 8    , . . . . . . . . 2 1 . ")
  expect survey.ends_with("fewer: 1 2\nToo vague to draw: 3")

  publish_gap(edit state, "bob", "2", "N11", 30, tolerance: 2)
  expect last_line(ask(state, none, "survey")) == "CONFLICT, so not drawn: 2. Try: survey agreed"
  expect ask(state, none, "survey without bob") == survey
  expect ask(state, none, "survey agreed")
    == "{survey}\nReadings were left out of: 2. See: map 2 agreed"
}

test "a survey's choice has to match a reading of at least one tremor" {
  var state = island_of([("ann", "I5 U9 G17")])
  shake(edit state)
  publish_gaps(edit state, "ann", "1", [7, 20, 20])
  expect told(edit state, "ann", "survey only 3 4") == "! There's no reading 4 to choose."
  expect told(edit state, "ann", "survey without bob") == "! There's no reading by bob to choose."

  shake(edit state)
  publish_gaps(edit state, "ann", "2", [7])
  expect told(edit state, "ann", "map 2 only 3") == "! There's no reading 3 to choose."
  expect findings_of(ask(state, "ann", "survey without 3"))
    == ["Pinned to 12 squares or fewer: 1", "Too vague to draw: 2"]
}

test "a season's survey starts empty" {
  expect last_line(ask(new_game(), none, "survey")) == "Too vague to draw: none"

  var state = located_game()
  shake(edit state, 20)
  expect ask(state, none, "survey").ends_with("fewer: none\nToo vague to draw: 21")
  expect last_line(ask(state, none, "map 1")) == "1 square fits: K8"
}

test "the survey marks a square that ten or more tremors fit with a plus" {
  var state = new_game()
  for tremor in 1..=10 {
    if tremor == 10 { expect symbol_at(ask(state, none, "survey"), "K8") == '9' }
    shake(edit state)
    publish_gaps(edit state, "ann", "{tremor}", [7, 8])
  }

  expect symbol_at(ask(state, none, "survey"), "K8") == '+'
}

// Ties.

test "the survey doesn't draw a tied tremor" {
  state = game_with([("I5", 7, 1), ("N11", 8, 1), ("G17", 12, 1)])
  survey = ask(state, none, "survey agreed")
  expect not grid.any(square => symbol_at(survey, square).is_digit())
  expect survey.ends_with("\nCONFLICT, so not drawn: 1. Try: map 1 agreed")
  expect last_line(ask(state, none, "survey")) == "CONFLICT, so not drawn: 1. Try: survey agreed"
}

test "the survey lists each tied tremor, and points to the first" {
  var state = new_game()
  for tremor in 1..=4 {
    shake(edit state)
    publish_gap(edit state, "ann", "{tremor}", "I5", 0)
    if tremor is 2 | 4 { publish_gap(edit state, "bob", "{tremor}", "S4", 0) }
  }

  expect last_line(ask(state, none, "survey agreed"))
    == "CONFLICT, so not drawn: 2 4. Try: map 2 agreed"
  expect ask(state, none, "map 4 agreed").ends_with("\nSee one with: map 4 only NUMBERS")
}

test "a further reading settles a tie, and the tremor is drawn with a note" {
  state = game_with([("F16", 2, 1), ("S4", 2, 3), ("G17", 4, 1)])
  expect ask(state, none, "survey agreed")
    .ends_with("fewer: 1\nToo vague to draw: none\nReadings were left out of: 1. See: map 1 agreed")
}

// Second parts. Ann reads two quakes in tremor 1, at K8 and P13.

fn after_the_main_part() -> State {
  var state = island_of([("ann", "I5 U9 G17"), ("bob", "N11")])
  shake_with(edit state, [quake("K8", start: 6), quake("P13", start: 15)])
  publish_gaps(edit state, "ann", "1", [7, 20, 20])
  state
}

fn after_both_parts() -> State {
  var state = after_the_main_part()
  publish_gaps(edit state, "ann", "1b", [21, 13, 20])
  state
}

test "the survey counts a second part as one more tremor, once it has a reading" {
  var state = after_the_main_part()
  _ = play(edit state, "ann", "pick 1b I5 20 41 1")
  expect not ask(state, "ann", "survey").contains("1b")

  survey = ask(after_both_parts(), none, "survey")
  expect digits_on(survey) == ["K8:1", "P12:1", "P13:1"]
  expect survey.contains("\nPinned to 12 squares or fewer: 1 1b\n")
}

test "a survey's choice applies to each part separately" {
  var state = after_both_parts()
  publish_gaps(edit state, "bob", "1b", [8])  // This is the main quake's gap.
  agreed = ask(state, none, "survey agreed")
  expect digits_on(agreed) == ["K8:1"]
  expect agreed.ends_with("\nCONFLICT, so not drawn: 1b. Try: map 1b agreed")
  expect digits_on(ask(state, none, "survey without {each("bob", "4")}"))
    == ["K8:1", "P12:1", "P13:1"]

  // A second part is counted even if the choice leaves out all its readings.
  publish_gaps(edit state, "bob", "1", [6])
  shake(edit state)
  for part in ["2", "2b"] { publish_gaps(edit state, "ann", part, [8]) }
  expect ask(state, none, "survey only bob").ends_with("to draw: 1 1b 2 2b")
}

// Blasts. One game in stages that follow each other: a quake at L8, a blast at the quarry at P7
// with a second quake at Q13, and a blast at the quarry at S15, which Bob misreads.

fn island_for_blasts() -> State { island_of([("ann", "J5 V9 H17"), ("bob", "O11")]) }

fn after_a_quake() -> State {
  var state = island_for_blasts()
  shake_with(edit state, [quake("L8")])
  publish_gaps(edit state, "ann", "1", [7, 20, 20])
  state
}

fn after_a_blast(gaps: [Int]) -> State {
  var state = after_a_quake()
  shake_with(edit state, [blast("P7"), quake("Q13", start: 10)])
  publish_gaps(edit state, "ann", "2", gaps)
  state
}

fn after_its_second_part() -> State {
  var state = after_a_blast([13, 13, 26])
  publish_gaps(edit state, "ann", "2b", [21, 13, 20])
  state
}

fn after_another_blast() -> State {
  var state = after_its_second_part()
  shake_with(edit state, [blast("S15")])
  publish_gaps(edit state, "ann", "3", [27, 13, 22], tolerance: 2)
  state
}

fn after_bobs_miss() -> State {
  var state = after_another_blast()
  publish_gaps(edit state, "bob", "3", [20])
  state
}

test "a survey with no blasts has no line for them" {
  survey = ask(after_a_quake(), "ann", "survey")
  expect digits_on(survey) == ["L8:1"]
  expect caption_of(survey) == [
    "A digit counts the pinned tremors that fit there.",
    "Pinned to 12 squares or fewer: 1",
    "Too vague to draw: none",
  ]
}

test "a blast that's too vague stays in that list" {
  state = after_a_blast([13])
  expect ask(state, "ann", "map 2").ends_with("\n50 squares fit.")
  expect findings_of(ask(state, "ann", "survey"))
    == ["Pinned to 12 squares or fewer: 1", "Too vague to draw: 2"]
}

test "a pinned blast is set aside, and its quarry shows" {
  state = after_a_blast([13, 13])
  expect ask(state, "ann", "map 2").ends_with("\n11 squares fit: Q4 P5 Q5 P6 Q6 P7 O8 P8 O9 P9 O10")
  survey = ask(state, "ann", "survey")
  expect digits_on(survey) == ["L8:1"]
  expect survey.contains("\n 7      , . . . . . . . . . . . . Q . ")
  expect findings_of(survey)
    == ["Pinned to 12 squares or fewer: 1", "Blasts, so not drawn: 2", "Too vague to draw: none"]

  narrowed = after_a_blast([13, 13, 26])
  expect ask(narrowed, "ann", "map 2").ends_with("\n2 squares fit: P6 P7")
  expect ask(narrowed, "ann", "survey") == survey
  expect ask(narrowed, none, "survey") == survey
}

test "a blast's second part is drawn" {
  survey = ask(after_its_second_part(), "ann", "survey")
  expect digits_on(survey) == ["L8:1", "Q12:1", "Q13:1"]
  expect findings_of(survey)[..2]
    == ["Pinned to 12 squares or fewer: 1 2b", "Blasts, so not drawn: 2"]
}

test "blasts are listed in rising order" {
  state = after_another_blast()
  expect ask(state, "ann", "map 3").ends_with("\n5 squares fit: S14 R15 S15 T15 S16")
  survey = ask(state, "ann", "survey")
  expect digits_on(survey) == ["L8:1", "Q12:1", "Q13:1"]
  expect findings_of(survey)[1] == "Blasts, so not drawn: 2 3"
}

test "a blast in conflict stays in that list, and each choice is judged by its own readings" {
  state = after_bobs_miss()
  expect findings_of(ask(state, "ann", "survey")) == [
    "Pinned to 12 squares or fewer: 1 2b",
    "Blasts, so not drawn: 2",
    "Too vague to draw: none",
    "CONFLICT, so not drawn: 3. Try: survey agreed",
  ]
  anns = ask(after_another_blast(), "ann", "survey")
  expect ask(state, "ann", "survey without bob") == anns
  expect ask(state, "ann", "survey agreed")
    == "{anns}\nReadings were left out of: 3. See: map 3 agreed"

  bobs = ask(state, "ann", "survey only bob")
  expect digits_on(bobs).is_empty()
  expect findings_of(bobs) == ["Pinned to 12 squares or fewer: none", "Too vague to draw: 1 2 2b 3"]
}

test "a closed blast is still set aside, and its readings earn their points" {
  var state = after_bobs_miss()
  shake(edit state, 4)
  survey = ask(state, "ann", "survey agreed")
  expect digits_on(survey) == ["L8:1", "Q12:1", "Q13:1"]
  expect findings_of(survey)[1..] == [
    "Blasts, so not drawn: 2 3",
    "Too vague to draw: 4 5 6 7",
    "Readings were left out of: 3. See: map 3 agreed",
  ]
  expect state.observer("ann").total_points == 57
  expect state.observer("bob").total_points == -3
}

test "what really shook has no say, whether the tremor is open or closed" {
  var state = island_for_blasts()
  source = each(blast("P7"), quake("P7"), quake("L8"))
  shake_with(edit state, [source])
  publish_gaps(edit state, "ann", "1", [13, 13, 26])
  shake_with(edit state, [source])
  publish_gaps(edit state, "ann", "2", [7, 20, 20])
  shake(edit state, each(0, 4))
  survey = ask(state, none, "survey")
  expect digits_on(survey) == ["L8:1"]
  expect findings_of(survey)[..2] == ["Pinned to 12 squares or fewer: 2", "Blasts, so not drawn: 1"]
}

test "a second part is drawn even on a quarry" {
  var state = island_for_blasts()
  shake_with(edit state, [blast("P7"), quake("P7", start: 10)])
  for part in ["1", "1b"] { publish_gaps(edit state, "ann", part, [13, 13, 26]) }
  survey = ask(state, none, "survey")
  expect digits_on(survey) == ["P6:1", "P7:1"]
  expect findings_of(survey)[..2]
    == ["Pinned to 12 squares or fewer: 1b", "Blasts, so not drawn: 1"]
}

// These stations put the area one square west of the quarry at P7.
test "a tremor that's only beside a quarry is drawn" {
  var state = island_of([("ann", "I5 U9 G17")])
  shake_with(edit state, [quake("O7")])
  publish_gaps(edit state, "ann", "1", [13, 13, 26])
  survey = ask(state, none, "survey")
  expect digits_on(survey) == ["O6:1", "O7:1"]
  expect findings_of(survey) == ["Pinned to 12 squares or fewer: 1", "Too vague to draw: none"]
}

// Disputes. One game in stages that follow each other, in which Bob and a second name of his
// outvote Ann.

fn after_ann_alone() -> State {
  var state = island_of([("ann", "I5 U9 G17"), ("bob", "I5 U9 G17"), ("bob2", "I5 U9 G17")])
  shake(edit state)
  publish_gaps(edit state, "ann", "1", [7, 20, 20])
  state
}

fn after_a_tie() -> State {
  var state = after_ann_alone()
  publish_gaps(edit state, "bob", "1", [23, 8, 24])
  state
}

fn after_ann_is_outvoted() -> State {
  var state = after_a_tie()
  publish_gaps(edit state, "bob2", "1", [23])
  state
}

fn after_more_disputes() -> State {
  var state = after_ann_is_outvoted()
  shake(edit state)
  publish_gaps(edit state, "ann", "2", [15, 11, 27])
  publish_gaps(edit state, "ann", "2b", [21, 13, 20])
  for part in ["2", "2b"] { publish_gaps(edit state, "bob", part, [40]) }
  state
}

test "neither agreement nor a tie leaves a reading out" {
  expect ask(after_ann_alone(), none, "survey agreed").ends_with("\nToo vague to draw: none")
  expect ask(after_a_tie(), none, "survey agreed")
    .ends_with("\nCONFLICT, so not drawn: 1. Try: map 1 agreed")
}

test "the survey draws the larger group, and says that it left readings out" {
  state = after_ann_is_outvoted()
  expect ask(state, none, "map 1 agreed").ends_with("\nLeft out: 1 2 3")
  survey = ask(state, none, "survey agreed")
  expect digits_on(survey) == ["R11:1", "R12:1"]
  expect findings_of(survey) == [
    "Pinned to 12 squares or fewer: 1",
    "Too vague to draw: none",
    "Readings were left out of: 1. See: map 1 agreed",
  ]
}

test "blasts and second parts are named too, but only for agreed" {
  state = after_more_disputes()
  lists: List<Text> = [
    "Pinned to 12 squares or fewer: 1 2b",
    "Blasts, so not drawn: 2",
    "Too vague to draw: none",
  ]
  expect findings_of(ask(state, none, "survey without bob bob2")) == lists
  expect findings_of(ask(state, none, "survey agreed"))
    == lists + ["Readings were left out of: 1 2 2b. See: map 1 agreed"]
}

test "a vague part is named too, after any conflict" {
  var state = after_a_tie()
  shake(edit state)
  publish_gaps(edit state, "bob", "2b", [75])  // No square is this far away.
  expect findings_of(ask(state, none, "survey agreed"))[1..] == [
    "Too vague to draw: 2 2b",
    "CONFLICT, so not drawn: 1. Try: map 1 agreed",
    "Readings were left out of: 2b. See: map 2b agreed",
  ]
}

test "last season's disputes aren't named" {
  var state = after_more_disputes()
  shake(edit state, 19)
  expect ask(state, none, "survey agreed").ends_with("\nToo vague to draw: 21")
}

// Random seasons, against the model in ruler.tests.

fn says_left_out(state: State, part: Str) -> Bool {
  last_line(ask(state, none, "map {part} agreed")).starts_with("Left out:")
}

test "a survey agrees with a ruler" (seed: u64) {
  set_time_limit(120s)
  var rng = random.new(seed), state = new_game(), season = List<List<Published>>()
  var names = List<Text>()
  for tremor in 1..=4 {
    shake(edit state)
    for part in ["{tremor}", "{tremor}b"] {
      readings = ruler.publish_some(edit state, edit rng, part)
      if part.ends_with("b") and readings.is_empty() { continue }
      names.push(part)
      season.push(readings)
    }
  }

  for choice in ruler.some_choices(season.flat_map(readings => copy readings), edit rng) {
    areas = season.map(readings => chosen_by(choice, readings).map(it => area_of(it)) else [])
    survey = ask(state, none, "survey {choice}")
    tremors = List.filled_by(names.size, i => (names[i], areas[i]))
    for label in ["Pinned", "Blasts", "Too vague", "CONFLICT"] {
      expect ruler.tremors_after(label, survey)
        == tremors.filter(((name, area)) => ruler.list_for(name, area) == label).map(it => it.0)
    }

    expect survey.contains("Blasts") == not ruler.tremors_after("Blasts", survey).is_empty()
    pinned = ruler.tremors_after("Pinned", survey)
    for square in grid {
      count = tremors.count(((name, area)) => pinned.has(name) and area.has(square))
      expect (symbol_at(survey, square).to_digit(10) else 0) == count
    }

    // It tells of just the parts whose own maps do, and of just those that the ruler does.
    disputed = names.filter(name => choice == "agreed" and says_left_out(state, name))
    for at, readings in season {
      expect disputed.has(names[at])
        == (choice == "agreed" and (chosen_by(choice, readings) else readings) != readings)
    }

    note = if disputed.first() is some(first) {
      "\nReadings were left out of: {disputed.join(" ")}. See: map {first} agreed"
    } else {
      ""
    }

    expect survey.ends_with(note) and survey.count("left out") == note.count("left out")
    if ruler.tremors_after("CONFLICT", survey).first() is some(first) {
      hint = if choice == "agreed" { "map {first} agreed" } else { "survey agreed" }
      expect survey.ends_with(". Try: {hint}{note}")
    }
  }
}
