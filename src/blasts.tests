// One game with two blasts, in stages that follow each other. These are the cases of the ticket on
// blasts, with every square one column east, where the island's quarries are.
import ./games {
  ask, blast, caption_of, digits_on, findings_of, island_of, publish_gaps, quake, shake, shake_with,
}
import ./state { State }

fn new_island() -> State { island_of([("ann", "J5 V9 H17"), ("bob", "O11")]) }

fn after_a_quake() -> State {
  var state = new_island()
  shake_with(edit state, [quake("L8")])
  publish_gaps(edit state, "ann", "1", [7, 20, 20])
  state
}

fn after_a_blast(gaps: [Int]) -> State {
  var state = after_a_quake()
  shake_with(edit state, [blast("P7"), quake("Q13", start: 10)])
  publish_gaps(edit state, "ann", "2", gaps)
  state
}

fn after_its_second_part() -> State {
  var state = after_a_blast([13, 13, 26])
  publish_gaps(edit state, "ann", "2b", [21, 13, 20])
  state
}

fn after_another_blast() -> State {
  var state = after_its_second_part()
  shake_with(edit state, [blast("S15")])
  publish_gaps(edit state, "ann", "3", [27, 13, 22], tolerance: 2)
  state
}

fn after_bobs_miss() -> State {
  var state = after_another_blast()
  publish_gaps(edit state, "bob", "3", [20])
  state
}

test "a survey with no blasts has no line for them" {
  survey = ask(after_a_quake(), "ann", "survey")
  expect digits_on(survey) == ["L8:1"]
  expect caption_of(survey) == [
    "A digit counts the pinned tremors that fit there.",
    "Pinned to 12 squares or fewer: 1",
    "Too vague to draw: none",
  ]
}

test "a blast that's too vague stays in that list" {
  state = after_a_blast([13])
  expect ask(state, "ann", "map 2").ends_with("\n50 squares fit.")
  expect findings_of(ask(state, "ann", "survey"))
    == ["Pinned to 12 squares or fewer: 1", "Too vague to draw: 2"]
}

test "a pinned blast is set aside, and its quarry shows" {
  state = after_a_blast([13, 13])
  expect ask(state, "ann", "map 2").ends_with("\n11 squares fit: Q4 P5 Q5 P6 Q6 P7 O8 P8 O9 P9 O10")
  survey = ask(state, "ann", "survey")
  expect digits_on(survey) == ["L8:1"]
  expect survey.contains("\n 7      , . . . . . . . . . . . . Q . ")
  expect findings_of(survey)
    == ["Pinned to 12 squares or fewer: 1", "Blasts, so not drawn: 2", "Too vague to draw: none"]

  narrowed = after_a_blast([13, 13, 26])
  expect ask(narrowed, "ann", "map 2").ends_with("\n2 squares fit: P6 P7")
  expect ask(narrowed, "ann", "survey") == survey
  expect ask(narrowed, none, "survey") == survey
}

test "a blast's second part is drawn" {
  survey = ask(after_its_second_part(), "ann", "survey")
  expect digits_on(survey) == ["L8:1", "Q12:1", "Q13:1"]
  expect findings_of(survey)[..2]
    == ["Pinned to 12 squares or fewer: 1 2b", "Blasts, so not drawn: 2"]
}

test "blasts are listed in rising order" {
  state = after_another_blast()
  expect ask(state, "ann", "map 3").ends_with("\n5 squares fit: S14 R15 S15 T15 S16")
  survey = ask(state, "ann", "survey")
  expect digits_on(survey) == ["L8:1", "Q12:1", "Q13:1"]
  expect findings_of(survey)[1] == "Blasts, so not drawn: 2 3"
}

test "a blast in conflict stays in that list, and each choice is judged by its own readings" {
  state = after_bobs_miss()
  expect findings_of(ask(state, "ann", "survey")) == [
    "Pinned to 12 squares or fewer: 1 2b",
    "Blasts, so not drawn: 2",
    "Too vague to draw: none",
    "CONFLICT, so not drawn: 3. Try: survey agreed",
  ]
  anns = ask(after_another_blast(), "ann", "survey")
  expect ask(state, "ann", "survey without bob") == anns
  expect ask(state, "ann", "survey agreed")
    == "{anns}\nReadings were left out of: 3. See: map 3 agreed"

  bobs = ask(state, "ann", "survey only bob")
  expect digits_on(bobs).is_empty()
  expect findings_of(bobs) == ["Pinned to 12 squares or fewer: none", "Too vague to draw: 1 2 2b 3"]
}

test "a closed blast is still set aside, and its readings earn their points" {
  var state = after_bobs_miss()
  shake(edit state, 4)
  survey = ask(state, "ann", "survey agreed")
  expect digits_on(survey) == ["L8:1", "Q12:1", "Q13:1"]
  expect findings_of(survey)[1..] == [
    "Blasts, so not drawn: 2 3",
    "Too vague to draw: 4 5 6 7",
    "Readings were left out of: 3. See: map 3 agreed",
  ]
  expect state.observer("ann").total_points == 57
  expect state.observer("bob").total_points == -3
}

test "what really shook has no say, whether the tremor is open or closed" {
  var state = new_island()
  source = each(blast("P7"), quake("P7"), quake("L8"))
  shake_with(edit state, [source])
  publish_gaps(edit state, "ann", "1", [13, 13, 26])
  shake_with(edit state, [source])
  publish_gaps(edit state, "ann", "2", [7, 20, 20])
  shake(edit state, each(0, 4))
  survey = ask(state, none, "survey")
  expect digits_on(survey) == ["L8:1"]
  expect findings_of(survey)[..2] == ["Pinned to 12 squares or fewer: 2", "Blasts, so not drawn: 1"]
}

test "a second part is drawn even on a quarry" {
  var state = new_island()
  shake_with(edit state, [blast("P7"), quake("P7", start: 10)])
  for part in ["1", "1b"] { publish_gaps(edit state, "ann", part, [13, 13, 26]) }
  survey = ask(state, none, "survey")
  expect digits_on(survey) == ["P6:1", "P7:1"]
  expect findings_of(survey)[..2]
    == ["Pinned to 12 squares or fewer: 1b", "Blasts, so not drawn: 1"]
}

// These are the stations and gaps of the ticket's tremor 2, just as it gives them.
test "a tremor that's only beside a quarry is drawn" {
  var state = island_of([("ann", "I5 U9 G17")])
  shake_with(edit state, [quake("O7")])
  publish_gaps(edit state, "ann", "1", [13, 13, 26])
  survey = ask(state, none, "survey")
  expect digits_on(survey) == ["O6:1", "O7:1"]
  expect findings_of(survey) == ["Pinned to 12 squares or fewer: 1", "Too vague to draw: none"]
}
