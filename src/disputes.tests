// One game in which Bob and a second name of his outvote Ann, in stages that follow each other.
import ./games { ask, digits_on, findings_of, island_of, publish_gaps, shake }
import ./state { State }

fn after_ann() -> State {
  var state = island_of([("ann", "I5 U9 G17"), ("bob", "I5 U9 G17"), ("bob2", "I5 U9 G17")])
  shake(edit state)
  publish_gaps(edit state, "ann", "1", [7, 20, 20])
  state
}

fn after_a_tie() -> State {
  var state = after_ann()
  publish_gaps(edit state, "bob", "1", [23, 8, 24])
  state
}

fn after_ann_is_outvoted() -> State {
  var state = after_a_tie()
  publish_gaps(edit state, "bob2", "1", [23])
  state
}

fn after_tremor_2() -> State {
  var state = after_ann_is_outvoted()
  shake(edit state)
  publish_gaps(edit state, "ann", "2", [15, 11, 27])
  publish_gaps(edit state, "ann", "2b", [21, 13, 20])
  for part in ["2", "2b"] { publish_gaps(edit state, "bob", part, [40]) }
  state
}

test "neither agreement nor a tie leaves a reading out" {
  expect ask(after_ann(), none, "survey agreed").ends_with("\nToo vague to draw: none")
  expect ask(after_a_tie(), none, "survey agreed")
    .ends_with("\nCONFLICT, so not drawn: 1. Try: map 1 agreed")
}

test "the survey draws the larger group, and says that it left readings out" {
  state = after_ann_is_outvoted()
  expect ask(state, none, "map 1 agreed").ends_with("\nLeft out: 1 2 3")
  survey = ask(state, none, "survey agreed")
  expect digits_on(survey) == ["R11:1", "R12:1"]
  expect findings_of(survey) == [
    "Pinned to 12 squares or fewer: 1",
    "Too vague to draw: none",
    "Readings were left out of: 1. See: map 1 agreed",
  ]
}

test "blasts and second parts are named too, but only for agreed" {
  state = after_tremor_2()
  lists: List<Text> = [
    "Pinned to 12 squares or fewer: 1 2b",
    "Blasts, so not drawn: 2",
    "Too vague to draw: none",
  ]
  expect findings_of(ask(state, none, "survey without bob bob2")) == lists
  expect findings_of(ask(state, none, "survey agreed"))
    == lists + ["Readings were left out of: 1 2 2b. See: map 1 agreed"]
}

test "a vague part is named too, after any conflict" {
  var state = after_a_tie()
  shake(edit state)
  publish_gaps(edit state, "bob", "2b", [75])  // No square is this far away.
  expect findings_of(ask(state, none, "survey agreed"))[1..] == [
    "Too vague to draw: 2 2b",
    "CONFLICT, so not drawn: 1. Try: map 1 agreed",
    "Readings were left out of: 2b. See: map 2b agreed",
  ]
}

test "last season's disputes aren't named" {
  var state = after_tremor_2()
  shake(edit state, 19)
  expect ask(state, none, "survey agreed").ends_with("\nToo vague to draw: 21")
}
