// Counts have a comma between their thousands. Numbers that a player types back never do.
import ./games { ask, island_of, new_game, publish_gaps, shake }
import ./news
import ./observers { Name }
import ./state { State }

fn crowd_of(size: Int, stations: Str = "") -> State {
  island_of(List.filled_by(size, at => (Name("cy{at}"), Text(stations))))
}

// Each observer publishes their own three gaps of tremor 1, from the same three squares.
fn crowd_with(gaps: [[Int; 3]]) -> State {
  var state = crowd_of(gaps.size, "I5 U9 G17")
  shake(edit state)
  for at, own in gaps { publish_gaps(edit state, Name("cy{at}"), "1", own) }
  state
}

test "a large map's counts have commas, and its readings' numbers don't" {
  state = crowd_with(List.filled(400, [7, 20, 20]))
  expect ask(state, none, "map 1").starts_with("Tremor 1, from 1,200 of 1,200 readings\n")
  expect ask(state, none, "status").ends_with(" with 1,200 readings.")
  page = ask(state, none, "readings 1 1100").lines().map(line => Text(line))
  expect page[0] == "Tremor 1 is open, with 1,200 readings."
  expect page[1].starts_with("1100  cy366: ")
  expect page.last() == "More: readings 1 1150"
}

test "a count of unlisted readings has a comma" {
  state = crowd_with(List.filled(401, [7, 20, 20]) + List.filled(400, [75, 75, 75]))
  map = ask(state, none, "map 1 agreed")
  expect map.starts_with("Tremor 1, from 1,203 of 2,403 readings\n")
  expect map.contains("\nLeft out: 1204 1205 ") and map.ends_with(" 1253 and 1,150 more")
}

test "counts of winners and of points have commas" {
  var state = crowd_of(1_001)
  shake(edit state, 20)
  for at in 0..1_001 {
    state.edit_observer(Name("cy{at}"), observer => observer.award(1_200))
  }

  expect ask(state, none, "scores").lines()[1] == "   1  cy0                1,200     1,200"
  shake(edit state)
  expect news.since(state, "cy0", 20).lines()[1]
    == "* It was won by 1,001 observers, with 1,200 points. Your prediction earned 0, and you "
      + "finished on 1,200."
}

test "a tremor's number and a drill's have no comma" {
  var state = new_game()
  expect ask(state, none, "practice 1200").ends_with("Type: practice 1200 FAST SLOW")
  shake(edit state, 1_001)
  expect ask(state, none, "survey").ends_with("\nToo vague to draw: 1001")
  expect news.since(state, "ann", 1_000)
    .ends_with("tremor 1001. Your needles caught it: trace 1001")
}
