// Helpers that play on a plain State, with no server.
import random
import ./commands
import ./island { Square }
import ./observers { Name }
import ./protocol
import ./seasons
import ./state { State }
import ./waves

// Ann and Bob have each planted three stations, and nothing has shaken yet.
pub fn new_game() -> State {
  var state = State.new()
  state.join("ann", "ann's key", origin: 1)
  state.join("bob", "bob's key", origin: 2)
  for square in ["I5", "N11", "F16"] { _ = play(edit state, "ann", "plant {square}") }
  for square in ["S4", "T17", "N11"] { _ = play(edit state, "bob", "plant {square}") }
  state
}

pub fn shake(edit state: State, times: Int = 1, seed: u64 = 1) {
  for _ in 0..times {
    var rng = random.stream(seed, state.latest)
    seasons.tremble(edit state, edit rng)
  }
}

// As in the store, a refused action changes nothing.
pub fn play(edit state: State, name: Name, line: Str) -> Text {
  :action(action) = protocol.parse(line) else panic("that isn't an action")
  var draft = copy state
  reply = commands.perform(edit draft, name, action)
  state = draft
  reply
}

pub fn ask(state: State, viewer: Name?, line: Str) -> Text {
  :query(query) = protocol.parse(line) else panic("that isn't a query")
  commands.answer(state, viewer, query)
}

pub fn square_named(name: Str) -> Square { Square.parse(name) else panic("no such square") }

// The gap that the latest tremor's main source made at a station.
pub fn true_gap(state: State, station: Str) -> Int {
  waves.gap_between_waves(state.tremor(state.latest).sources[0].square, square_named(station))
}

pub fn publish_gap(edit state: State, name: Name, station: Str, gap: Int, tolerance: Int) {
  latest = state.latest
  _ = play(edit state, name, "pick {latest} {station} 0 {gap} {tolerance}")
  _ = play(edit state, name, "publish {latest}")
}

// Each square of a survey that has a digit, with that digit.
pub fn digits_on(survey: Str) -> List<Text> {
  rows = survey.lines()[2..]
  island.all_squares().filter_map(square => {
    "{square}:{try rows[square.row][4 + 2 * square.column].to_digit(10)}"
  })
}
