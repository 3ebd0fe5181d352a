// Helpers that play on a plain State, with no server.
import random
import ./commands
import ./observers { Name }
import ./protocol
import ./seasons
import ./state { State }

// Ann and Bob have each planted three stations, and nothing has shaken yet.
pub fn new_game() -> State {
  var state = State.new()
  state.join("ann", "ann's key")
  state.join("bob", "bob's key")
  for square in ["I5", "N11", "F16"] { _ = play(edit state, "ann", "plant {square}") }
  for square in ["S4", "T17", "N11"] { _ = play(edit state, "bob", "plant {square}") }
  state
}

pub fn shake(edit state: State, times: Int = 1, seed: u64 = 1) {
  for _ in 0..times {
    var rng = random.stream(seed, state.latest)
    seasons.tremble(edit state, edit rng)
  }
}

// As in the store, a refused action changes nothing.
pub fn play(edit state: State, name: Name, line: Str) -> Text {
  :action(action) = protocol.parse(line) else panic("that isn't an action")
  var draft = copy state
  reply = commands.perform(edit draft, name, action)
  state = draft
  reply
}

pub fn ask(state: State, viewer: Name?, line: Str) -> Text {
  :query(query) = protocol.parse(line) else panic("that isn't a query")
  commands.answer(state, viewer, query)
}
