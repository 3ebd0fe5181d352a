// What a connected player is told, unasked, when the island's time moves on.
import ./calendar { TremorNumber }
import ./observers { Name }
import ./state { State }

// Each line begins with "* ". A player who has fallen behind hears only of the newest tremor.
pub fn latest(state: State, viewer: Name?) -> Text { "* {announce(state, viewer, state.latest)}" }

fn announce(state: State, viewer: Name?, tremor: TremorNumber) -> Text {
  is_recorded = viewer is some(name) and state.sheets.has((tremor, name))
  advice = if is_recorded {
    "Your needles caught it: trace {tremor}"
  } else {
    "You had no station up."
  }

  "The ground shakes! This is tremor {tremor}. {advice}"
}
