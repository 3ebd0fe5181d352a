// What a connected player is told, unasked, when the island's time moves on.
import ./calendar { TremorNumber }
import ./observers { Name }
import ./reports
import ./state { State }

// Each line begins with "* ". A player who has fallen behind isn't told of the tremors in between.
pub fn since(state: State, viewer: Name?, last_told: TremorNumber) -> Text {
  var lines = List<Text>()
  if viewer is some(name) {
    closed = calendar.closed_between(last_told, state.latest)
    lines.append(closed.filter_map(tremor => judgments(state, name, tremor)))
  }

  lines.push(announce(state, viewer, state.latest))
  lines.map(line => "* {line}").join("\n")
}

fn judgments(state: State, name: Name, tremor: TremorNumber) -> Text? {
  own = state.board.readings_by(tremor, name)
  if own.is_empty() { return none }
  judged = own.map(reading => "{reading.ring.station} {reports.judge(state, tremor, reading)}")
  "Tremor {tremor} has closed. Your readings: {judged.join("; ")}."
}

fn announce(state: State, viewer: Name?, tremor: TremorNumber) -> Text {
  is_recorded = viewer is some(name) and state.sheets.has((tremor, name))
  advice = if is_recorded {
    "Your needles caught it: trace {tremor}"
  } else {
    "You had no station up."
  }

  "The ground shakes! This is tremor {tremor}. {advice}"
}
