// What a connected player is told, unasked, when the island's time moves on.
import ./board { Board }
import ./calendar { TremorNumber }
import ./geology { Tremor }
import ./observers { Name }
import ./parts { Part }
import ./predictions
import ./reports
import ./state { State }

// Each line begins with "* ". A player who has fallen behind isn't told of the tremors in between.
pub fn since(state: State, viewer: Name?, last_told: TremorNumber) -> Text {
  var lines = List<Text>()
  if viewer is some(name) {
    closed = calendar.closed_between(last_told, state.latest)
    truths = closed.map(tremor => (tremor, state.tremors.get(tremor)))
    lines.append(judgments(state.board, name, truths))
  }

  season = calendar.season_of(state.latest)
  if season > calendar.season_of(last_told) {
    lines.push("Season {season - 1} is over, and the faults have moved. See where they ran: faults")
    lines.push(predictions.outcome(state, viewer))
  }

  lines.push(announce(state, viewer, state.latest))
  lines.map(line => "* {line}").join("\n")
}

// A tremor that has been forgotten has no truth, and no readings either.
fn judgments(board: Board, name: Name, closed: [(TremorNumber, Tremor?)]) -> List<Text> {
  closed.flat_map(((tremor, kept)) => {
    parts.both_of(tremor).filter_map(part => judge_part(board, name, part, try kept))
  })
}

fn judge_part(board: Board, name: Name, part: Part, truth: Tremor) -> Text? {
  own = board.readings_by(part, name)
  if own.is_empty() { return none }
  judged = own.map(reading => "{reading.ring.station} {reports.judge(reading, part, truth)}")
  "Tremor {part} has closed. Your readings: {judged.join("; ")}."
}

fn announce(state: State, viewer: Name?, tremor: TremorNumber) -> Text {
  advice = match viewer {
    none => "You aren't signed in."
    some(name) if state.sheets.has((tremor, name)) => "Your needles caught it: trace {tremor}"
    some(_) => "You had no station up."
  }

  warning = if calendar.tremors_left_in_season(tremor) == 0 { ", the season's last" } else { "" }
  "The ground shakes! This is tremor {tremor}{warning}. {advice}"
}
