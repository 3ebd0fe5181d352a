// An observer's work on their own traces: looking, picking arrivals and publishing.
import ./board
import ./calendar { TremorNumber }
import ./island { Square }
import ./observers { Name }
import ./refusal { Refusal }
import ./seismogram { Arrivals }
import ./sheets { Pick, Sheet, Trace }
import ./state { State }

fn open_sheet(state: State, name: Name, tremor: TremorNumber) -> Sheet {
  state.check_tremor(tremor)
  if not calendar.is_open(tremor, state.latest) { fail Refusal.tremor_closed(tremor) }
  state.sheets.get((tremor, name)) else fail Refusal.not_recorded(tremor)
}

pub fn show_traces(state: State, name: Name, tremor: TremorNumber) -> Text {
  sheet = open_sheet(state, name, tremor)
  sheet.traces.map(trace => draw_trace(state, tremor, trace)).join("\n")
}

fn draw_trace(state: State, tremor: TremorNumber, trace: Trace) -> Text {
  (marks, status): (Arrivals?, Text) = match trace.stage {
    :blank => (none, "Mark it with: pick {tremor} {trace.station} FAST SLOW")
    :picked(pick) => (pick.arrivals, "Picked: {pick.ring(trace.station)}.")
    :published(pick) => (pick.arrivals, "Published: {pick.ring(trace.station)}.")
  }

  """
    Tremor {tremor} at {trace.station}, on {trace.station.ground().description}
    {seismogram.draw(state.tremor(tremor), trace.station, marks)}
    {status}
    """
}

pub fn pick(edit state: State, name: Name, tremor: TremorNumber, at: Square, picked: Pick) -> Text {
  var sheet = open_sheet(state, name, tremor)
  trace = sheet.pick(at, picked)
  state.sheets.put((tremor, name), sheet)
  "{draw_trace(state, tremor, trace)}\nPick again to change it, or make it final: publish {tremor}"
}

// Each reading on the board was there before, or else is a pick that this observer had made.
pub spec fn adds_only_own_picks(state: State, before: State, name: Name) -> Bool {
  every key: board.Key {
    now = state.board.readings.row(key)
    now == before.board.readings.row(key)
      or (before.board.readings.row(key) is none
        and now is some(reading)
        and reading.observer == name
        and before.may_publish(key.0, reading))
  }
}

// With no station named, this publishes all of the tremor's picks.
pub fn publish(edit state: State, name: Name, tremor: TremorNumber, only: Square?) -> Text {
  claim adds_only_own_picks(state, old state, name)

  var sheet = open_sheet(state, name, tremor), lines = List<Text>()
  stations: List<Square> = if only is some(station) { [station] } else { sheet.picked_stations() }
  if stations.is_empty() { fail Refusal.nothing_picked }
  spec picked = sheet
  for station in stations {
    invariant adds_only_own_picks(state, old state, name)
    invariant every trace in sheet.traces {
      if trace.stage is :picked(_) { picked.traces.has(trace) }
    }

    reading = state.board.post(tremor, name, sheet.publish(station))
    lines.push("Published reading {reading.number} of tremor {tremor}: {reading.ring}.")
  }

  state.sheets.put((tremor, name), sheet)
  lines.join("\n")
}
