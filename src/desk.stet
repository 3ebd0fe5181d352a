// An observer's work on their own traces: looking, picking arrivals and publishing.
import ./board { Board, Key }
import ./calendar { TremorNumber }
import ./geology { Tremor }
import ./island { Square }
import ./observers { Name }
import ./parts
import ./refusal { Refusal }
import ./seismogram { Arrivals }
import ./sheets { Pick, Sheet, Trace }
import ./state { State }

fn open_sheet(state: State, name: Name, tremor: TremorNumber) -> Sheet {
  state.check_on_record(parts.main_of(tremor))
  if not calendar.is_open(tremor, state.latest) { fail Refusal.tremor_closed(tremor) }
  state.sheets.get((tremor, name)) else fail Refusal.not_recorded(tremor)
}

pub fn show_traces(state: State, name: Name, tremor: TremorNumber) -> Text {
  sheet = open_sheet(state, name, tremor)
  truth = state.tremor(tremor)
  sheet.traces.map(trace => draw_trace(tremor, truth, trace)).join("\n")
}

fn draw_trace(tremor: TremorNumber, truth: Tremor, trace: Trace) -> Text {
  (marks, status): (Arrivals?, Text) = match trace.stage {
    :blank => (none, "Mark it with: pick {tremor} {trace.station} FAST SLOW")
    :picked(pick) => (pick.arrivals, "Picked: {describe(pick, trace.station)}")
    :published(pick) => (pick.arrivals, "Published: {describe(pick, trace.station)}")
  }

  """
    Tremor {tremor} at {trace.station}, on {trace.station.ground().description}
    {seismogram.draw(truth, trace.station, marks)}
    {status}
    """
}

fn describe(pick: Pick, station: Square) -> Text {
  "{pick.ring(station)}. Began at {pick.began_at()}."
}

pub fn pick(edit state: State, name: Name, tremor: TremorNumber, at: Square, picked: Pick) -> Text {
  var sheet = open_sheet(state, name, tremor)
  trace = sheet.pick(at, picked)
  state.sheets.put((tremor, name), sheet)
  drawing = draw_trace(tremor, state.tremor(tremor), trace)
  "{drawing}\nPick again to change it, or make it final: publish {tremor}"
}

// Each reading on the board was there before, or else is a pick that this observer had made.
pub spec fn adds_only_own_picks(state: State, before: State, name: Name) -> Bool {
  every key: Key {
    now = state.board.readings.row(key)
    now == before.board.readings.row(key)
      or (before.board.readings.row(key) is none
        and now is some(reading)
        and reading.observer == name
        and before.may_publish(key.0, reading))
  }
}

// With no station named, this publishes all of the tremor's picks.
pub fn publish(edit state: State, name: Name, tremor: TremorNumber, only: Square?) -> Text {
  var sheet = open_sheet(state, name, tremor)
  stations: List<Square> = if only is some(station) { [station] } else { sheet.picked_stations() }
  if stations.is_empty() { fail Refusal.nothing_picked }
  reply = post_picks(edit state.board, edit sheet, tremor, name, stations)
  state.sheets.put((tremor, name), sheet)
  reply
}

spec fn adds_only_picks_on(
  board: Board,
  before: Board,
  sheet: Sheet,
  tremor: TremorNumber,
  name: Name,
) -> Bool {
  every key: Key {
    now = board.readings.row(key)
    now == before.readings.row(key)
      or (before.readings.row(key) is none
        and key.0 == parts.main_of(tremor)
        and now is some(reading)
        and reading.observer == name
        and any trace in sheet.traces {
          trace.stage is :picked(picked) and picked.ring(trace.station) == reading.ring
        })
  }
}

fn post_picks(
  edit board: Board,
  edit sheet: Sheet,
  tremor: TremorNumber,
  name: Name,
  stations: [Square],
) -> Text {
  claim adds_only_picks_on(board, old board, old sheet, tremor, name)

  var lines = List<Text>()
  for station in stations {
    invariant every trace in sheet.traces {
      if trace.stage is :picked(_) { (old sheet).traces.has(trace) }
    }

    reading = board.post(parts.main_of(tremor), name, sheet.publish(station))
    lines.push("Published reading {reading.number} of tremor {tremor}: {reading.ring}.")
  }

  lines.join("\n")
}
