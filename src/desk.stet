// An observer's work on their own traces: looking, picking arrivals and publishing.
import ./board { Board, Key }
import ./calendar { TremorNumber }
import ./geology { Tremor }
import ./island { Square }
import ./observers { Name }
import ./parts { Part }
import ./refusal { Refusal }
import ./seismogram
import ./sheets { Pick, Sheet, Stage, Trace }
import ./state { State }

fn open_sheet(state: State, name: Name, part: Part) -> Sheet {
  state.check_on_record(part)
  if not calendar.is_open(part.tremor, state.latest) { fail Refusal.tremor_closed(part) }
  state.sheets.get((part.tremor, name)) else fail Refusal.not_recorded(part)
}

pub fn show_traces(state: State, name: Name, tremor: TremorNumber) -> Text {
  sheet = open_sheet(state, name, parts.main_of(tremor))
  truth = state.tremor(tremor)
  sheet.traces.map(trace => draw_trace(tremor, truth, trace)).join("\n")
}

fn draw_trace(tremor: TremorNumber, truth: Tremor, trace: Trace) -> Text {
  Trace { station, main, second } = trace
  var lines: List<Text> = [
    "Tremor {tremor} at {station}, on {station.ground().description}",
    seismogram.draw(truth, station, main.marks(), second.marks()),
    describe_pick(main, station) else "Mark it with: pick {tremor} {station} FAST SLOW",
  ]
  if describe_pick(second, station) is some(line) {
    lines.push("{parts.second_of(tremor)}: {line}")
  }

  lines.join("\n")
}

fn describe_pick(stage: Stage, station: Square) -> Text? {
  :picked(picked) | :published(picked) = stage else return none
  label = if stage is :published(_) { "Published" } else { "Picked" }
  "{label}: {picked.ring(station)}. Began at {picked.began_at()}."
}

pub fn pick(edit state: State, name: Name, part: Part, at: Square, picked: Pick) -> Text {
  var sheet = open_sheet(state, name, part)
  trace = sheet.pick(part.rank, at, picked)
  state.sheets.put((part.tremor, name), sheet)
  drawing = draw_trace(part.tremor, state.tremor(part.tremor), trace)
  "{drawing}\nPick again to change it, or make it final: publish {part}"
}

// Each reading on the board was there before, or else is a pick that this observer had made.
pub spec fn adds_only_own_picks(state: State, before: State, name: Name) -> Bool {
  every key: Key {
    now = state.board.readings.row(key)
    now == before.board.readings.row(key)
      or (before.board.readings.row(key) is none
        and now is some(reading)
        and reading.observer == name
        and before.may_publish(key.0, reading))
  }
}

// This observer's picks of the part, published or not, are as they were.
pub spec fn keeps_picks(state: State, before: State, part: Part, name: Name) -> Bool {
  now = state.sheets.row((part.tremor, name))
  was = before.sheets.row((part.tremor, name)) else return now is none
  now is some(sheet) and sheet.has_the_same_picks(was, part.rank)
}

// With no station named, this publishes all of the part's picks.
pub fn publish(edit state: State, name: Name, part: Part, only: Square?) -> Text {
  var sheet = open_sheet(state, name, part)
  stations: List<Square> = if only is some(station) {
    [station]
  } else {
    sheet.picked_stations(part.rank)
  }

  if stations.is_empty() { fail Refusal.nothing_picked }
  reply = post_picks(edit state.board, edit sheet, part, name, stations)
  state.sheets.put((part.tremor, name), sheet)
  reply
}

spec fn adds_only_picks_on(
  board: Board,
  before: Board,
  sheet: Sheet,
  part: Part,
  name: Name,
) -> Bool {
  every key: Key {
    now = board.readings.row(key)
    now == before.readings.row(key)
      or (before.readings.row(key) is none
        and key.0 == part
        and now is some(reading)
        and reading.observer == name
        and any trace in sheet.traces {
          trace.stage(part.rank) is :picked(picked) and picked.ring(trace.station) == reading.ring
        })
  }
}

fn post_picks(
  edit board: Board,
  edit sheet: Sheet,
  part: Part,
  name: Name,
  stations: [Square],
) -> Text {
  claim adds_only_picks_on(board, old board, old sheet, part, name)
  claim sheet.has_the_same_picks(old sheet, parts.other_rank(part.rank))

  var lines = List<Text>()
  for station in stations {
    invariant every trace in sheet.traces {
      if trace.stage(part.rank) is :picked(_) { (old sheet).traces.has(trace) }
    }

    reading = board.post(part, name, sheet.publish(part.rank, station))
    lines.push("Published reading {reading.number} of tremor {part}: {reading.ring}.")
  }

  lines.join("\n")
}
