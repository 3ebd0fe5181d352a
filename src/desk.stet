// An observer's work on their own traces.
import ./calendar { TremorNumber }
import ./observers { Name }
import ./refusal { Refusal }
import ./seismogram
import ./sheets { Sheet }
import ./state { State }

fn open_sheet(state: State, name: Name, tremor: TremorNumber) -> Sheet {
  state.check_tremor(tremor)
  if not calendar.is_open(tremor, state.latest) { fail Refusal.tremor_closed(tremor) }
  state.sheets.get((tremor, name)) else fail Refusal.not_recorded(tremor)
}

pub fn show_traces(state: State, name: Name, tremor: TremorNumber) -> Text {
  sheet = open_sheet(state, name, tremor)
  sheet.traces.map(trace => draw_trace(state, tremor, trace)).join("\n")
}

fn draw_trace(state: State, tremor: TremorNumber, trace: sheets.Trace) -> Text {
  heading = "Tremor {tremor} at {trace.station}, on {trace.station.ground().description}"
  "{heading}\n{seismogram.draw(state.tremor(tremor), trace.station, none)}"
}
