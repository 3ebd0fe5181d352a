// Listings of the tremors, the readings and the scores.
import ./board { Board }
import ./calendar { TremorNumber }
import ./geology { Tremor }
import ./locate { Reading }
import ./observers { Name, Profile }
import ./parts { Part }
import ./scoring
import ./sheets { Sheet, Trace }
import ./state { State }

const readings_per_page = 50
const leaders_shown = 20

// Says how far the season has got, and what the viewer has left to do.
pub fn show_status(state: State, viewer: Name?) -> Text {
  left = calendar.tremors_left_in_season(state.latest).with_noun("tremor", "tremors")
  heading = "Season {calendar.season_of(state.latest)} has {left} to come."
  lines = calendar.open_tremors(state.latest).map(tremor => {
    sheet = if viewer is some(name) { state.sheets.get((tremor, name)) } else { none }
    describe_open_tremor(state.board, tremor, sheet)
  })

  ([heading] + lines).join("\n")
}

fn describe_open_tremor(board: Board, tremor: TremorNumber, own_sheet: Sheet?) -> Text {
  traces: List<Trace> = own_sheet?.traces else []
  parts.both_of(tremor).filter_map(part => describe_open_part(board, part, traces)).join("\n")
}

// Most tremors have no second quake, so that part is shown only as far as it's been worked on.
fn describe_open_part(board: Board, part: Part, own_traces: [Trace]) -> Text? {
  is_main = part.rank == parts.main_rank
  count = board.readings.count_under(part)
  listed = own_traces.filter(trace => is_main or trace.stage(part.rank) is not :blank)
  if not is_main and count == 0 and listed.is_empty() { return none }

  line = "Tremor {part} is open, with {count.with_noun("reading", "readings")}."
  if listed.is_empty() { return line }
  stages = listed.map(trace => "{trace.station} {trace.stage(part.rank).description()}")
  "{line} Yours: {stages.join(", ")}"
}

// A reading is judged only when its tremor closes, or players could probe for the source.
pub fn list_readings(state: State, part: Part, first: Int) -> Text {
  state.check_on_record(part)
  tremor = part.tremor
  truth = if calendar.is_open(tremor, state.latest) { none } else { some(state.tremor(tremor)) }
  readings_page(state.board, part, truth, first)
}

// While the tremor is open, there's no truth to judge by.
fn readings_page(board: Board, part: Part, truth: Tremor?, first: Int) -> Text {
  published = board.readings_of(part)
  count = published.size.with_noun("reading", "readings")
  var lines: List<Text> = [
    "Tremor {part} is {if truth is none { "open" } else { "closed" }}, with {count}.",
  ]

  rest = published.filter(reading => reading.number >= first)
  for reading in rest.first_items(readings_per_page) {
    judgment = if truth is some(known) { "  ({judge(reading, part, known)})" } else { "" }
    lines.push("{reading.describe()}{judgment}")
  }

  if rest.get(readings_per_page) is some(next) { lines.push("More: readings {part} {next.number}") }

  lines.join("\n")
}

pub fn judge(reading: Reading, part: Part, truth: Tremor) -> Text {
  points = scoring.reading_points(reading.ring, part.rank, truth)
  "{scoring.judge(reading.ring, part.rank, truth).description}, {scoring.signed(points)}"
}

// The leaders of this season, and the viewer wherever they stand. Equal scores share a place.
pub fn list_scores(profiles: [Profile], viewer: Name?) -> Text {
  ranked = profiles.sorted_by(profile => -profile.season_points)
  var lines: List<Text> = [score_line("", "observer", "season", "all time")]
  for position, profile in ranked {
    if position >= leaders_shown and viewer != profile.name { continue }
    place = 1 + ranked.count(other => other.season_points > profile.season_points)
    (season, total) = (profile.season_points.with_commas(), profile.total_points.with_commas())
    lines.push(score_line("{place}", profile.name, season, total))
  }

  lines.join("\n")
}

fn score_line(place: Str, name: Str, season: Str, total: Str) -> Text {
  "{place.pad_start(4)}  {name.pad_end(16)}{season.pad_start(8)}{total.pad_start(10)}"
}
