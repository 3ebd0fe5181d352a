// Listings of the tremors, the readings and the scores.
import ./calendar { TremorNumber }
import ./locate { Reading }
import ./observers { Name }
import ./scoring
import ./state { State }

const readings_per_page = 50
const leaders_shown = 20

// Says how far the season has got, and what the viewer has left to do.
pub fn show_status(state: State, viewer: Name?) -> Text {
  left = calendar.tremors_left_in_season(state.latest).with_noun("tremor", "tremors")
  var lines: List<Text> = ["Season {calendar.season_of(state.latest)} has {left} to come."]
  for tremor in calendar.open_tremors(state.latest) {
    count = state.board.readings.count_under(tremor).with_noun("reading", "readings")
    var line = "Tremor {tremor} is open, with {count}."
    if viewer is some(name) and state.sheets.get((tremor, name)) is some(sheet) {
      traces = sheet.traces.map(trace => "{trace.station} {trace.stage.description()}")
      line.add(" Yours: {traces.join(", ")}")
    }

    lines.push(line)
  }

  lines.join("\n")
}

// A reading is judged only when its tremor closes, or players could probe for the source.
pub fn list_readings(state: State, tremor: TremorNumber, first: Int) -> Text {
  state.check_tremor(tremor)
  published = state.board.readings_of(tremor)
  is_open = calendar.is_open(tremor, state.latest)
  count = published.size.with_noun("reading", "readings")
  var lines: List<Text> = [
    "Tremor {tremor} is {if is_open { "open" } else { "closed" }}, with {count}.",
  ]

  rest = published.filter(reading => reading.number >= first)
  for reading in rest.first_items(readings_per_page) {
    judgment = if is_open { "" } else { "  ({judge(state, tremor, reading)})" }
    lines.push("{reading.describe()}{judgment}")
  }

  if rest.get(readings_per_page) is some(next) {
    lines.push("More: readings {tremor} {next.number}")
  }

  lines.join("\n")
}

pub fn judge(state: State, tremor: TremorNumber, reading: Reading) -> Text {
  points = scoring.reading_points(reading.ring, state.tremor(tremor))
  "{if points > 0 { "sound" } else { "missed" }}, {scoring.signed(points)}"
}

// The leaders of this season, and the viewer wherever they stand. Equal scores share a place.
pub fn list_scores(state: State, viewer: Name?) -> Text {
  ranked = state.observers.all().to_list().sorted_by(((_, observer)) => -observer.season_points)
  var lines: List<Text> = [score_line("", "observer", "season", "all time")]
  for position, (name, observer) in ranked {
    if position >= leaders_shown and viewer != name { continue }
    place = 1 + ranked.count(((_, other)) => other.season_points > observer.season_points)
    lines.push(score_line("{place}", name, "{observer.season_points}", "{observer.total_points}"))
  }

  lines.join("\n")
}

fn score_line(place: Str, name: Str, season: Str, total: Str) -> Text {
  "{place.pad_start(4)}  {name.pad_end(16)}{season.pad_start(8)}{total.pad_start(10)}"
}
