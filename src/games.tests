// Helpers that play on a plain State, with no server.
import random
import ./calendar { TremorNumber }
import ./commands
import ./geology { Source, Tremor }
import ./island { Square }
import ./news
import ./observers { Name }
import ./protocol
import ./seasons
import ./state { State }
import ./waves

// Each observer has planted these stations, as in ("ann", "I5 U9"), and nothing has shaken yet.
pub fn island_of(observers: [(Name, Text)]) -> State {
  var state = State.new()
  for (name, stations) in observers { settle(edit state, name, stations) }
  state
}

// The island that most tests play on. Ann and Bob share one square.
pub fn new_game() -> State { island_of([("ann", "I5 N11 F16"), ("bob", "S4 T17 N11")]) }

// Joins from an address of their own, and plants these stations.
pub fn settle(edit state: State, name: Name, stations: Str = "") {
  state.join(name, "a key", origin: u64(state.observers.size()))
  for station in stations.words() { _ = play(edit state, name, "plant {station}") }
}

pub fn shake(edit state: State, times: Int = 1, seed: u64 = 1) {
  for _ in 0..times {
    var rng = random.stream(seed, state.latest)
    seasons.tremble(edit state, edit rng)
  }
}

// Makes the next tremor from these sources, the main one first.
pub fn shake_with(edit state: State, sources: [Source]) {
  shake(edit state)
  state.tremors.put(state.latest, Tremor { ..state.tremor(state.latest), sources })
}

pub fn quake(at: Str, start: Int = 4) -> Source {
  Source { cause: :quake, square: square_named(at), start, strength: 1.0 }
}

pub fn blast(at: Str) -> Source { Source { ..quake(at), cause: :blast } }

// As in the store, a refused action changes nothing.
pub fn play(edit state: State, name: Name, line: Str) -> Text {
  :action(action) = protocol.parse(line) else panic("that isn't an action")
  var draft = copy state
  reply = commands.perform(edit draft, name, action)
  state = draft
  reply
}

pub fn play_all(edit state: State, name: Name, lines: [Str]) {
  for line in lines { _ = play(edit state, name, line) }
}

pub fn ask(state: State, viewer: Name?, line: Str) -> Text {
  :query(query) = protocol.parse(line) else panic("that isn't a query")
  commands.answer(state, viewer, query)
}

// What a player is told in answer to any line, be it a reply or a refusal.
pub fn told(edit state: State, viewer: Name?, line: Str) -> Text {
  match protocol.parse(line) {
    :query(_) => ask(state, viewer, line)
    :action(_) => play(edit state, commands.signed_in(viewer), line)
    :join(_) | :login(_, _) | :quit => "This is up to the session."
  } catch refusal {
    "! {refusal.message()}"
  }
}

pub fn square_named(name: Str) -> Square { Square.parse(name) else panic("no such square") }

// The gap that the latest tremor's main source made at a station.
pub fn true_gap(state: State, station: Str) -> Int {
  waves.gap_between_waves(state.tremor(state.latest).sources[0].square, square_named(station))
}

pub fn publish_gap(
  edit state: State,
  name: Name,
  part: Str,
  station: Str,
  gap: Int,
  tolerance: Int = 1,
) {
  play_all(edit state, name, ["pick {part} {station} 0 {gap} {tolerance}", "publish {part}"])
}

// The gaps are in the order that the observer planted their stations.
pub fn publish_gaps(edit state: State, name: Name, part: Str, gaps: [Int], tolerance: Int = 1) {
  stations = state.observer(name).stations
  for at, gap in gaps {
    publish_gap(edit state, name, part, "{stations[at]}", gap, tolerance)
  }
}

// Ann's three readings of tremor 1 meet at K8.
pub fn located_game(seed: u64 = 1) -> State {
  var state = new_game()
  shake(edit state, seed: seed)
  publish_gaps(edit state, "ann", "1", [7, 8, 18])
  state
}

// Tremor 1 has a reading for each station, gap and tolerance, each by an observer of its own.
pub fn game_with(readings: [(Text, Int, Int)]) -> State {
  var state = State.new()
  for at, (station, _, _) in readings { settle(edit state, "player{at}", station) }
  shake(edit state)
  for at, (station, gap, tolerance) in readings {
    publish_gap(edit state, "player{at}", "1", station, gap, tolerance)
  }

  state
}

// The lines of news about closed tremors, for someone who was last told of this one.
pub fn closings(state: State, name: Name, last_told: TremorNumber) -> List<Text> {
  lines = news.since(state, name, last_told).lines().map(line => Text(line))
  lines.filter(line => line.contains(" has closed."))
}

pub fn last_line(reply: Str) -> Text { reply.lines().last() else panic("no reply") }

// A map or a survey has a heading, and then the island's rows between two lines of letters.
const lines_above_caption = 1 + island.height + 2

// The lines below the chart. The first is its legend.
pub fn caption_of(reply: Str) -> List<Text> {
  reply.lines()[lines_above_caption..].map(line => Text(line))
}

// What a map or a survey has found, which it says below its legend.
pub fn findings_of(reply: Str) -> List<Text> { caption_of(reply)[1..] }

// Each square of a survey that has a digit, with that digit.
pub fn digits_on(survey: Str) -> List<Text> {
  rows = survey.lines()[2..]
  island.all_squares().filter_map(square => {
    "{square}:{try rows[square.row][4 + 2 * square.column].to_digit(10)}"
  })
}
