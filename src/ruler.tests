// A plain model of the maps and the survey, with a ruler for the distances. It shares no code with
// the server, and knows a square only by its name.
import random { Rng }
import ./games { publish_gap }
import ./state { State }

pub data Published { number: Int, by: Text, station: Text, gap: Int, tolerance: Int }

pub const grid = List.filled_by(26 * 20, i => "{Char(u8(65 + i % 26))}{i / 26 + 1}")

const quarries: List<Text> = ["P7", "H13", "S15"]

fn row_of(square: Str) -> Int { square[1..].to_int() else panic("no such square") }

fn distance(a: Str, b: Str) -> F64 {
  across = Int(a[0]) - Int(b[0])
  down = row_of(a) - row_of(b)
  F64(across * across + down * down).sqrt()
}

fn Published.fits(self, square: Str) -> Bool {
  ((2.0 * distance(@station, square)).round() - F64(@gap)).abs() <= F64(@tolerance)
}

pub fn area_of(readings: [Published]) -> List<Text> {
  grid.filter(square => readings.all(reading => reading.fits(square)))
}

// These come in the order of their first squares.
fn largest_groups(readings: [Published]) -> List<List<Published>> {
  var groups = List<List<Published>>()
  for square in grid {
    groups.push_unique(readings.filter(reading => reading.fits(square)))
  }

  groups.filter(group => groups.all(other => other.size <= group.size))
}

// This is none for a tie.
pub fn chosen_by(choice: Str, readings: [Published]) -> List<Published>? {
  words = choice.words().list()
  match words.first() else "" {
    "only" => readings.filter(it => words.has(it.by) or words.has("{it.number}"))
    "without" => readings.filter(it => not words.has(it.by) and not words.has("{it.number}"))
    "agreed" => {
      [group] = largest_groups(readings) else return none
      group
    }
    else => copy readings
  }
}

// The line that follows the caption of an agreed map, if any does.
pub fn left_out(chosen: [Published], readings: [Published]) -> Text {
  numbers = readings.filter(it => not chosen.has(it)).map(it => "{it.number}")
  if numbers.is_empty() { "" } else { "Left out: {numbers.join(" ")}" }
}

pub fn report_of_tie(part: Str, readings: [Published]) -> Text {
  groups = largest_groups(readings)
  var report = "Tremor {part}, from {readings.size} of {readings.size} readings\n"
  report.add("CONFLICT: {groups.size} groups of readings agree equally well.\n")
  for group in groups.first_items(5) {
    area = area_of(group)
    size = if area.size == 1 { "1 square" } else { "{area.size} squares" }
    report.add("At {area[0]} ({size}): {group.map(it => "{it.number}").join(" ")}\n")
  }

  if groups.size > 5 { report.add("and {groups.size - 5} more\n") }
  report + "See one with: map {part} only NUMBERS"
}

// How the line that should list this tremor begins.
pub fn list_for(name: Str, area: [Text]) -> Str {
  if area.is_empty() { return "CONFLICT" }
  if area.size > 12 { return "Too vague" }
  has_a_quarry = quarries.any(quarry => area.has(quarry))
  if has_a_quarry and not name.ends_with("b") { "Blasts" } else { "Pinned" }
}

// Finds the square as a player would, under its letter and beside its number.
pub fn symbol_at(reply: Str, square: Str) -> u8 {
  lines = reply.lines()
  column = lines[1].find(square[0]) else panic("no such column")
  row = lines.first_where(line => line.starts_with("{square[1..].pad_start(2)} "))
    else panic("no such row")
  row[column]
}

// The chosen reading that this line of a conflict describes.
pub fn reading_in(line: Str, chosen: [Published]) -> Published {
  chosen.first_where(it => {
    line.trim().starts_with("{it.number}  {it.by}: gap {it.gap} +/- {it.tolerance} s")
      and line.ends_with(" from {it.station}")
  }) else panic("a conflict blames a reading that wasn't chosen")
}

pub fn tremors_after(label: Str, survey: Str) -> List<Text> {
  line = survey.lines().first_where(it => it.starts_with(label)) else return []
  (line.cut(':').1 else "").cut('.').0
    .words()
    .filter(word => word != "none")
    .map(word => Text(word))
}

// Most stations give a reading, and most readings are near the mark, so areas and conflicts are
// both common. So are areas on and around the quarries.
pub fn publish_some(edit state: State, edit rng: Rng, part: Str) -> List<Published> {
  var readings = List<Published>()
  source = if rng.chance(0.3) { quarries[rng.below(3)] } else { grid[rng.below(grid.size)] }
  stations = [("ann", "I5"), ("ann", "N11"), ("ann", "F16"), ("bob", "S4"), ("bob", "N11")]
  for (by, station) in rng.sample(stations, rng.between(0, 5)) {
    true_gap = (2.0 * distance(source, station)).round().to_int_clamped(0, 75)
    gap = if rng.chance(0.2) { rng.between(0, 75) } else { max(true_gap + rng.between(-1, 1), 0) }
    tolerance = rng.between(1, 5)
    publish_gap(edit state, by, part, station, gap, tolerance)
    readings.push(Published { number: readings.size + 1, by, station, gap, tolerance })
  }

  readings
}

// One choice of each kind, whose names and numbers all match some of these readings.
pub fn some_choices(readings: [Published], edit rng: Rng) -> List<Text> {
  if readings.is_empty() { return ["", "agreed"] }
  words = readings.flat_map(reading => [reading.by, "{reading.number}"])
  listed = rng.sample(words, rng.between(1, 2)).join(" ")
  ["", "agreed", "only {listed}", "without {listed}"]
}
