// What a station's needle draws during a tremor.
import random
import ./geology { Cause, Source, Tremor }
import ./island { Square, squared_distance }
import ./waves { Second, trace_seconds }

// The paper has this many lines on each side of the middle, and a swing is counted in half lines.
const lines_per_side = 5
const max_swing = 2 * lines_per_side

// The chance, in each second, of a knock that has nothing to do with the tremor.
const knock_chance = 0.02

// When the fast and the slow wave arrive, or when an observer thinks that they do.
pub data Arrivals { fast: Second, slow: Second } where fast <= slow

pub fn Arrivals.gap(self) -> Second { @slow - @fast }

// Returns none if the slow wave comes after the paper has run out.
pub fn arrivals(source: Source, station: Square) -> Arrivals? {
  (fast, slow) = arrival_times(source, station)
  Arrivals { fast: try Second.of(fast), slow: try Second.of(slow) }
}

pub fn arrival_times(source: Source, station: Square) -> (Int, Int) {
  fast = source.start + waves.fast_travel_time(source.square, station)
  (fast, fast + waves.gap_between_waves(source.square, station))
}

// The sizes of the fast and the slow wave at their source. This is how a blast gives itself away.
table wave_sizes(cause: Cause) -> (F64, F64) {
  :quake => (7.5, 13.0)
  :blast => (12.0, 7.0)
}

// A wave arrives at its full size, and keeps the share `fading` of it after each second.
fn wave(size: F64, arrival: Int, fading: F64, second: Second) -> F64 {
  if second < arrival { 0.0 } else { size * fading.pow(F64(second - arrival)) }
}

// Returns the square of the swing, since that is what adds up when waves overlap.
fn energy(source: Source, station: Square, second: Second) -> F64 {
  distance = F64(squared_distance(source.square, station)).sqrt()
  strength = source.strength / (1.0 + distance / 14.0)
  (fast_size, slow_size) = wave_sizes(source.cause)
  (fast_time, slow_time) = arrival_times(source, station)
  wave(strength * fast_size, fast_time, 0.78, second).powi(2)
    + wave(strength * slow_size, slow_time, 0.86, second).powi(2)
}

// How far the needle swings up and down in one second.
data Swing { up: Int, down: Int }

fn Swing.is_calm(self) -> Bool { @up + @down <= 2 }

fn record(tremor: Tremor, station: Square) -> List<Swing> {
  var rng = random.stream(tremor.noise_seed, station.row * island.width + station.column)
  var swings = List<Swing>()
  for second in 0..trace_seconds {
    signal = tremor.sources.map(source => energy(source, station, second)).sum().sqrt()
    knock = if rng.chance(knock_chance) { 2.0 + 3.0 * rng.float() } else { 0.0 }
    up = swing(edit rng, max(signal, knock), station.ground().noise)
    down = swing(edit rng, max(signal, knock), station.ground().noise)
    swings.push(Swing { up, down })
  }

  swings
}

// A large swing is cut off at the edge of the paper.
fn swing(edit rng: random.Rng, signal: F64, noise: F64) -> Int {
  size = (signal * (0.8 + 0.35 * rng.float())).hypot(noise * rng.float())
  size.round().to_int_clamped(0, max_swing)
}

// Draws the trace over a ruler of seconds, with F and S under any arrivals that are marked, and f
// and s under a second quake's. Each line begins with a border, so none is empty.
pub fn draw(
  tremor: Tremor,
  station: Square,
  marks: Arrivals?,
  second_marks: Arrivals? = none,
) -> Text {
  swings = record(tremor, station)
  var lines = List<Text>()
  for line in reverse 0..lines_per_side {
    lines.push(paper_line(second => ink(swings[second].up - 2 * line, '.')))
  }

  lines.push(paper_line(second => if swings[second].is_calm() { '-' } else { '|' }))
  for line in 0..lines_per_side {
    lines.push(paper_line(second => ink(swings[second].down - 2 * line, '\'')))
  }

  lines.push(paper_line(second => if second % 10 == 0 { digit(second / 10) } else { ' ' }))
  lines.push(paper_line(second => digit(second % 10)))
  if marks is some(marked) {
    lines.push(paper_line(second => mark_symbol(marked, second)))
  }

  if second_marks is some(marked) {
    lines.push(paper_line(second => mark_symbol(marked, second).lower_ascii()))
  }

  lines.join("\n")
}

fn paper_line(symbol_at: fn(Second) -> u8) -> Text {
  var line = ": "
  for second in 0..trace_seconds { line.push_char(Char(symbol_at(second))) }
  line.trim_end()
}

fn ink(half_lines: Int, tip: u8) -> u8 {
  if half_lines >= 2 { '|' } else if half_lines == 1 { tip } else { ' ' }
}

fn digit(value: Int) -> u8 { "0123456789"[value] }

fn mark_symbol(marks: Arrivals, second: Second) -> u8 {
  if second == marks.slow { 'S' } else if second == marks.fast { 'F' } else { ' ' }
}
