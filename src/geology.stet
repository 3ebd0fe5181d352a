// The hidden truth: where the faults run, and what shakes in each tremor.
import random { Rng }
import server/store
import ./island { Square, squared_distance }
import ./old_islands

const fault_count = 2
const blast_chance = 0.2
const overlap_chance = 0.3
pub const latest_start = 11

pub table Cause | description: Str {
  quake         | "a quake"
  blast         | "a quarry blast"
}

// `start` is when it happens, in seconds from the left edge of the traces.
pub data Source { cause: Cause, square: Square, start: Int, strength: F64 }

// The first source is the main one. A second is a weaker quake that begins later. The seed decides
// the noise, so that a trace looks the same each time that it's drawn.
pub data Tremor { sources: List<Source>, noise_seed: u64, predates_parts: Bool = false }

// This line and `predates_parts` are only for old islands. See old_islands.stet.
pub Tremor is store.Row {
  version = 2
  fn upgrade(take old: old_islands.TremorV1) -> Tremor { old.upgraded() }
}

// Returns the squares that the faults run under. The faults may cross.
pub fn new_faults(edit rng: Rng) -> List<Square> {
  var squares = List<Square>()
  for _ in 0..fault_count {
    for square in new_fault(edit rng) { squares.push_unique(square) }
  }

  squares
}

// A fault is two straight stretches with a gentle bend between them, all under land.
fn new_fault(edit rng: Rng) -> List<Square> {
  land = island.land()
  loop {
    from = any_of(edit rng, land)
    bend = any_of(edit rng, land.filter(square => is_a_stretch(from, square)))
    to = any_of(edit rng, land.filter(square => is_a_stretch(bend, square)))
    fault = island.path([from, bend, to])
    is_gentle = squared_distance(from, to) >= 12 * 12
    if is_gentle and fault.all(square => square.is_land()) { return fault }
  }
}

fn is_a_stretch(from: Square, to: Square) -> Bool { 5 * 5 <= squared_distance(from, to) <= 8 * 8 }

pub fn new_tremor(edit rng: Rng, faults: [Square]) -> Tremor {
  cause: Cause = if rng.chance(blast_chance) { :blast } else { :quake }
  square = match cause {
    :quake => any_of(edit rng, faults)
    :blast => any_of(edit rng, island.all_squares().filter(site => site.ground() is :quarry))
  }

  start = rng.between(4, latest_start)
  strength = 0.85 + 0.4 * rng.float()
  var sources: List<Source> = [Source { cause, square, start, strength }]
  if rng.chance(overlap_chance) {
    sources.push(Source {
      cause: :quake,
      square: any_of(edit rng, faults),
      start: start + rng.between(4, 14),
      strength: 0.7 * strength,
    })
  }

  Tremor { sources, noise_seed: rng.next() }
}

pub fn any_of(edit rng: Rng, squares: [Square]) -> Square {
  rng.choice(squares) else panic("there's always a square to choose")
}
