// What an observer's work is worth.
must only panic explicitly

import ./geology { Tremor }
import ./island { Square, Symbol, squared_distance }
import ./old_islands
import ./parts { Rank }
import ./waves { Ring }

const missed_reading = -3

pub spec fn fits_source(ring: Ring, rank: Int, tremor: Tremor) -> Bool {
  tremor.sources.get(rank) is some(source) and waves.is_within_tolerance(ring, source.square)
}

// A reading has to fit its own part's source, unless its tremor is from an old island.
pub spec fn is_sound(ring: Ring, rank: Rank, tremor: Tremor) -> Bool {
  fits_source(ring, rank, tremor) or old_islands.is_sound_by_the_old_rule(ring, rank, tremor)
}

// These two give the amounts that the guide promises, apart from the code that pays them.
pub spec fn reading_worth(ring: Ring, rank: Rank, tremor: Tremor) -> Int {
  if is_sound(ring, rank, tremor) { 6 - ring.tolerance } else { -3 }
}

pub spec fn square_worth(square: Square, faults: [Square]) -> Int {
  touches_a_fault = any fault in faults {
    -1 <= fault.column - square.column <= 1 and -1 <= fault.row - square.row <= 1
  }

  if faults.has(square) { 10 } else if touches_a_fault { 3 } else { -4 }
}

pub table Judgment | description: Str {
  sound            | "sound"
  no_second_quake  | "no second quake"
  wrong_part       | "wrong part"
  missed           | "missed"
}

// Judges a reading of the part that has this rank.
pub fn judge(ring: Ring, rank: Rank, tremor: Tremor) -> Judgment {
  claim (result is :sound) == is_sound(ring, rank, tremor)
  claim (result is :no_second_quake) == (rank == parts.second_rank and tremor.sources.size < 2)
  claim if result is :wrong_part | :missed {
    (result is :wrong_part) == fits_source(ring, parts.other_rank(rank), tremor)
  }

  own = tremor.sources.get(rank)
  if own is some(source) and ring.fits(source.square) { return :sound }
  if own is none and rank == parts.second_rank { return :no_second_quake }
  if not (tremor.sources.get(parts.other_rank(rank)) is some(other) and ring.fits(other.square)) {
    return :missed
  }

  if old_islands.forgives_the_wrong_part(rank, tremor) { :sound } else { :wrong_part }
}

// A tighter tolerance earns more, from 1 point up to 5.
pub fn reading_points(ring: Ring, rank: Rank, tremor: Tremor) -> Int {
  claim result == reading_worth(ring, rank, tremor)
  claim (result > 0) == is_sound(ring, rank, tremor)

  if judge(ring, rank, tremor) is :sound { 6 - ring.tolerance } else { missed_reading }
}

pub proof fn an_exact_reading_always_earns_points(ring: Ring, rank: Rank, tremor: Tremor) {
  require rank < tremor.sources.size
  require ring.gap == waves.gap_between_waves(tremor.sources[rank].square, ring.station)

  claim reading_points(ring, rank, tremor) > 0

  // This is the reason: an exact gap fits the place that shook.
  waves.a_ring_agrees_with_the_paper(ring, tremor.sources[rank].square)
}

pub table Accuracy | points: Int | symbol: Symbol | description: Str {
  on_fault         | 10          | '*'            | "on a fault"
  beside_fault     | 3           | '+'            | "beside one"
  wide             | -4          | 'x'            | "elsewhere"
}

// Squares that touch at a corner are beside each other too.
pub fn accuracy(square: Square, faults: [Square]) -> Accuracy {
  claim result.points == square_worth(square, faults)

  if faults.has(square) { return :on_fault }
  if faults.any(fault => squared_distance(fault, square) <= 2) { :beside_fault } else { :wide }
}

pub fn prediction_points(predicted: [Square], faults: [Square]) -> Int {
  claim result == predicted.sum(square => square_worth(square, faults))

  predicted.sum(square => accuracy(square, faults).points)
}

pub fn signed(points: Int) -> Text {
  if points > 0 { "+{points}" } else { "{points}" }
}
