// What an observer's work is worth.
must only panic explicitly

import ./geology { Source, Tremor }
import ./island { Square, Symbol, squared_distance }
import ./waves { Ring }

const missed_reading = -3

// These two give the amounts that the guide promises, apart from the code that pays them.
pub spec fn reading_worth(ring: Ring, tremor: Tremor) -> Int {
  fits_a_source = any source in tremor.sources { waves.is_within_tolerance(ring, source.square) }
  if fits_a_source { 6 - ring.tolerance } else { -3 }
}

pub spec fn square_worth(square: Square, faults: [Square]) -> Int {
  touches_a_fault = any fault in faults {
    -1 <= fault.column - square.column <= 1 and -1 <= fault.row - square.row <= 1
  }

  if faults.has(square) { 10 } else if touches_a_fault { 3 } else { -4 }
}

// A reading of an overlapping quake is as sound as one of the main source.
pub fn is_sound(ring: Ring, tremor: Tremor) -> Bool {
  tremor.sources.any(source => ring.fits(source.square))
}

// A tighter tolerance earns more, from 1 point up to 5.
pub fn reading_points(ring: Ring, tremor: Tremor) -> Int {
  claim result == reading_worth(ring, tremor)
  claim (result > 0)
    == any source in tremor.sources { waves.is_within_tolerance(ring, source.square) }

  if is_sound(ring, tremor) { 6 - ring.tolerance } else { missed_reading }
}

pub proof fn an_exact_reading_always_earns_points(ring: Ring, tremor: Tremor, source: Source) {
  require tremor.sources.has(source)
  require ring.gap == waves.gap_between_waves(source.square, ring.station)

  claim reading_points(ring, tremor) > 0

  // This is the reason: an exact gap fits the place that shook.
  waves.a_ring_agrees_with_the_paper(ring, source.square)
}

pub table Accuracy | points: Int | symbol: Symbol | description: Str {
  on_fault         | 10          | '*'            | "on a fault"
  beside_fault     | 3           | '+'            | "beside one"
  wide             | -4          | 'x'            | "elsewhere"
}

// Squares that touch at a corner are beside each other too.
pub fn accuracy(square: Square, faults: [Square]) -> Accuracy {
  claim result.points == square_worth(square, faults)

  if faults.has(square) { return :on_fault }
  if faults.any(fault => squared_distance(fault, square) <= 2) { :beside_fault } else { :wide }
}

pub fn prediction_points(predicted: [Square], faults: [Square]) -> Int {
  claim result == predicted.sum(square => square_worth(square, faults))

  predicted.sum(square => accuracy(square, faults).points)
}

pub fn signed(points: Int) -> Text {
  if points > 0 { "+{points}" } else { "{points}" }
}
