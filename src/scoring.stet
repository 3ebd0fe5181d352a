// What an observer's work is worth.
must only panic explicitly

import ./geology { Tremor }
import ./waves { Ring }

const missed_reading = -3

// A reading of an overlapping quake is as sound as one of the main source.
pub fn is_sound(ring: Ring, tremor: Tremor) -> Bool {
  tremor.sources.any(source => ring.fits(source.square))
}

// A tighter tolerance earns more, from 1 point up to 5.
pub fn reading_points(ring: Ring, tremor: Tremor) -> Int {
  claim (result > 0)
    == any source in tremor.sources { waves.is_within_tolerance(ring, source.square) }

  if is_sound(ring, tremor) { 6 - ring.tolerance } else { missed_reading }
}

pub fn signed(points: Int) -> Text {
  if points > 0 { "+{points}" } else { "{points}" }
}
