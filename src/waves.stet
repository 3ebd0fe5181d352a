// How waves travel, and what the gap between two of them says about where they came from.
must only panic explicitly

import bytes { Bytes }
import ./island { Square, squared_distance }

// A trace covers this many seconds, one in each column.
pub const trace_seconds = 76

pub type Second = Int where 0 <= it < trace_seconds

// How many seconds a gap may be off by, in either direction.
pub type Tolerance = Int where 1 <= it <= 5

// The fast wave covers two squares in a second. This is rounded down.
pub fn fast_travel_time(source: Square, station: Square) -> Int {
  squared_distance(source, station).isqrt() / 2
}

// The slow wave falls behind by two seconds for each square. This is the nearest whole second.
pub fn gap_between_waves(source: Square, station: Square) -> Second {
  // Twice the distance is within half a second of the result. Each side is doubled and squared.
  claim result == 0 or (2 * result - 1) * (2 * result - 1) <= 16 * squared_distance(source, station)
  claim 16 * squared_distance(source, station) < (2 * result + 1) * (2 * result + 1)

  half_seconds = (16 * squared_distance(source, station)).isqrt()
  (half_seconds + 1) / 2
}

// The places that could have made a gap at a station. The paper rounds a gap to the nearest second,
// so a ring reaches half a second past its tolerance on each side.
pub data Ring { station: Square, gap: Second, tolerance: Tolerance }

pub Ring is Bytes

// These are in quarters of a square, each of which adds half a second to the gap.
fn Ring.inner_radius(self) -> Int { max(2 * (@gap - @tolerance) - 1, 0) }
fn Ring.outer_radius(self) -> Int { 2 * (@gap + @tolerance) + 1 }

pub Ring is Shown {
  fn text(self) -> Text {
    (nearest, farthest) = (F64(@inner_radius()) / 4.0, F64(@outer_radius()) / 4.0)
    "gap {@gap} +/- {@tolerance} s, so {nearest} to {farthest} squares from {@station}"
  }
}

// A square fits if twice its distance, to the nearest second, is within the tolerance of the gap,
// limits included. Both sides are in half seconds and squared, and the distance is worked out apart
// from the code's.
pub spec fn is_within_tolerance(ring: Ring, square: Square) -> Bool {
  across = 4 * (square.column - ring.station.column)
  down = 4 * (square.row - ring.station.row)
  expected_gap_squared = across * across + down * down
  shortest = 2 * (ring.gap - ring.tolerance) - 1
  longest = 2 * (ring.gap + ring.tolerance) + 1
  (shortest <= 0 or shortest * shortest <= expected_gap_squared)
    and expected_gap_squared <= longest * longest
}

pub fn Ring.fits(self, square: Square) -> Bool {
  claim result == is_within_tolerance(self, square)

  (inner, outer) = (@inner_radius(), @outer_radius())
  inner * inner <= 16 * squared_distance(@station, square) <= outer * outer
}

// A ring is true to the paper: it holds a place exactly when a tremor there would have drawn a gap
// that's within its tolerance.
pub proof fn a_ring_agrees_with_the_paper(ring: Ring, source: Square) {
  spec off_by = (ring.gap - gap_between_waves(source, ring.station)).abs()
  claim ring.fits(source) == (off_by <= ring.tolerance)
}
