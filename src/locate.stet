// Pools readings, to find the squares that a tremor could have come from.
must only panic explicitly

import ./island { Square }
import ./observers { Name }
import ./waves { is_within_tolerance, Ring }

// A tremor's readings are numbered from 1, in the order that they were published.
pub data Reading { number: Int, observer: Name, ring: Ring }

pub fn Reading.describe(self) -> Text { "{"{@number}".pad_start(4)}  {@observer}: {@ring}" }

pub spec fn fits_every(readings: [Reading], square: Square) -> Bool {
  every reading in readings { is_within_tolerance(reading.ring, square) }
}

pub spec fn is_contradictory(readings: [Reading]) -> Bool {
  every square: Square { not fits_every(readings, square) }
}

fn candidates(readings: [Reading]) -> List<Square> {
  claim every square: Square { result.has(square) == fits_every(readings, square) }

  island.all_squares().filter(square => readings.all(reading => reading.ring.fits(square)))
}

fn have_conflict(readings: [Reading]) -> Bool {
  claim result == is_contradictory(readings)

  area = candidates(readings)
  prove if area.size > 0 { fits_every(readings, area[0]) }
  area.is_empty()
}

// A conflict holds a few of the readings that can't all be right.
pub type Location = area(List<Square>) | conflict(List<Reading>)

pub spec fn Location.includes(self, square: Square) -> Bool {
  self is :area(squares) and squares.has(square)
}

pub fn locate(readings: [Reading]) -> Location {
  claim every square: Square { result.includes(square) == fits_every(readings, square) }
  claim (result is :conflict(_)) == is_contradictory(readings)
  claim if result is :conflict(blamed) {
    is_contradictory(blamed) and every reading in blamed { readings.has(reading) }
  }

  if have_conflict(readings) { :conflict(blame(readings)) } else { :area(candidates(readings)) }
}

// The new readings may go anywhere in the list, and there may be any number of them.
pub proof fn more_readings_never_enlarge_the_area(fewer: [Reading], more: [Reading], at: Square) {
  require every reading in fewer { more.has(reading) }

  claim if locate(more).includes(at) { locate(fewer).includes(at) }
}

// Shrinks a conflict until every reading in it is needed. Later readings are let off first, which
// leaves the one that caused the conflict beside the earliest ones that it contradicts.
fn blame(readings: [Reading]) -> List<Reading> {
  proved require is_contradictory(readings)
  claim is_contradictory(result) and every reading in result { readings.has(reading) }

  suspects = narrowing_readings(readings)
  var blamed = suspects
  for suspect in suspects.reversed() {
    // A reading is let off only if the others conflict without it.
    invariant is_contradictory(blamed) and every reading in blamed { readings.has(reading) }

    others = blamed.filter(reading => reading != suspect)
    if have_conflict(others) { blamed = others }
  }

  blamed
}

// Keeps the readings that rule out a square which the earlier ones allow. There's at most one for
// each square, so `blame` stays quick among thousands.
fn narrowing_readings(readings: [Reading]) -> List<Reading> {
  claim every square: Square {
    if fits_every(result, square) { fits_every(readings, square) }
  }

  claim every reading in result { readings.has(reading) }

  var area = island.all_squares(), kept = List<Reading>()
  for at, reading in readings {
    invariant every square: Square {
      if fits_every(kept, square) { area.has(square) and fits_every(readings[..at], square) }
    }

    if area.all(square => reading.ring.fits(square)) { continue }
    area.retain(square => reading.ring.fits(square))
    kept.push(reading)
  }

  kept
}

pub spec fn readings_that_fit(readings: [Reading], square: Square) -> [Reading] {
  readings.filter(reading => is_within_tolerance(reading.ring, square))
}

pub spec fn fits_the_most(readings: [Reading], square: Square) -> Bool {
  every other: Square {
    readings_that_fit(readings, other).size <= readings_that_fit(readings, square).size
  }
}

// There's more than one largest group. Squares that fit the very same readings share a group.
pub spec fn is_tied(readings: [Reading]) -> Bool {
  any a: Square, b: Square {
    fits_the_most(readings, a)
      and fits_the_most(readings, b)
      and readings_that_fit(readings, a) != readings_that_fit(readings, b)
  }
}

// The group is all the readings that fit some square, and no other square fits more.
pub spec fn is_largest_agreement(group: [Reading], readings: [Reading]) -> Bool {
  (any square: Square { group == readings_that_fit(readings, square) })
    and every square: Square { readings_that_fit(readings, square).size <= group.size }
}

// The largest group of readings that share a square. Among equals, the first square decides.
pub fn largest_agreement(readings: [Reading]) -> List<Reading> {
  claim every reading in result { readings.has(reading) }
  claim is_largest_agreement(result, readings)
  claim not is_contradictory(result)

  best = island.all_squares().max_by(square => readings.count(reading => reading.ring.fits(square)))
    else panic("the grid has squares")
  prove every square: Square {
    readings_that_fit(readings, square).size == readings.count(reading => reading.ring.fits(square))
  }

  prove every square in island.all_squares() {
    readings.count(reading => reading.ring.fits(square))
      <= readings.count(reading => reading.ring.fits(best))
  }

  readings.filter(reading => reading.ring.fits(best))
}
