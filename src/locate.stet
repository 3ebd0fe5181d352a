// Pools readings, to find the squares that a tremor could have come from.
must only panic explicitly

import ./island { Square }
import ./observers { Name }
import ./waves { is_within_tolerance, Ring }

// A tremor's readings are numbered from 1, in the order that they were published.
pub data Reading { number: Int, observer: Name, ring: Ring }

pub fn Reading.describe(self) -> Text { "{"{@number}".pad_start(4)}  {@observer}: {@ring}" }

pub spec fn fits_every(readings: [Reading], square: Square) -> Bool {
  every reading in readings { is_within_tolerance(reading.ring, square) }
}

pub spec fn is_contradictory(readings: [Reading]) -> Bool {
  every square: Square { not fits_every(readings, square) }
}

fn candidates(readings: [Reading]) -> List<Square> {
  claim every square: Square { result.has(square) == fits_every(readings, square) }
  claim every square: Square { result.count_of(square) <= 1 }

  // With the readings outermost, each ring's radii are worked out only once.
  var area = island.all_squares()
  for at, reading in readings {
    invariant every square: Square { area.has(square) == fits_every(readings[..at], square) }

    ring = reading.ring
    if not area.all(square => ring.fits(square)) { area.retain(square => ring.fits(square)) }
  }

  area
}

fn have_conflict(readings: [Reading]) -> Bool {
  claim result == is_contradictory(readings)

  area = candidates(readings)
  prove if area.size > 0 { fits_every(readings, area[0]) }
  area.is_empty()
}

// A conflict holds a few of the readings that can't all be right.
pub type Location = area(List<Square>) | conflict(List<Reading>)

pub spec fn Location.includes(self, square: Square) -> Bool {
  self is :area(squares) and squares.has(square)
}

pub fn locate(readings: [Reading]) -> Location {
  claim every square: Square { result.includes(square) == fits_every(readings, square) }
  claim if result is :area(squares) {
    every square: Square { squares.count_of(square) <= 1 }
  }

  claim (result is :conflict(_)) == is_contradictory(readings)
  claim if result is :conflict(blamed) {
    is_contradictory(blamed) and every reading in blamed { readings.has(reading) }
  }

  area = candidates(readings)
  prove if area.size > 0 { fits_every(readings, area[0]) }
  if area.is_empty() { :conflict(blame(readings)) } else { :area(area) }
}

// The new readings may go anywhere in the list, and there may be any number of them.
pub proof fn more_readings_never_enlarge_the_area(fewer: [Reading], more: [Reading], at: Square) {
  require every reading in fewer { more.has(reading) }

  claim if locate(more).includes(at) { locate(fewer).includes(at) }
}

// Shrinks a conflict until every reading in it is needed. Later readings are let off first, which
// leaves the one that caused the conflict beside the earliest ones that it contradicts.
fn blame(readings: [Reading]) -> List<Reading> {
  proved require is_contradictory(readings)
  claim is_contradictory(result) and every reading in result { readings.has(reading) }

  suspects = narrowing_readings(readings)
  var blamed = suspects
  for suspect in suspects.reversed() {
    // A reading is let off only if the others conflict without it.
    invariant is_contradictory(blamed) and every reading in blamed { readings.has(reading) }

    others = blamed.filter(reading => reading != suspect)
    if have_conflict(others) { blamed = others }
  }

  blamed
}

// Keeps the readings that rule out a square which the earlier ones allow. There's at most one for
// each square, so `blame` stays quick among thousands.
fn narrowing_readings(readings: [Reading]) -> List<Reading> {
  claim every square: Square {
    if fits_every(result, square) { fits_every(readings, square) }
  }

  claim every reading in result { readings.has(reading) }

  var area = island.all_squares(), kept = List<Reading>()
  for at, reading in readings {
    invariant every square: Square {
      if fits_every(kept, square) { area.has(square) and fits_every(readings[..at], square) }
    }

    if area.all(square => reading.ring.fits(square)) { continue }
    area.retain(square => reading.ring.fits(square))
    kept.push(reading)
  }

  kept
}

pub spec fn readings_that_fit(readings: [Reading], square: Square) -> [Reading] {
  readings.filter(reading => is_within_tolerance(reading.ring, square))
}

pub spec fn fits_the_most(readings: [Reading], square: Square) -> Bool {
  every other: Square {
    readings_that_fit(readings, other).size <= readings_that_fit(readings, square).size
  }
}

// There's more than one largest group. Squares that fit the very same readings share a group.
pub spec fn is_tied(readings: [Reading]) -> Bool {
  any a: Square, b: Square {
    fits_the_most(readings, a)
      and fits_the_most(readings, b)
      and readings_that_fit(readings, a) != readings_that_fit(readings, b)
  }
}

// The group is all the readings that fit some square, and no other square fits more.
pub spec fn is_largest_agreement(group: [Reading], readings: [Reading]) -> Bool {
  (any square: Square { group == readings_that_fit(readings, square) })
    and every square: Square { readings_that_fit(readings, square).size <= group.size }
}

// The largest group of readings that share a square, or none if several are equally large.
pub fn largest_agreement(readings: [Reading]) -> List<Reading>? {
  claim (result is none) == is_tied(readings)
  claim if result is some(group) {
    is_largest_agreement(group, readings)
      and not is_contradictory(group)
      and every reading in group { readings.has(reading) }
  }

  best = best_squares(readings)
  group = group_at(readings, best[0])

  // The best squares all fit equally many readings, so one that fits this group fits no others.
  prove every square in best {
    if fits_every(group, square) { readings_that_fit(readings, square) == group }
  } by {
    fitting_a_group(readings, best[0], square)
  }

  if not group.all(reading => best.all(square => reading.ring.fits(square))) { return none }
  prove every square in best { fits_every(group, square) }
  prove every square: Square {
    if fits_the_most(readings, square) { readings_that_fit(readings, square) == group }
  }

  group
}

// The area of each largest group, in the order of their first squares.
pub fn largest_groups_areas(readings: [Reading]) -> List<List<Square>> {
  best_squares(readings).group_by(square => readings.map(it => it.ring.fits(square))).values()
}

pub fn group_at(readings: [Reading], square: Square) -> List<Reading> {
  claim result == readings_that_fit(readings, square)

  readings.filter(reading => reading.ring.fits(square))
}

// The squares that fit the most readings, in reading order.
fn best_squares(readings: [Reading]) -> List<Square> {
  claim every square: Square { result.has(square) == fits_the_most(readings, square) }
  claim not result.is_empty()

  squares = island.all_squares()
  counts = count_fits(readings, squares)
  most = counts.max() else panic("the grid has squares")
  var best = List<Square>()
  for at, square in squares {
    invariant every each: Square {
      best.has(each) == (squares[..at].has(each) and readings_that_fit(readings, each).size == most)
    }

    if counts[at] == most { best.push(square) }
  }

  best
}

// How many readings fit each square. This is most of a survey's work, and with the readings
// outermost, each ring's radii are worked out only once.
fn count_fits(readings: [Reading], squares: [Square]) -> List<Int> {
  claim result.size == squares.size
  claim every at, square in squares { result[at] == readings_that_fit(readings, square).size }

  var counts = List.filled(squares.size, 0)
  for reading in readings {
    ring = reading.ring
    for at, square in squares { counts[at] += Int(ring.fits(square)) }
  }

  counts
}

// A square that fits all of another's group has a larger group, or the very same one.
proof fn fitting_a_group(readings: [Reading], home: Square, square: Square) {
  spec group = readings_that_fit(readings, home)
  spec own = readings_that_fit(readings, square)
  claim if fits_every(group, square) { own.size > group.size or own == group }

  if readings.size > 0 { fitting_a_group(readings[..readings.size - 1], home, square) }
}

// A reading adds one at most to a square's group. So a square that was behind can only draw level.
pub proof fn a_reading_cannot_overturn_a_lead(
  earlier: [Reading],
  new: Reading,
  before: [Reading],
  after: [Reading],
  at: Square,
) {
  spec later = earlier + [new]

  require is_largest_agreement(before, earlier) and not is_tied(earlier)
  require is_largest_agreement(after, later) and not is_tied(later)
  require fits_every(after, at)

  claim fits_every(before, at)

  prove every home: Square {
    if after == readings_that_fit(later, home) { fits_the_most(later, at) }
  } by {
    fitting_a_group(later, home, at)
  }

  // Each square keeps its group, and may gain the new reading.
  prove every square: Square {
    readings_that_fit(later, square)
      == readings_that_fit(earlier, square) + readings_that_fit([new], square)
  }

  prove every home: Square {
    if before == readings_that_fit(earlier, home) { fits_every(before, at) }
  } by {
    // Either `at` led before, or `home` still does. With no tie, they then share a group.
    prove fits_the_most(earlier, at) or fits_the_most(later, home)
  }
}
