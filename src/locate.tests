import ./games { square_named }

fn numbered(rings: [Ring]) -> List<Reading> {
  List.filled_by(rings.size, i => Reading { number: i + 1, observer: "ann", ring: rings[i] })
}

fn ring(station: Str, gap: waves.Second) -> Ring {
  Ring { station: square_named(station), gap, tolerance: 1 }
}

test "with no readings, every square is a candidate" {
  expect locate([]) == :area(island.all_squares())
}

test "two rings leave two places, and a third picks one" {
  rings = [ring("H10", 10), ring("N10", 10), ring("K18", 8)]
  north = ["J6", "K6", "L6"].map(name => square_named(name))
  south = ["J14", "K14", "L14"].map(name => square_named(name))
  expect locate(numbered(rings[..2])) == :area(north + south)
  expect locate(numbered(rings)) == :area(south)
}

test "a conflict names only the readings that are needed for it" {
  readings = numbered([ring("H10", 10), ring("N10", 10), ring("K18", 8), ring("H10", 20)])
  expect locate(readings) == :conflict([readings[0], readings[3]])
  expect largest_agreement(readings) == some(copy readings[..3])
}

test "three readings can conflict though each pair agrees" {
  readings = numbered([ring("H10", 10), ring("N10", 10), ring("K18", 16)])
  expect locate(readings) == :conflict(readings)
}

test "one reading conflicts by itself if its ring misses the whole grid" {
  readings = numbered([ring("H10", 10), ring("M10", 70)])
  expect locate(readings) == :conflict([readings[1]])
}

type FewRings = List<Ring> where it.size <= 6

test "dropping any blamed reading ends the conflict among them" (rings: FewRings) {
  :conflict(blamed) = locate(numbered(rings)) else return
  for dropped in blamed {
    expect locate(blamed.filter(other => other != dropped)) is :area(_)
  }
}

test "the largest groups are just the largest sets of readings that agree" (rings: FewRings) {
  readings = numbered(rings)
  groups = largest_groups_areas(readings).map(area => group_at(readings, area[0]))
  expect largest_agreement(readings) == if groups is [only] { some(only) } else { none }
  for subset in 0..(1 << readings.size) {
    group = readings.filter(reading => ((subset >> (reading.number - 1)) & 1) == 1)
    if group.size == groups[0].size { expect groups.has(group) == not have_conflict(group) }
    if group.size == groups[0].size + 1 { expect have_conflict(group) }
  }
}
