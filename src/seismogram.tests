const station = Square { column: 8, row: 4 }  // This is on bedrock.

// It's 10 squares from the station.
fn tremor(cause: Cause, noise_seed: u64) -> Tremor {
  square = Square { column: 14, row: 12 }
  Tremor { sources: [Source { cause, square, start: 6, strength: 1.0 }], noise_seed }
}

test "the needle jumps in the very second that each wave arrives" {
  quake = tremor(:quake, 1)
  expect arrivals(quake.sources[0], station) == Arrivals { fast: 11, slow: 31 }
  energies = List.filled_by(trace_seconds, second => energy(quake.sources[0], station, second))
  jumps = List.filled_by(trace_seconds - 1, i => i + 1).filter(i => energies[i] > energies[i - 1])
  expect jumps == [11, 31]
}

test "on bedrock, a quake's slow wave is the larger, and a blast's fast wave is" (seed: u64) {
  quake = record(tremor(:quake, seed), station)
  blast = record(tremor(:blast, seed), station)
  expect quake[31].up > quake[11].up
  expect blast[11].up > blast[31].up
}

test "the marks stand under their seconds, on paper that fits a terminal" {
  drawing = draw(tremor(:quake, 1), station, Arrivals { fast: 11, slow: 31 })
  [.., tens, units, marks] = drawing.lines() else panic("too few lines")
  expect tens.starts_with(": 0         1         2         3  ")
  expect units.starts_with(": 012345678901234567890123456789012")
  expect marks == ":            F                   S"
  expect drawing.lines().all(line => 1 <= line.size <= 80)
}

test "the main waves reach all the land before the paper runs out" {
  land = island.land()
  for square in land {
    source = Source { cause: :quake, square, start: geology.latest_start, strength: 1.0 }
    expect land.all(site => arrivals(source, site) is not none)
  }
}
