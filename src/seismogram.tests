import ./needles { jumps, true_arrivals }

const station = Square { column: 8, row: 4 }  // This is on bedrock.

// It's 10 squares from the station.
fn tremor(cause: Cause, noise_seed: u64) -> Tremor {
  square = Square { column: 14, row: 12 }
  Tremor { sources: [Source { cause, square, start: 6, strength: 1.0 }], noise_seed }
}

test "the needle jumps in the very second that each wave arrives" {
  quake = tremor(:quake, 1)
  expect arrivals(quake.sources[0], station) == Arrivals { fast: 11, slow: 31 }
  energies = List.filled_by(trace_seconds, second => energy(quake.sources[0], station, second))
  rises = List.filled_by(trace_seconds - 1, i => i + 1).filter(i => energies[i] > energies[i - 1])
  expect rises == [11, 31]
}

// A knock that falls on the smaller wave may bring it level.
fn expect_larger_wave(cause: Cause, seed: u64, larger: Second, smaller: Second) {
  swings = record(tremor(cause, seed), station)
  is_knocked = record(Tremor { sources: [], noise_seed: seed }, station)[smaller].up > 1
  lead = swings[larger].up - swings[smaller].up
  expect lead > 0 or (lead == 0 and is_knocked)
}

test "on bedrock, a quake's slow wave is the larger, and a blast's fast wave is" (seed: u64) {
  expect_larger_wave(:quake, seed, larger: 31, smaller: 11)
  expect_larger_wave(:blast, seed, larger: 11, smaller: 31)
}

test "a knock on a blast's slow wave doesn't make it the larger" {
  expect_larger_wave(:blast, 10253802529900240657, larger: 11, smaller: 31)
}

test "the marks stand under their seconds, on paper that fits a terminal" {
  drawing = draw(tremor(:quake, 1), station, Arrivals { fast: 11, slow: 31 })
  [.., tens, units, marks] = drawing.lines() else panic("too few lines")
  expect tens.starts_with(": 0         1         2         3  ")
  expect units.starts_with(": 012345678901234567890123456789012")
  expect marks == ":            F                   S"
  expect drawing.lines().all(line => 1 <= line.size <= 80)
}

test "the main waves reach all the land before the paper runs out" {
  land = island.land()
  for square in land {
    source = Source { cause: :quake, square, start: geology.latest_start, strength: 1.0 }
    expect land.all(site => arrivals(source, site) is not none)
  }
}

fn drawn_jumps(sources: [Source], site: Square) -> List<Int> {
  jumps(noise_seed => draw(Tremor { sources, noise_seed }, site, none))
}

// A source's square and a station's, for each distance that there is on land.
fn pairs_at_every_distance() -> List<(Square, Square)> {
  land = island.land()
  var pairs = Map<Int, (Square, Square)>()
  for from in land {
    for to in land { pairs[squared_distance(from, to)] = (from, to) }
  }

  pairs.values()
}

test "at every distance, the drawn trace jumps as each wave arrives, and at no other time" {
  set_time_limit(120s)
  cause = each(Cause.all)
  for i, (square, site) in pairs_at_every_distance() {
    source = Source { cause, square, start: 4 + i % 8, strength: [0.85, 1.0, 1.25][i % 3] }
    (fast, slow) = true_arrivals(source, site)

    // Next to a blast, the fast wave is still so large that the slow one makes no jump.
    is_one_jump = fast == slow or (cause is :blast and slow == fast + 2)
    expected: List<Int> = if is_one_jump { [fast] } else { [fast, slow] }
    expect drawn_jumps([source], site) == expected
  }
}

test "an overlapping quake adds two jumps of its own" {
  first = tremor(:quake, 1).sources[0]
  second = Source { cause: :quake, square: Square { column: 21, row: 4 }, start: 16, strength: 0.7 }
  expect drawn_jumps([first, second], station) == [11, 22, 31, 48]
}

test "the arrivals that count as correct agree with a ruler, between any two squares of land" {
  land = island.land()
  for square in land {
    source = Source { cause: :quake, square, start: 4, strength: 1.0 }
    expect land.all(site => arrival_times(source, site) == true_arrivals(source, site))
  }
}
