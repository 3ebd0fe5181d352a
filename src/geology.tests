test "every square of land is a stretch away from another" {
  land = island.land()
  for from in land { expect land.any(to => is_a_stretch(from, to)) }
}

test "quakes come from the faults, and blasts from the quarries" (seed: u64) {
  var rng = random.new(seed)
  faults = new_faults(edit rng)
  expect 10 <= faults.size <= 34 and faults.all(square => square.is_land())

  for _ in 0..10 {
    for source in new_tremor(edit rng, faults).sources {
      match source.cause {
        :quake => expect faults.has(source.square)
        :blast => expect source.square.ground() is :quarry
      }
    }
  }
}
