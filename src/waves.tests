const corner = Square { column: 0, row: 0 }

test "a square on the very edge of a ring fits" {
  five_away = Square { column: 3, row: 4 }
  expect gap_between_waves(five_away, corner) == 10
  for gap in 0..20 {
    expect Ring { station: corner, gap, tolerance: 2 }.fits(five_away) == (8 <= gap <= 12)
  }
}

test "a ring agrees with a ruler" (ring: Ring) {
  for square in island.all_squares() {
    across = F64(square.column - ring.station.column)
    down = F64(square.row - ring.station.row)
    gap = 2.0 * (across * across + down * down).sqrt()
    expect ring.fits(square) == ((gap.round() - F64(ring.gap)).abs() <= F64(ring.tolerance))
    expect F64(gap_between_waves(square, ring.station)) == gap.round()
  }
}
