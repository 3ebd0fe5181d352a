test open_tremors {
  0  => []
  2  => [1, 2]
  20 => [17, 18, 19, 20]
  21 => [21]
}

test "each tremor closes exactly once" {
  var closed = List<Int>()
  for latest in 0..=60 {
    for tremor in closed_between(latest, latest + 1) { closed.push(tremor) }
  }

  expect closed == List.filled_by(60, i => i + 1)
}
