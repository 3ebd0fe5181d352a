test Square.parse {
  "A1"  => Square { column: 0, row: 0 }
  "z20" => Square { column: 25, row: 19 }
  "a0"  => none
  "a21" => none
  "a"   => none
  "a-1" => none
  "11"  => none
  "é1"  => none
  ""    => none
}

test "every square has a ground, and its name reads back" {
  for square in all_squares() {
    expect Square.parse("{square}") == square
    expect square.ground().symbol == terrain[square.row][square.column]
  }
}

fn path_between(corners: Str) -> Text {
  squares = path(corners.words().filter_map(word => Square.parse(word)))
  squares.map(square => "{square}").join(" ")
}

test path_between {
  ""         => ""
  "C3"       => "C3"
  "A1 E3"    => "A1 B2 C2 D3 E3"
  "A1 C1 C3" => "A1 B1 C1 C2 C3"
  "A1 C1 A1" => "A1 B1 C1"
}

test "a line has no gaps" (from: Square, to: Square) {
  line = path([from, to])
  expect line.first() == from and line.last() == to
  for i in 1..line.size { expect squared_distance(line[i - 1], line[i]) <= 2 }
}
