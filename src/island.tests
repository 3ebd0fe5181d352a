test Square.parse {
  "A1"  => Square { column: 0, row: 0 }
  "z20" => Square { column: 25, row: 19 }
  "a0"  => none
  "a21" => none
  "a"   => none
  "a-1" => none
  "11"  => none
  "é1"  => none
  ""    => none
}

test "every square has a ground, and its name reads back" {
  for square in all_squares() {
    expect Square.parse("{square}") == square
    expect square.ground().symbol == terrain[square.row][square.column]
  }
}
