// The island's grid and its ground, which are the same for everyone and never change.
must only panic explicitly

import bytes { Bytes }

pub const width = 26
pub const height = 20

pub type Column = Int where 0 <= it < width
pub type Row = Int where 0 <= it < height

// Players write a square as its column's letter and its row's number, from A1 to Z20.
pub data Square { column: Column, row: Row }

pub Square is Bytes

pub Square is Shown {
  fn text(self) -> Text { "{Char(u8(65 + @column))}{@row + 1}" }
}

pub fn Square.parse(word: Str) -> Square? {
  letter = (try word.bytes.first()).lower_ascii()
  number = try word.bytes[1..].parse_digits(10)
  if number > height { return none }
  Square { column: try Column.of(Int(letter) - 97), row: try Row.of(Int(number) - 1) }
}

// The whole grid, sea included, in reading order.
pub fn all_squares() -> List<Square> {
  claim every square: Square { result.has(square) }
  claim every square: Square { result.count_of(square) <= 1 }

  squares = List.filled_by(width * height, i => Square { column: i % width, row: i / width })
  prove every square: Square { squares[square.row * width + square.column] == square }
  squares
}

// Distances run from center to center. Squaring them keeps all comparisons exact.
pub fn squared_distance(a: Square, b: Square) -> Int {
  claim 0 <= result < width * width + height * height

  across = a.column - b.column
  down = a.row - b.row
  across * across + down * down
}

// The squares along straight lines from each of these corners to the next, each listed once.
pub fn path(corners: [Square]) -> List<Square> {
  var squares = List<Square>(), from = corners.first() else return []
  for to in corners {
    steps = max((to.column - from.column).abs(), (to.row - from.row).abs())
    for step in 1..steps {
      column = Column.of(part_way(from.column, to.column, step, steps))
      row = Row.of(part_way(from.row, to.row, step, steps))
      squares.push_unique(Square {
        column: column else panic("a line stays between its ends"),
        row: row else panic("a line stays between its ends"),
      })
    }

    squares.push_unique(to)
    from = to
  }

  squares
}

// Rounds to the nearest.
fn part_way(from: Column, to: Column, step: Column, steps: Column) -> Int {
  require step < steps

  (2 * (from * (steps - step) + to * step) + steps) / (2 * steps)
}

// What a square is drawn as.
pub type Symbol = u8 where ' ' <= it <= '~'

// `noise` is how far a needle standing there swings when nothing is happening.
pub table Ground | symbol: Symbol | noise: F64 | description: Str {
  sea            | ' '            | 0.0        | "sea"
  bedrock        | '^'            | 1.0        | "quiet bedrock"
  fields         | '.'            | 1.6        | "fields"
  shore          | ','            | 2.6        | "noisy shore"
  quarry         | 'Q'            | 3.4        | "a quarry"
}

const terrain: [Str; height] = [
  "                          ",
  "        ,,,,     ,,,      ",
  "     ,,,....,,  ,...,,    ",
  "    ,...^^....,,..^^..,   ",
  "   ,...^^^........^...,   ",
  "   ,....^.............,   ",
  "  ,............Q.......,  ",
  " ,......................, ",
  " ,..^...................^ ",
  "  ,.^^.......^^........,  ",
  "   ,,.......^^^.......,   ",
  "     ,.......^.......,    ",
  "    ,..Q.............,    ",
  "   ,..................,   ",
  "  ,...............Q....,  ",
  "  ,..^^.....,,......^..,  ",
  "   ,..^...,,  ,....^^.,   ",
  "    ,,...,     ,,...,,    ",
  "      ,,,        ,,,      ",
  "                          ",
]

pub fn Square.ground(self) -> Ground {
  symbol = terrain[@row].get(@column) else panic("each row of the terrain is full")
  Ground.all.first_where(ground => ground.symbol == symbol) else panic("each symbol is a ground's")
}

pub fn Square.is_land(self) -> Bool { @ground() is not :sea }

pub fn land() -> List<Square> { all_squares().filter(square => square.is_land()) }
