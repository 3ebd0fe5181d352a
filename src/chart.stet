// Draws the island as text, with marks on some of its squares.
import ./island { Row, Square, Symbol }

const letters = "    A B C D E F G H I J K L M N O P Q R S T U V W X Y Z"

pub type Chart { marks: Map<Square, Symbol> = Map() }

pub spec fn Chart.symbol_of(self, square: Square) -> Symbol {
  @marks.get(square) else square.ground().symbol
}

pub fn Chart.new() -> Chart {
  claim every square: Square { result.symbol_of(square) == square.ground().symbol }

  Chart {}
}

// A later mark covers an earlier one.
pub fn Chart.mark(edit self, squares: [Square], symbol: Symbol) {
  claim every square: Square {
    @symbol_of(square) == if squares.has(square) { symbol } else { (old self).symbol_of(square) }
  }

  for square in squares { @marks[square] = symbol }
}

// What a player sees under a square's letter and beside its number. The first line has the letters.
pub spec fn seen_at(lines: [[u8]], square: Square) -> u8? {
  (try lines.get(1 + square.row)).get(4 + 2 * square.column)
}

pub fn Chart.draw(self) -> Text {
  claim every square: Square {
    seen_at(result.parts('\n'), square) == some(@symbol_of(square))
  }

  claim result.starts_with(letters)

  var lines: List<Text> = [letters]
  for row in 0..island.height { lines.push(@draw_row(row)) }
  lines.push(letters)
  lines.join("\n")
}

// Each square is two characters wide, so that a ring looks round in a terminal.
fn Chart.draw_row(self, row: Row) -> Text {
  claim not result.has('\n')
  claim every column in 0..island.width {
    result.get(4 + 2 * column) == some(@symbol_of(Square { column, row }))
  }

  var line = "{row + 1}".pad_start(2) + " "
  for column in 0..island.width {
    invariant line.size == 3 + 2 * column and not line.has('\n')
    invariant every done in 0..column {
      line[4 + 2 * done] == @symbol_of(Square { column: done, row })
    }

    square = Square { column, row }
    line.push(' ')
    line.push(@marks.get(square) else square.ground().symbol)
  }

  "{line}  {row + 1}"
}

pub const ground_legend = "^ quiet bedrock   . fields   , noisy shore   Q quarry"

pub fn list_squares(squares: [Square]) -> Text { squares.map(square => "{square}").join(" ") }
