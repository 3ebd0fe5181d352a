// Draws the island as text, with marks on some of its squares.
import ./island { Square }

pub type Chart { marks: Map<Square, u8> = Map() }

pub fn Chart.new() -> Chart { Chart {} }

// A later mark covers an earlier one.
pub fn Chart.mark(edit self, squares: [Square], symbol: u8) {
  for square in squares { @marks[square] = symbol }
}

// Each square is two characters wide, so that a ring looks round in a terminal.
pub fn Chart.draw(self) -> Text {
  letters = "    A B C D E F G H I J K L M N O P Q R S T U V W X Y Z"
  var lines: List<Text> = [letters]
  for row in 0..island.height {
    var line = "{row + 1}".pad_start(2) + " "
    for column in 0..island.width {
      square = Square { column, row }
      line.add(" {Char(@marks.get(square) else square.ground().symbol)}")
    }

    lines.push("{line}  {row + 1}")
  }

  lines.push(letters)
  lines.join("\n")
}

pub const ground_legend = "^ quiet bedrock   . fields   , noisy shore   Q quarry"

pub fn list_squares(squares: [Square]) -> Text { squares.map(square => "{square}").join(" ") }
