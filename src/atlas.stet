// The public maps. This module is given only the board, so nothing secret can reach them.
import ./board { Board }
import ./calendar { TremorNumber }
import ./chart { Chart }
import ./choices { Choice }
import ./island { Square }
import ./locate { Reading }

// An area of up to this many squares counts as pinned down.
const max_pinned_area = 12

pub fn show_map(board: Board, tremor: TremorNumber, choice: Choice) -> Text {
  published = board.readings_of(tremor)
  choice.check_selectors(published)
  chosen = choice.apply(published)
  heading =
    "Tremor {tremor}, from {chosen.size} of {published.size.with_noun("reading", "readings")}"
  match locate.locate(chosen) {
    :area(squares) => "{heading}\n{draw_area(squares, chosen)}"
    :conflict(blamed) => "{heading}\n{report_conflict(tremor, blamed)}"
  }
}

fn draw_area(squares: [Square], chosen: [Reading]) -> Text {
  var drawing = Chart()
  drawing.mark(chosen.map(reading => reading.ring.station), 'o')
  drawing.mark(squares, '#')
  names = if squares.size <= max_pinned_area { ": {chart.list_squares(squares)}" } else { "." }
  """
    {drawing.draw()}
    # fits every chosen reading   o a reading's station
    {squares.size.with_noun("square fits", "squares fit")}{names}
    """
}

fn report_conflict(tremor: TremorNumber, blamed: [Reading]) -> Text {
  """
    CONFLICT: no square fits all of these readings.
    {blamed.map(reading => reading.describe()).join("\n")}
    Someone may have picked noise, or the waves of an overlapping quake.
    Leave some out with: map {tremor} without NUMBER, or: map {tremor} agreed
    """
}
