// One part's public map. This module is given only the board, so nothing secret can reach it.
import ./board { Board }
import ./chart { Chart }
import ./choices { Choice }
import ./island { Square }
import ./locate { Reading }
import ./parts { Part }

// An area of up to this many squares counts as pinned down.
pub const max_pinned_area = 12

const max_listed_groups = 5
const max_listed_readings = 50

// The text has a chart, with a # on each square that fits every reading and on no other.
spec fn charts_the_area(lines: [[u8]], readings: [Reading]) -> Bool {
  every square: Square {
    (chart.seen_at(lines, square) == some('#')) == locate.fits_every(readings, square)
  }
}

pub spec fn reports_a_conflict(text: [u8]) -> Bool {
  text.cut('\n').1 is some(body) and body.starts_with("CONFLICT")
}

// Under its heading, a map reports a conflict if no readings could be chosen or no square fits
// them, and otherwise charts the squares that do.
pub spec fn is_a_map_of(text: [u8], outcome: List<Reading>?) -> Bool {
  chosen = outcome else return reports_a_conflict(text)
  if locate.is_contradictory(chosen) { return reports_a_conflict(text) }
  not reports_a_conflict(text)
    and text.cut('\n').1 is some(body)
    and charts_the_area(body.parts('\n'), chosen)
}

pub spec fn tells_what_was_left_out(text: [u8], left_out: [Reading]) -> Bool {
  left_out.is_empty() or text.ends_with("\nLeft out: " + list_numbers(left_out))
}

pub fn show_map(board: Board, part: Part, choice: Choice) -> Text {
  claim fails == choice.has_a_stray_selector(board.readings_of(part))
  claim if succeeds { is_a_map_of(result, choice.apply(board.readings_of(part))) }
  claim if succeeds and choice is :agreed {
    reports_a_conflict(result) == locate.is_tied(board.readings_of(part))
  }

  // What `agreed` says it left out is just what it didn't use.
  claim if succeeds and choice is :agreed {
    tells_what_was_left_out(result, choices.left_out_by_agreed(board.readings_of(part)))
  }

  published = board.readings_of(part)
  choice.check_selectors(published)
  chosen = choice.apply(published)
    else return "{heading_for(part, published, published)}\n{report_tie(part, published)}"

  heading = heading_for(part, chosen, published)

  // With any other choice, the player has said what to leave out.
  left_out: List<Reading> = if choice is :agreed { all_but(chosen, published) } else { [] }
  match locate.locate(chosen) {
    :area(squares) => "{heading}\n{draw_area(squares, chosen, left_out)}"
    :conflict(blamed) => "{heading}\n{report_conflict(part, blamed)}"
  }
}

fn heading_for(part: Part, used: [Reading], published: [Reading]) -> Text {
  total = published.size.with_noun("reading", "readings")
  "Tremor {part}, from {used.size.with_commas()} of {total}"
}

fn all_but(chosen: [Reading], published: [Reading]) -> List<Reading> {
  claim result == choices.unused(published, chosen)

  used = Set.of(chosen)
  published.filter(reading => not used.has(reading))
}

fn draw_area(squares: [Square], chosen: [Reading], left_out: [Reading]) -> Text {
  claim every square: Square {
    (chart.seen_at(result.parts('\n'), square) == some('#')) == squares.has(square)
  }

  claim not result.starts_with("CONFLICT")
  claim tells_what_was_left_out(result, left_out)

  var drawing = Chart()
  drawing.mark(chosen.map(reading => reading.ring.station), 'o')
  drawing.mark(squares, '#')

  // Neither the ground nor a station is drawn as a #, or hides one.
  prove every square: Square { (drawing.symbol_of(square) == '#') == squares.has(square) }
  names = if squares.size <= max_pinned_area { ": {chart.list_squares(squares)}" } else { "." }
  grid = drawing.draw()
  var caption = """
    # fits every chosen reading   o a reading's station
    {squares.size.with_noun("square fits", "squares fit")}{names}
    """
  if not left_out.is_empty() { caption.add("\nLeft out: " + list_numbers(left_out)) }

  // The caption comes after the grid's last line, so it moves no square.
  proof parts_join(grid, '\n', caption)
  "{grid}\n{caption}"
}

fn report_conflict(part: Part, blamed: [Reading]) -> Text {
  claim result.starts_with("CONFLICT")

  """
    CONFLICT: no square fits all of these readings.
    {blamed.map(reading => reading.describe()).join("\n")}
    Someone may have picked noise, or the waves of an overlapping quake.
    Leave some out with: map {part} without NUMBER, or: map {part} agreed
    """
}

fn report_tie(part: Part, published: [Reading]) -> Text {
  claim result.starts_with("CONFLICT")

  areas = locate.largest_groups_areas(published)
  var lines = areas.first_items(max_listed_groups).map(area => {
    group = locate.group_at(published, area[0])
    "At {area[0]} ({area.size.with_noun("square", "squares")}): {list_numbers(group)}"
  })

  if areas.size > max_listed_groups { lines.push("and {areas.size - max_listed_groups} more") }
  """
    CONFLICT: {areas.size} groups of readings agree equally well.
    {lines.join("\n")}
    See one with: map {part} only NUMBERS
    """
}

fn list_numbers(readings: [Reading]) -> Text {
  numbers = readings.first_items(max_listed_readings).map(reading => "{reading.number}").join(" ")
  unlisted = readings.size - max_listed_readings
  if unlisted > 0 { "{numbers} and {unlisted.with_commas()} more" } else { numbers }
}
