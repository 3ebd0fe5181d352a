// The public maps. This module is given only the board, so nothing secret can reach them.
import ./board { Board }
import ./calendar { TremorNumber }
import ./chart { Chart }
import ./choices { Choice }
import ./island { Square }
import ./locate { Reading }
import ./parts { Part }

// An area of up to this many squares counts as pinned down.
const max_pinned_area = 12

const max_listed_groups = 5
const max_listed_readings = 50

// The text has a chart, with a # on each square that fits every reading and on no other.
spec fn charts_the_area(lines: [[u8]], readings: [Reading]) -> Bool {
  every square: Square {
    (chart.seen_at(lines, square) == some('#')) == locate.fits_every(readings, square)
  }
}

pub spec fn reports_a_conflict(text: [u8]) -> Bool {
  text.cut('\n').1 is some(body) and body.starts_with("CONFLICT")
}

// Under its heading, a map reports a conflict if no readings could be chosen or no square fits
// them, and otherwise charts the squares that do.
pub spec fn is_a_map_of(text: [u8], outcome: List<Reading>?) -> Bool {
  chosen = outcome else return reports_a_conflict(text)
  if locate.is_contradictory(chosen) { return reports_a_conflict(text) }
  not reports_a_conflict(text)
    and text.cut('\n').1 is some(body)
    and charts_the_area(body.parts('\n'), chosen)
}

pub fn show_map(board: Board, part: Part, choice: Choice) -> Text {
  claim fails == choice.has_a_stray_selector(board.readings_of(part))
  claim if succeeds { is_a_map_of(result, choice.apply(board.readings_of(part))) }
  claim if succeeds and choice is :agreed {
    reports_a_conflict(result) == locate.is_tied(board.readings_of(part))
  }

  // What `agreed` says it left out is just what it didn't use.
  claim if succeeds and choice is :agreed and choice.apply(board.readings_of(part)) is some(used) {
    unused = board.readings_of(part).filter(reading => not used.has(reading))
    unused.is_empty() or result.ends_with("\nLeft out: " + list_numbers(unused))
  }

  published = board.readings_of(part)
  choice.check_selectors(published)
  chosen = choice.apply(published)
    else return "{heading_for(part, published, published)}\n{report_tie(part, published)}"

  heading = heading_for(part, chosen, published)

  // With any other choice, the player has said what to leave out.
  left_out: List<Reading> = if choice is :agreed { all_but(chosen, published) } else { [] }
  match locate.locate(chosen) {
    :area(squares) => "{heading}\n{draw_area(squares, chosen, left_out)}"
    :conflict(blamed) => "{heading}\n{report_conflict(part, blamed)}"
  }
}

fn heading_for(part: Part, used: [Reading], published: [Reading]) -> Text {
  total = published.size.with_noun("reading", "readings")
  "Tremor {part}, from {used.size.with_commas()} of {total}"
}

fn all_but(chosen: [Reading], published: [Reading]) -> List<Reading> {
  claim result == published.filter(reading => not chosen.has(reading))

  used = Set.of(chosen)
  published.filter(reading => not used.has(reading))
}

fn draw_area(squares: [Square], chosen: [Reading], left_out: [Reading]) -> Text {
  claim every square: Square {
    (chart.seen_at(result.parts('\n'), square) == some('#')) == squares.has(square)
  }

  claim not result.starts_with("CONFLICT")
  claim left_out.is_empty() or result.ends_with("\nLeft out: " + list_numbers(left_out))

  var drawing = Chart()
  drawing.mark(chosen.map(reading => reading.ring.station), 'o')
  drawing.mark(squares, '#')

  // Neither the ground nor a station is drawn as a #, or hides one.
  prove every square: Square { (drawing.symbol_of(square) == '#') == squares.has(square) }
  names = if squares.size <= max_pinned_area { ": {chart.list_squares(squares)}" } else { "." }
  grid = drawing.draw()
  var caption = """
    # fits every chosen reading   o a reading's station
    {squares.size.with_noun("square fits", "squares fit")}{names}
    """
  if not left_out.is_empty() { caption.add("\nLeft out: " + list_numbers(left_out)) }

  // The caption comes after the grid's last line, so it moves no square.
  proof parts_join(grid, '\n', caption)
  "{grid}\n{caption}"
}

fn report_conflict(part: Part, blamed: [Reading]) -> Text {
  claim result.starts_with("CONFLICT")

  """
    CONFLICT: no square fits all of these readings.
    {blamed.map(reading => reading.describe()).join("\n")}
    Someone may have picked noise, or the waves of an overlapping quake.
    Leave some out with: map {part} without NUMBER, or: map {part} agreed
    """
}

fn report_tie(part: Part, published: [Reading]) -> Text {
  claim result.starts_with("CONFLICT")

  areas = locate.largest_groups_areas(published)
  var lines = areas.first_items(max_listed_groups).map(area => {
    group = locate.group_at(published, area[0])
    "At {area[0]} ({area.size.with_noun("square", "squares")}): {list_numbers(group)}"
  })

  if areas.size > max_listed_groups { lines.push("and {areas.size - max_listed_groups} more") }
  """
    CONFLICT: {areas.size} groups of readings agree equally well.
    {lines.join("\n")}
    See one with: map {part} only NUMBERS
    """
}

pub fn list_numbers(readings: [Reading]) -> Text {
  numbers = readings.first_items(max_listed_readings).map(reading => "{reading.number}").join(" ")
  unlisted = readings.size - max_listed_readings
  if unlisted > 0 { "{numbers} and {unlisted.with_commas()} more" } else { numbers }
}

// Lays the season's maps over each other, so that the faults show as lines of tremors.
pub fn show_survey(board: Board, latest: TremorNumber, choice: Choice) -> Text {
  // The digits and the lists are both made from the same sorting of the season's tremors.
  claim if succeeds {
    survey = sort_out(place_all(board, surveyed_parts(board, latest), choice))
    result.cut('\n').1 is some(body)
      and charts_the_counts(body.parts('\n'), survey.pinned)
      and result.ends_with(survey_caption(survey, choice))
  }

  surveyed = surveyed_parts(board, latest)
  choice.check_selectors(surveyed.flat_map(part => board.readings_of(part)))
  survey = sort_out(place_all(board, surveyed, choice))
  grid = draw_digits(survey.pinned)
  caption = survey_caption(survey, choice)

  // The caption comes after the grid's last line, so it moves no square.
  proof parts_join(grid, '\n', caption)
  body = "{grid}\n{caption}"
  "Survey of season {calendar.season_of(latest)}\n{body}"
}

// A second part counts as one more tremor, once it has a reading.
fn surveyed_parts(board: Board, latest: TremorNumber) -> List<Part> {
  calendar.season_so_far(latest)
    .flat_map(tremor => parts.both_of(tremor))
    .filter(part => part.rank == parts.main_rank or board.readings.count_under(part) > 0)
}

// A part with the squares that fit its chosen readings. A conflict or a tie has none. It's
// disputed if `agreed` left any of its readings out.
data Placed { part: Part, area: List<Square>, is_disputed: Bool = false }

fn place_all(board: Board, surveyed: [Part], choice: Choice) -> List<Placed> {
  claim result.size == surveyed.size
  claim every at, part in surveyed { result[at] == place(board, part, choice) }

  surveyed.map(part => place(board, part, choice))
}

// This is when the part's `agreed` map ends with `Left out:`.
spec fn leaves_a_reading_out(published: [Reading]) -> Bool {
  Choice.agreed.apply(published) is some(used)
    and not published.filter(reading => not used.has(reading)).is_empty()
}

fn place(board: Board, part: Part, choice: Choice) -> Placed {
  claim result.part == part
  claim result.is_disputed == (choice is :agreed and leaves_a_reading_out(board.readings_of(part)))
  claim every square: Square { result.area.count_of(square) <= 1 }
  claim every square: Square {
    result.area.has(square)
      == (choice.apply(board.readings_of(part)) is some(chosen)
        and locate.fits_every(chosen, square))
  }

  published = board.readings_of(part)
  chosen = choice.apply(published) else return Placed { part, area: [] }
  is_disputed = choice is :agreed and chosen.size < published.size
  match locate.locate(chosen) {
    :area(squares) => Placed { part, area: squares, is_disputed }
    :conflict(_) => Placed { part, area: [] }
  }
}

data Survey {
  pinned: List<Placed> = [],
  blasts: List<Placed> = [],
  vague: List<Placed> = [],
  conflicting: List<Placed> = [],
  disputed: List<Placed>,  // This is only a note, so each is in a list above too.
}

spec fn is_pinned_down(placed: Placed) -> Bool { 1 <= placed.area.size <= 12 }

spec fn is_a_main_part_on_a_quarry(placed: Placed) -> Bool {
  placed.part.rank == 0 and any square in placed.area { square.ground().symbol == 'Q' }
}

fn sort_out(surveyed: [Placed]) -> Survey {
  // Each tremor is in exactly one list.
  claim every it: Placed {
    surveyed.count_of(it)
      == result.pinned.count_of(it)
        + result.blasts.count_of(it)
        + result.vague.count_of(it)
        + result.conflicting.count_of(it)
  }

  claim result.pinned
    == surveyed.filter(it => is_pinned_down(it) and not is_a_main_part_on_a_quarry(it))
  claim result.blasts
    == surveyed.filter(it => is_pinned_down(it) and is_a_main_part_on_a_quarry(it))
  claim result.vague == surveyed.filter(it => it.area.size > 12)
  claim result.conflicting == surveyed.filter(it => it.area.is_empty())
  claim result.disputed == surveyed.filter(it => it.is_disputed)

  // Only a second part can hide a quarry's Q, and no second part is lost as a blast.
  claim every it in result.pinned, square in it.area {
    square.ground() is not :quarry or it.part.rank == parts.second_rank
  }

  claim every it in result.blasts { it.part.rank != parts.second_rank }

  var survey = Survey { disputed: surveyed.filter(it => it.is_disputed) }
  for placed in surveyed {
    if placed.area.is_empty() {
      survey.conflicting.push(placed)
    } else if placed.area.size > max_pinned_area {
      survey.vague.push(placed)
    } else if looks_like_a_blast(placed) {
      survey.blasts.push(placed)
    } else {
      survey.pinned.push(placed)
    }
  }

  survey
}

// This has to go by the area, since what really shook may never move a public map.
fn looks_like_a_blast(placed: Placed) -> Bool {
  claim result == is_a_main_part_on_a_quarry(placed)

  placed.part.rank == parts.main_rank and placed.area.any(square => square.ground() is :quarry)
}

// What a square shows when this many pinned tremors fit it.
spec fn symbol_for(square: Square, count: Int) -> Int {
  if count == 0 { square.ground().symbol } else if count <= 9 { Int('0') + count } else { '+' }
}

spec fn charts_the_counts(lines: [[u8]], pinned: [Placed]) -> Bool {
  every square: Square {
    chart.seen_at(lines, square) is some(seen)
      and seen == symbol_for(square, pinned.count(it => it.area.has(square)))
  }
}

fn draw_digits(pinned: [Placed]) -> Text {
  claim charts_the_counts(result.parts('\n'), pinned)

  var drawing = Chart()
  squares = island.all_squares()
  for at, square in squares {
    invariant every each: Square {
      drawing.symbol_of(each) == symbol_for(
        each,
        if squares[..at].has(each) { pinned.count(it => it.area.has(each)) } else { 0 },
      )
    }

    count = pinned.count(it => it.area.has(square))
    if count > 0 {
      drawing.mark([square], if count > 9 { '+' } else { u8(48 + count) })
    }
  }

  drawing.draw()
}

fn survey_caption(survey: Survey, choice: Choice) -> Text {
  claim if survey.disputed.first() is some(first) {
    listed = list_parts(survey.disputed)
    result.ends_with("\nReadings were left out of: {listed}. See: map {first.part} agreed")
  }

  Survey { pinned, blasts, vague, conflicting, disputed } = survey
  var lines: List<Text> = [
    "A digit counts the pinned tremors that fit there.",
    "Pinned to {max_pinned_area} squares or fewer: {list_parts(pinned)}",
  ]
  if not blasts.is_empty() { lines.push("Blasts, so not drawn: {list_parts(blasts)}") }
  lines.push("Too vague to draw: {list_parts(vague)}")
  if conflicting.first() is some(first) {
    hint = if choice is :agreed { "map {first.part} agreed" } else { "survey agreed" }
    lines.push("CONFLICT, so not drawn: {list_parts(conflicting)}. Try: {hint}")
  }

  if disputed.first() is some(first) {
    lines.push("Readings were left out of: {list_parts(disputed)}. See: map {first.part} agreed")
  }

  lines.join("\n")
}

fn list_parts(listed: [Placed]) -> Text {
  if listed.is_empty() { "none" } else { listed.map(it => "{it.part}").join(" ") }
}
