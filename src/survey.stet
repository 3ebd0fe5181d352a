// Lays the season's maps over each other, so that the faults show as lines of tremors. This module
// is given only the board, so nothing secret can reach it.
import ./atlas
import ./board { Board }
import ./calendar { TremorNumber }
import ./chart { Chart }
import ./choices { Choice }
import ./island { Square }
import ./locate
import ./parts { Part }

pub fn show(board: Board, latest: TremorNumber, choice: Choice) -> Text {
  // The digits and the lists are both made from the same sorting of the season's tremors.
  claim if succeeds {
    survey = sort_out(place_all(board, surveyed_parts(board, latest), choice))
    result.cut('\n').1 is some(body)
      and charts_the_counts(body.parts('\n'), survey.pinned)
      and result.ends_with(survey_caption(survey, choice))
  }

  surveyed = surveyed_parts(board, latest)
  choice.check_selectors(surveyed.flat_map(part => board.readings_of(part)))
  survey = sort_out(place_all(board, surveyed, choice))
  grid = draw_digits(survey.pinned)
  caption = survey_caption(survey, choice)

  // The caption comes after the grid's last line, so it moves no square.
  proof parts_join(grid, '\n', caption)
  body = "{grid}\n{caption}"
  "Survey of season {calendar.season_of(latest)}\n{body}"
}

// A second part counts as one more tremor, once it has a reading.
fn surveyed_parts(board: Board, latest: TremorNumber) -> List<Part> {
  calendar.season_so_far(latest)
    .flat_map(tremor => parts.both_of(tremor))
    .filter(part => part.rank == parts.main_rank or board.readings.count_under(part) > 0)
}

// A part with the squares that fit its chosen readings. A conflict or a tie has none. It's
// disputed if `agreed` left any of its readings out.
data Placed { part: Part, area: List<Square>, is_disputed: Bool = false }

fn place_all(board: Board, surveyed: [Part], choice: Choice) -> List<Placed> {
  claim result.size == surveyed.size
  claim every at, part in surveyed { result[at] == place(board, part, choice) }

  surveyed.map(part => place(board, part, choice))
}

fn place(board: Board, part: Part, choice: Choice) -> Placed {
  claim result.part == part
  claim result.is_disputed
    == (choice is :agreed and not choices.left_out_by_agreed(board.readings_of(part)).is_empty())
  claim every square: Square { result.area.count_of(square) <= 1 }
  claim every square: Square {
    result.area.has(square)
      == (choice.apply(board.readings_of(part)) is some(chosen)
        and locate.fits_every(chosen, square))
  }

  published = board.readings_of(part)
  chosen = choice.apply(published) else return Placed { part, area: [] }
  is_disputed = choice is :agreed and chosen.size < published.size
  match locate.locate(chosen) {
    :area(squares) => Placed { part, area: squares, is_disputed }
    :conflict(_) => Placed { part, area: [] }
  }
}

data Survey {
  pinned: List<Placed> = [],
  blasts: List<Placed> = [],
  vague: List<Placed> = [],
  conflicting: List<Placed> = [],
  disputed: List<Placed>,  // This is only a note, so each is in a list above too.
}

spec fn is_pinned_down(placed: Placed) -> Bool { 1 <= placed.area.size <= 12 }

spec fn is_a_main_part_on_a_quarry(placed: Placed) -> Bool {
  placed.part.rank == 0 and any square in placed.area { square.ground().symbol == 'Q' }
}

fn sort_out(surveyed: [Placed]) -> Survey {
  // Each tremor is in exactly one list.
  claim every it: Placed {
    surveyed.count_of(it)
      == result.pinned.count_of(it)
        + result.blasts.count_of(it)
        + result.vague.count_of(it)
        + result.conflicting.count_of(it)
  }

  claim result.pinned
    == surveyed.filter(it => is_pinned_down(it) and not is_a_main_part_on_a_quarry(it))
  claim result.blasts
    == surveyed.filter(it => is_pinned_down(it) and is_a_main_part_on_a_quarry(it))
  claim result.vague == surveyed.filter(it => it.area.size > 12)
  claim result.conflicting == surveyed.filter(it => it.area.is_empty())
  claim result.disputed == surveyed.filter(it => it.is_disputed)

  // Only a second part can hide a quarry's Q, and no second part is lost as a blast.
  claim every it in result.pinned, square in it.area {
    square.ground() is not :quarry or it.part.rank == parts.second_rank
  }

  claim every it in result.blasts { it.part.rank != parts.second_rank }

  var survey = Survey { disputed: surveyed.filter(it => it.is_disputed) }
  for placed in surveyed {
    if placed.area.is_empty() {
      survey.conflicting.push(placed)
    } else if placed.area.size > atlas.max_pinned_area {
      survey.vague.push(placed)
    } else if looks_like_a_blast(placed) {
      survey.blasts.push(placed)
    } else {
      survey.pinned.push(placed)
    }
  }

  survey
}

// This has to go by the area, since what really shook may never move a public map.
fn looks_like_a_blast(placed: Placed) -> Bool {
  claim result == is_a_main_part_on_a_quarry(placed)

  placed.part.rank == parts.main_rank and placed.area.any(square => square.ground() is :quarry)
}

// What a square shows when this many pinned tremors fit it.
spec fn symbol_for(square: Square, count: Int) -> Int {
  if count == 0 { square.ground().symbol } else if count <= 9 { Int('0') + count } else { '+' }
}

spec fn charts_the_counts(lines: [[u8]], pinned: [Placed]) -> Bool {
  every square: Square {
    chart.seen_at(lines, square) is some(seen)
      and seen == symbol_for(square, pinned.count(it => it.area.has(square)))
  }
}

fn draw_digits(pinned: [Placed]) -> Text {
  claim charts_the_counts(result.parts('\n'), pinned)

  var drawing = Chart()
  squares = island.all_squares()
  for at, square in squares {
    invariant every each: Square {
      drawing.symbol_of(each) == symbol_for(
        each,
        if squares[..at].has(each) { pinned.count(it => it.area.has(each)) } else { 0 },
      )
    }

    count = pinned.count(it => it.area.has(square))
    if count > 0 {
      drawing.mark([square], if count > 9 { '+' } else { u8(48 + count) })
    }
  }

  drawing.draw()
}

fn survey_caption(survey: Survey, choice: Choice) -> Text {
  claim if survey.disputed.first() is some(first) {
    listed = list_parts(survey.disputed)
    result.ends_with("\nReadings were left out of: {listed}. See: map {first.part} agreed")
  }

  Survey { pinned, blasts, vague, conflicting, disputed } = survey
  var lines: List<Text> = [
    "A digit counts the pinned tremors that fit there.",
    "Pinned to {atlas.max_pinned_area} squares or fewer: {list_parts(pinned)}",
  ]
  if not blasts.is_empty() { lines.push("Blasts, so not drawn: {list_parts(blasts)}") }
  lines.push("Too vague to draw: {list_parts(vague)}")
  if conflicting.first() is some(first) {
    hint = if choice is :agreed { "map {first.part} agreed" } else { "survey agreed" }
    lines.push("CONFLICT, so not drawn: {list_parts(conflicting)}. Try: {hint}")
  }

  if disputed.first() is some(first) {
    lines.push("Readings were left out of: {list_parts(disputed)}. See: map {first.part} agreed")
  }

  lines.join("\n")
}

fn list_parts(listed: [Placed]) -> Text {
  if listed.is_empty() { "none" } else { listed.map(it => "{it.part}").join(" ") }
}
