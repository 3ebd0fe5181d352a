import ./scoring
import ./sheets { Pick }
import ./waves { Tolerance }
import ./parts

test "a drill shows the same trace with its answer" (number: Int) {
  Drill { tremor, station, answer: right } = drill(number)
  question = show(number)
  answer = check_answer(number, right)
  expect answer.ends_with("Your gap is exact.")
  expect question.lines()[1..14] == answer.lines()[1..14]

  late = Arrivals { fast: right.fast, slow: right.slow + 1 }
  other_gaps = tremor.sources[1..].map(source => waves.gap_between_waves(source.square, station))
  verdict = if other_gaps.has(late.gap()) { "exact" } else { "off by 1 s" }
  expect check_answer(number, late).ends_with("Your gap is {verdict}.")
}

test "two quakes' gaps may be a second apart, and then both are exact" {
  right = drill(-13).answer
  for slow in [right.slow, right.slow + 1] {
    expect check_answer(-13, Arrivals { fast: right.fast, slow }).ends_with("Your gap is exact.")
  }
}

// A blast's waves come at 12 and 40, and between them a quake's, at 21 and 29.
test "pairing the overlapping quake's waves is a right answer too" {
  expect check_answer(11, Arrivals { fast: 21, slow: 29 }).lines().last_items(3) == [
    "The waves came at 12 and 40, a gap of 28 s.",
    "The weaker quake's came at 21 and 29, a gap of 8 s.",
    "Your gap is exact.",
  ]
}

test "a drill judges an answer as the game would" (number: Int, tolerance: Tolerance) {
  set_time_limit(120s)
  Drill { tremor, station, .. } = drill(number)
  for slow in 0..50 by 3 {
    pick = Pick { arrivals: Arrivals { fast: 0, slow }, tolerance }
    verdict = check_answer(number, pick.arrivals).lines().last() else panic("no reply")
    off_by = verdict.words().filter_map(word => word.to_int()).first() else 0
    judgment = scoring.judge(pick.ring(station), parts.main_rank, tremor)
    expect (off_by <= tolerance) == (judgment is :sound | :wrong_part)
  }
}
