import ./games { ask, last_line, new_game }
import ./parts { main_rank, second_rank }
import ./scoring
import ./sheets { Pick }
import ./waves { Tolerance }

test "a drill shows the same trace with its answer" (number: Int) {
  right = drill(number).answer
  question = show(number)
  answer = check_answer(number, main_rank, right)
  expect answer.ends_with("Your gap is exact.")
  expect question.lines()[1..14] == answer.lines()[1..14]

  late = Arrivals { fast: right.fast, slow: right.slow + 1 }
  expect check_answer(number, main_rank, late).ends_with("Your gap is off by 1 s.")
}

test "two quakes' gaps may be a second apart, and each is exact only for its own part" {
  right = drill(-13).answer
  late = Arrivals { fast: right.fast, slow: right.slow + 1 }
  expect check_answer(-13, main_rank, right).ends_with("Your gap is exact.")
  expect check_answer(-13, main_rank, late).ends_with("Your gap is off by 1 s.")
  expect check_answer(-13, second_rank, right).ends_with("Your gap is off by 1 s.")
  expect check_answer(-13, second_rank, late).ends_with("Your gap is exact.")
}

// A blast's waves come at 12 and 40, and between them a quake's, at 21 and 29.
test "pairing the overlapping quake's waves is the second part's answer" {
  expect check_answer(11, second_rank, Arrivals { fast: 21, slow: 29 }).lines().last_items(3) == [
    "The waves came at 12 and 40, a gap of 28 s.",
    "The weaker quake's came at 21 and 29, a gap of 8 s.",
    "Your gap is exact.",
  ]
}

fn reply_to(line: Str) -> Text { ask(new_game(), none, line) }

test "a b asks about the second quake, and changes only the reply's last line" {
  expect reply_to(each("practice 2 15 32", "practice 2b 32 60")).ends_with("\nYour gap is exact.")
  expect reply_to("practice 2 32 60").ends_with("\nYour gap is off by 11 s.")
  expect reply_to("practice 1b 15 34")
    == "{reply_to("practice 1 15 34").cut_last('\n').0}\nThere was no second quake."
  expect reply_to("practice 2b 32 60").cut_last('\n').0
    == reply_to("practice 2 32 60").cut_last('\n').0
  expect reply_to("practice 2b") == reply_to("practice 2")
}

test "a drill judges an answer as the game would" (number: Int, rank: Rank, tolerance: Tolerance) {
  set_time_limit(120s)
  Drill { tremor, station, .. } = drill(number)
  for slow in 0..50 by 3 {
    pick = Pick { arrivals: Arrivals { fast: 0, slow }, tolerance }
    verdict = last_line(check_answer(number, rank, pick.arrivals))
    off_by = verdict.words().filter_map(word => word.to_int()).first() else 0
    judgment = scoring.judge(pick.ring(station), rank, tremor)
    expect (verdict == "There was no second quake.") == (judgment is :no_second_quake)
    expect (verdict.starts_with("Your gap") and off_by <= tolerance) == (judgment is :sound)
  }
}
