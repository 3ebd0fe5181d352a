test "a drill shows the same trace with its answer" (number: Int) {
  right = drill(number).answer
  question = show(number)
  answer = check_answer(number, right)
  expect answer.ends_with("Your gap is exact.")
  expect question.lines()[1..14] == answer.lines()[1..14]

  late = Arrivals { fast: right.fast, slow: right.slow + 1 }
  expect check_answer(number, late).ends_with("Your gap is off by 1 s.")
}
