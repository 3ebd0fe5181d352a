test "case and extra spaces don't matter" { expect parse("  JOIN   Ann ") == :join("ann") }

test "a command with the wrong arguments is answered with its usage" {
  expect parse("login ann") fails :usage("login NAME KEY")
  expect parse("quit now") fails :usage("quit")
  expect parse("dance") fails :unknown_command
}

test "a name can't be odd" {
  name = each("a", "7up", "ann!", "an\u{1b}n", "änn", "abcdefghijklmnopq")
  expect parse("join {name}") fails :bad_name
}

test "arrivals have to be on the paper, and in order" {
  expect parse("practice 2 0 75") == :query(:check_practice(2, 0, Arrivals { fast: 0, slow: 75 }))
  expect parse("practice 2 {each("0 76", "-1 5", "9 8")}") fails :bad_arrivals
  expect parse("practice 2 {each("x", "99999999999999999999")} 5") fails :bad_number
}

test "a pick's tolerance is from 1 to 5, and 2 if it's left out" {
  expect parse("pick 1 i5 3 9") == parse("pick 1 i5 3 9 2")
  expect parse("pick 1 i5 3 9 5")
    is :action(:pick(Part { tremor: 1, rank: 0 }, _, Pick { tolerance: 5, .. }))
  expect parse("pick 1 i5 3 9 {each(0, 6)}") fails :bad_tolerance
  expect parse("pick 1 i5 3 9 2 2") fails :usage(_)
}

test "a second part is a tremor's number and one b" {
  expect parse("map {each("1b", "1B")}") == :query(:map(parts.second_of(1), :all))
  expect parse("map {each("1c", "b", "1bb", "b1")}") fails :bad_part
  expect parse("readings -1b") fails :no_such_tremor(-1, 1)
}

fn refusal_of(line: Str) -> Text {
  _ = parse(line) catch refusal { return refusal.message() }
  "none"
}

const not_a_part = "That should be a number such as 7, or 7b for a second quake."

test "a mistyped part is told of both forms" {
  line = each(
    "map 1c",
    "map agreed",
    "trace x",
    "readings 1c",
    "pick 1c I5 10 20",
    "publish 1c",
    "practice 2c",
  )
  expect refusal_of(line) == not_a_part
}

test "where a b isn't allowed, a number has to be whole" {
  expect refusal_of(each("pick 1 I5 x 20", "readings 1 x")) == "That should be a whole number."
}

// Tries every verb with up to five numbers and squares, and so finds for itself where a b may go.
// A key is left out, since any word may be one.
test "a refusal offers 7b exactly where 7b is allowed" {
  typo = each("1c", "b", "1bb", "b1", "1.5", "agreed", "99999999999999999999b", "é")
  for verb in Verb.all.filter(verb => verb is not :login) {
    for size in 1..=5 {
      for squares in 0..1 << size {
        words = List.filled_by(size, at => Text(if (squares >> at) % 2 == 1 { "i5" } else { "2" }))
        if refusal_of("{verb.name} {words.join(" ")}") != "none" { continue }
        for at in 0..size {
          allows_b = refusal_of(line_with(verb, words, at, "7b")) == "none"
          expect (refusal_of(line_with(verb, words, at, typo)) == not_a_part) == allows_b
        }
      }
    }
  }
}

fn line_with(verb: Verb, take words: List<Text>, at: Size, word: Str) -> Text {
  words[at] = word
  "{verb.name} {words.join(" ")}"
}
