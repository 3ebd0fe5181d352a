test "case and extra spaces don't matter" { expect parse("  JOIN   Ann ") == :join("ann") }

test "a command with the wrong arguments is answered with its usage" {
  expect parse("login ann") fails :usage("login NAME KEY")
  expect parse("quit now") fails :usage("quit")
  expect parse("dance") fails :unknown_command
}

test "a name can't be odd" {
  name = each("a", "7up", "ann!", "an\u{1b}n", "änn", "abcdefghijklmnopq")
  expect parse("join {name}") fails :bad_name
}
