import random
import ./games { ask, new_game, shake, told }
import ./protocol { Verb }

const words = [
  "1", "2", "1b", "2b", "b", "0", "-1", "75", "i5", "n11", "a1", "z20", "ann", "only", "without",
  "agreed", "all",
]

// A client finds the end of a reply by the empty line.
fn is_well_formed(reply: Str) -> Bool {
  reply.bytes.is_ascii() and reply.split('\n').all(line => not line.is_blank())
}

test "any command is answered in plain lines, or refused" (seed: u64) {
  var rng = random.new(seed), state = new_game()
  shake(edit state, 2, seed)
  for verb in Verb.all {
    for count in 0..6 {
      line = "{verb.name} {rng.sample(words, count).join(" ")}"
      expect is_well_formed(told(edit state, "ann", line).trim_prefix("! "))
    }
  }
}

test "any bytes are parsed or refused" (line: List<u8>) {
  _ = protocol.parse(line) catch refusal { expect is_well_formed(refusal.message()) }
}

test "the guide and the help fit a terminal" {
  expect ask(new_game(), none, each("guide", "help")).lines().all(line => line.size <= 80)
}

test "the guide and the help explain a tremor's parts" {
  text = ask(new_game(), none, each("guide", "help")).words().list().join(" ")
  expect text.contains(" 7b is ") and text.contains("began first")
}

test "the guide says which tremors the survey sets aside" {
  text = ask(new_game(), none, "guide").words().list().join(" ")
  expect text.contains("sets aside as a blast any pinned tremor whose area has a quarry in it")
}

test "the guide and the help say that erase rubs out a line" {
  expect ask(new_game(), none, "help")
    .lines()
    .has("erase SQUARE... | all                 rub out the line through them, or all")
  expect ask(new_game(), none, "guide")
    .words()
    .list()
    .join(" ")
    .contains("rub out the line through them: erase")
}
