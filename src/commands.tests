import random
import ./games { ask, new_game, play, shake, told }
import ./protocol { Verb }

const words = [
  "1", "2", "1b", "2b", "b", "0", "-1", "75", "i5", "n11", "a1", "z20", "ann", "only", "without",
  "agreed", "all",
]

// A client finds the end of a reply by the empty line.
fn is_well_formed(reply: Str) -> Bool {
  reply.bytes.is_ascii() and reply.split('\n').all(line => not line.is_blank())
}

test "any command is answered in plain lines, or refused" (seed: u64) {
  var rng = random.new(seed), state = new_game()
  shake(edit state, 2, seed)
  for verb in Verb.all {
    for count in 0..6 {
      line = "{verb.name} {rng.sample(words, count).join(" ")}"
      expect is_well_formed(told(edit state, "ann", line).trim_prefix("! "))
    }
  }
}

test "any bytes are parsed or refused" (line: List<u8>) {
  _ = protocol.parse(line) catch refusal { expect is_well_formed(refusal.message()) }
}

test "the guide and the help fit a terminal" {
  expect ask(new_game(), none, each("guide", "help")).lines().all(line => line.size <= 80)
}

test "the guide and the help explain a tremor's parts" {
  text = ask(new_game(), none, each("guide", "help")).words().list().join(" ")
  expect text.contains(" 7b is ") and text.contains("began first")
}

test "the guide says which tremors the survey sets aside" {
  text = ask(new_game(), none, "guide").words().list().join(" ")
  expect text.contains("sets aside as a blast any pinned tremor whose area has a quarry in it")
}

test "the guide and the help say that erase rubs out a line" {
  expect ask(new_game(), none, "help")
    .lines()
    .has("erase SQUARE... | all                 rub out the line through them, or all")
  expect ask(new_game(), none, "guide")
    .words()
    .list()
    .join(" ")
    .contains("rub out the line through them: erase")
}

// The seed decides the faults and the sources, and `secret` what Ann has done in private.
fn game_with_secrets(seed: u64, secret: Int) -> State {
  var state = new_game()
  shake(edit state, 20)
  shake(edit state, 4, seed)
  for line in ["pick 21 I5 3 9", "publish 21", "pick 22 N11 0 {secret}", "predict K{secret}"] {
    _ = play(edit state, "ann", line)
  }

  state
}

test "no query gives away the truth, or another observer's private work" (seed: u64) {
  state = game_with_secrets(1, 5)
  other_truth = game_with_secrets(seed, 9)
  for verb in Verb.all {
    for line in [Text(verb.name), "{verb.name} 21", "{verb.name} 22"] {
      request = protocol.parse(line) catch _ { continue }
      if request is not :query(_) or verb is :trace { continue }
      expect ask(state, "bob", line) == ask(other_truth, "bob", line)
    }
  }

  // Bob's own traces are meant to depend on the truth.
  expect ask(state, "bob", "trace 22") == ask(game_with_secrets(1, 9), "bob", "trace 22")
}
