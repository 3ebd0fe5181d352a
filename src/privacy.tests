// The proofs compare one reply at a time. These tests play whole games, from the lines that are
// typed, and so would also catch a secret that gets out as time moves on.
import random
import ./games { new_game, play, play_all, publish_gap, shake, told }
import ./protocol { Verb }

// Every verb, and the arguments that are likeliest to get at Ann's work on this tremor.
fn prying_lines(tremor: Int) -> List<Text> {
  Verb.all.map(verb => Text(verb.name))
    + choices.map(choice => "survey {choice}")
    + ["readings {max(tremor - 4, 1)}", "predict K8 M8", "erase L8", "plant I5"]
    + lines_about("{tremor}")
    + lines_about("{tremor}b")
}

const choices: [Str; 5] = ["agreed", "only ann", "without ann", "only 1 2", "without 1"]

fn lines_about(part: Str) -> List<Text> {
  choices.map(choice => "map {part} {choice}")
    + ["readings {part}", "trace {part}", "pick {part} I5 3 9", "publish {part} I5"]
    + ["publish {part} N11", "pick {part} N11 3 9", "publish {part}"]
}

// Bob and a visitor try them all in both worlds.
fn expect_nobody_can_tell(edit a: State, edit b: State, lines: [Text]) {
  for viewer in [some(Name("bob")), none] {
    expect news.since(a, viewer, a.latest - 1) == news.since(b, viewer, b.latest - 1)
    for line in lines {
      expect told(edit a, viewer, line) == told(edit b, viewer, line)
    }
  }
}

test "all season, nobody can tell whether I've picked or predicted" {
  set_time_limit(120s)
  var busy = new_game(), idle = new_game(), rng = random.new(1)
  for tremor in 1..=20 {
    shake(edit busy)
    shake(edit idle)
    for line in ["pick {tremor} F16 3 9", "publish {tremor}"] {
      expect told(edit busy, "ann", line) == told(edit idle, "ann", line)
    }

    for line in [
      "pick {tremor} N11 0 {rng.below(76)}",
      "pick {tremor} I5 3 9",
      "pick {tremor}b N11 0 {rng.below(76)}",
      "predict K8 M{rng.between(5, 12)}",
      "erase L8",
    ] {
      _ = play(edit busy, "ann", line)
    }

    expect_nobody_can_tell(edit busy, edit idle, prying_lines(tremor))
  }
}

test "apart from my traces, nothing tells where the faults or an open tremor's sources are" (
  seed: u64,
) {
  var a = new_game()
  shake(edit a, 20)
  var b = copy a
  for tremor in 21..=24 {
    shake(edit a)
    shake(edit b, seed: seed)
    for part in ["{tremor}", "{tremor}b"] {
      for line in ["pick {part} I5 3 20 5", "pick {part} F16 3 20 5", "publish {part}"] {
        _ = play(edit a, "ann", line)
        _ = play(edit b, "ann", line)
      }

      // A pick is answered with its trace, so that reply is left out. Publishing it is compared.
      _ = play(edit a, "bob", "pick {part} T17 3 20 5")
      _ = play(edit b, "bob", "pick {part} T17 3 20 5")
    }

    lines = prying_lines(tremor)
      .filter(line => not line.starts_with("trace") and not line.contains("N11 3"))
    expect_nobody_can_tell(edit a, edit b, lines)
  }
}

// Tremors 21 to 24 are open. The seed decides their faults and sources, and `secret` what Ann has
// done in private.
fn second_season(seed: u64, secret: Int) -> State {
  var state = new_game()
  shake(edit state, 20)
  shake(edit state, 4, seed)
  publish_gap(edit state, "ann", "21", "I5", 6, tolerance: 2)
  play_all(edit state, "ann", ["pick 22 N11 0 {secret}", "predict K{secret}"])
  state
}

// The tests above hide private work only in the first season, and pry only at the newest open
// tremor.
test "secrets are kept in a later season too, and for the older open tremors" (seed: u64) {
  var a = second_season(1, secret: 5), b = second_season(seed, secret: 9)
  expect_nobody_can_tell(edit a, edit b, [
    "island", "status", "readings", "map", "survey", "predict", "faults", "scores",
    "readings 21", "readings 22", "map 21", "map 22",
  ])

  // Bob's own traces are meant to depend on the truth.
  expect games.ask(a, "bob", "trace 22")
    == games.ask(second_season(1, secret: 9), "bob", "trace 22")
}

test "a closed tremor shows nothing of its sources but how its readings were judged" (seed: u64) {
  var a = new_game(), b = new_game()
  for tremor in 1..=6 {
    shake(edit a)
    shake(edit b, seed: seed)

    // No source is this far away, so the reading is judged alike in both worlds.
    for line in ["pick {tremor} I5 0 75", "publish {tremor}"] {
      _ = play(edit a, "ann", line)
      _ = play(edit b, "ann", line)
    }

    expect news.since(a, "ann", tremor - 1) == news.since(b, "ann", tremor - 1)
  }

  for tremor in 1..=2 {
    expect_nobody_can_tell(edit a, edit b, prying_lines(tremor).filter(line => line != "trace"))
  }
}

test "my traces are the same wherever others have planted" {
  var a = new_game(), b = new_game()
  for line in ["lift I5", "plant J7"] { _ = play(edit b, "ann", line) }
  shake(edit a)
  shake(edit b)
  traces = games.ask(a, "bob", "trace")
  expect traces == games.ask(b, "bob", "trace")
  expect traces.lines().filter_map(line => line.strip_prefix("Tremor 1 at ")?.cut(',').0)
    == ["S4", "T17", "N11"]
}

// The proofs let these two replies depend on the tremor's sources in any way.
test "only the ink of my traces depends on what shook" (seed: u64) {
  var a = new_game(), b = new_game()
  shake(edit a)
  shake(edit b, seed: seed)
  for part in ["1", "1b"] {
    for line in ["trace 1", "pick {part} N11 3 9", "trace 1", "publish {part}", "trace {part}"] {
      expect without_ink(told(edit a, "bob", line)) == without_ink(told(edit b, "bob", line))
    }
  }
}

fn without_ink(reply: Str) -> List<Text> {
  reply.lines().map(line => {
    is_ink = line.starts_with(":") and line.bytes[1..].all(byte => " .'|-".has(byte))
    Text(if is_ink { ":" } else { line })
  })
}
