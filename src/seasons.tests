import random
import ./games { ask, new_game, play, publish_gap, settle, shake, square_named, true_gap }
import ./island { Square }
import ./news

// In tremor 1, Ann has a tight and a loose reading that are sound, and Bob has one that missed.
fn game_with_readings() -> State {
  var state = new_game()
  shake(edit state)
  publish_gap(edit state, "ann", "1", "I5", true_gap(state, "I5"), tolerance: 1)
  publish_gap(edit state, "ann", "1", "N11", true_gap(state, "N11") + 3, tolerance: 4)
  publish_gap(edit state, "bob", "1", "N11", 70, tolerance: 5)
  state
}

test "readings are judged when their tremor closes, and no sooner" {
  var state = game_with_readings()
  shake(edit state, 3)
  expect state.observer("ann").total_points == 0
  expect not ask(state, "ann", "readings 1").contains("(")

  shake(edit state)
  judgments = ask(state, none, "readings 1").lines().filter_map(line => line.cut('(').1)
  expect judgments == ["sound, +5)", "sound, +2)", "missed, -3)"]
  expect news.since(state, "ann", 4).lines()[0]
    == "* Tremor 1 has closed. Your readings: I5 sound, +5; N11 sound, +2."
  expect ask(state, none, "scores").lines()[1..]
    == ["   1  ann                    7         7", "   2  bob                   -3        -3"]
}

test "a reading is paid once, and a new season starts from nothing" {
  var state = game_with_readings()
  shake(edit state, 19)
  expect state.observer("ann").season_points == 7
  publish_gap(edit state, "ann", "20", "I5", true_gap(state, "I5"), tolerance: 2)

  shake(edit state, 25)
  expect state.observer("ann").season_points == 0
  expect state.observer("ann").total_points == 11
  expect state.board.readings_of(parts.main_of(1)).is_empty()
}

test "long listings are cut short" {
  var state = new_game()
  names = List.filled_by(60, i => "cy{i}")
  for name in names { settle(edit state, name, "I5") }
  shake(edit state)
  for name in names { publish_gap(edit state, name, "1", "I5", 9, tolerance: 2) }
  expect ask(state, none, "readings").ends_with("\nMore: readings 1 51")
  expect ask(state, none, "readings 1 51").lines().size == 11
  expect ask(state, none, "scores").lines().size == 21
  expect ask(state, "cy9", "scores").ends_with("\n   1  cy9                    0         0")
}

// What follows is a plain ledger, kept from the guide's words. It notes what each reading is worth
// as it's published, and when it falls due.
data Debt { name: Name, points: Int, tremor: Int }

data Ledger {
  debts: List<Debt> = [],
  predictions: Set<(Name, Square)> = Set(),
  season: Map<Name, Int> = Map(),
  total: Map<Name, Int> = Map(),
  last_season: Map<Name, Int> = Map(),
}

const players: [(Name, [Str; 3]); 2] = [
  ("ann", ["I5", "N11", "F16"]),
  ("bob", ["S4", "T17", "N11"]),
]

fn distance(a: Square, b: Square) -> F64 {
  F64((a.column - b.column).pow(2) + (a.row - b.row).pow(2)).sqrt()
}

fn Ledger.pay(edit self, name: Name, points: Int) {
  @season.get_or_insert(name, 0) += points
  @total.get_or_insert(name, 0) += points
}

// `faults` are those that ran under the island until this tremor came.
fn Ledger.note_tremor(edit self, tremor: Int, faults: [Square]) {
  ends_season = tremor is 21 | 41
  for debt in replace(edit @debts, []) {
    if ends_season or tremor == debt.tremor + 4 {
      @pay(debt.name, debt.points)
    } else {
      @debts.push(debt)
    }
  }

  if not ends_season { return }
  for (name, square) in replace(edit @predictions, Set()) {
    nearest = faults.map(fault => distance(fault, square)).min() else panic("there are faults")
    @pay(name, if nearest == 0.0 { 10 } else if nearest < 1.5 { 3 } else { -4 })
  }

  @last_season = replace(edit @season, Map())
}

// Picks either part of a recent tremor, which may have closed, near the true gap of either source.
// Some picks are left unpublished, and some traces are tried twice.
fn try_a_reading(edit state: State, edit ledger: Ledger, edit rng: Rng) {
  (name, stations) = players[rng.below(2)]
  station = square_named(stations[rng.below(3)])
  tremor = max(state.latest - rng.below(6), 1)
  gaps = state.tremor(tremor).sources.map(source => 2.0 * distance(source.square, station))
  gap = (gaps[rng.below(gaps.size)] + F64(rng.between(-5, 5))).to_int_clamped(0, 75)
  tolerance = rng.between(1, 5)
  (part, own_gap) = if rng.chance(0.6) {
    ("{tremor}", gaps.get(0))
  } else {
    ("{tremor}b", gaps.get(1))
  }

  _ = play(edit state, name, "pick {part} {station} 0 {gap} {tolerance}") catch refusal {
    expect refusal is :already_published(_) | :tremor_closed(_)
    return
  }

  if rng.chance(0.2) { return }
  _ = play(edit state, name, "publish {part} {station}")
  is_sound = own_gap is some(exact) and (exact.round() - F64(gap)).abs() <= F64(tolerance)
  ledger.debts.push(Debt { name, points: if is_sound { 6 - tolerance } else { -3 }, tremor })
}

// Predicts or erases a square on or near a fault.
fn try_a_prediction(edit state: State, edit ledger: Ledger, edit rng: Rng) {
  (name, _) = players[rng.below(2)]
  fault = state.faults[rng.below(4)]
  square = geology.any_of(edit rng, island.land().filter(near => distance(near, fault) < 3.0))
  if rng.chance(0.8) {
    _ = play(edit state, name, "predict {square}")
    _ = ledger.predictions.add((name, square))
  } else {
    _ = play(edit state, name, "erase {square}")
    _ = ledger.predictions.swap_remove((name, square))
  }
}

test "after each tremor of over two seasons, the scores agree with a plain ledger" (seed: u64) {
  set_time_limit(120s)
  var rng = random.new(seed), state = new_game(), ledger = Ledger {}
  for tremor in 1..=46 {
    ledger.note_tremor(tremor, state.faults)
    shake(edit state, seed: seed)
    for _ in 0..rng.below(10) { try_a_reading(edit state, edit ledger, edit rng) }
    try_a_prediction(edit state, edit ledger, edit rng)

    scores = ask(state, none, "scores")
    for (name, _) in players {
      line = scores.lines().first_where(it => it.contains(name)) else panic("no score")
      expect line.words().list()[2..].join(" ")
        == "{ledger.season.get(name) else 0} {ledger.total.get(name) else 0}"
      if tremor > 20 {
        expect ask(state, name, "faults")
          .ends_with("you finished on {ledger.last_season.get(name) else 0}.")
      }
    }
  }
}

test "equal scores share the season" {
  var state = new_game()
  shake(edit state, 20)
  for name in ["ann", "bob"] {
    publish_gap(edit state, name, "20", "N11", true_gap(state, "N11"))
  }

  shake(edit state)
  expect ask(state, none, "faults").ends_with("It was won by ann and bob, with 5 points.")
}
