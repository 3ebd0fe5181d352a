// These tests break each rule in `State.rules` on purpose, which the commands never do.
import ./games { new_game, play, shake }
import ./parts { main_of, second_of }
import ./waves { Ring }

const station = Square { column: 8, row: 4 }
const picked_ring = Ring { station, gap: 20, tolerance: 2 }

// Returns whether the rules allow an edit, in a game where Ann has picked tremor 1 at I5, and Bob
// has published a reading of it.
fn is_allowed(make_edit: fn(edit State) fails Refusal) -> Bool {
  var before = new_game()
  shake(edit before)
  _ = play(edit before, "ann", "pick 1 I5 10 30")
  _ = play(edit before, "bob", "pick 1 S4 10 30")
  _ = play(edit before, "bob", "publish 1")

  var after = copy before, tx = saved_state.fake_tx("", Moment.epoch())
  make_edit(edit after)
  saved_state.run_rules(before, after, edit tx)
  tx.broken_rule is none
}

test "only what an observer has picked can be published in their name" {
  expect is_allowed(state => { _ = state.board.post(main_of(1), "ann", picked_ring) })
  expect not is_allowed(state => { _ = state.board.post(main_of(1), "bob", picked_ring) })
  expect not is_allowed(state => { _ = state.board.post(second_of(1), "ann", picked_ring) })
  expect not is_allowed(state => { _ = state.board.post(main_of(2), "ann", picked_ring) })
  expect not is_allowed(state => {
    _ = state.board.post(main_of(1), "ann", Ring { ..picked_ring, gap: 9 })
  })
}

test "the store refuses a second reading of one part from one trace, and no other" {
  var board = Board()
  first = board.post(main_of(1), "ann", picked_ring)
  again = Reading { ..first, number: 2, ring: Ring { ..picked_ring, gap: 9 } }
  expect board.readings.has_conflict((main_of(1), 2), again)

  next_door = Ring { ..picked_ring, station: Square { ..station, row: 5 } }
  expect not board.readings.has_conflict((main_of(2), 1), again)
  expect not board.readings.has_conflict((second_of(1), 1), again)
  expect not board.readings.has_conflict((main_of(1), 2), Reading { ..again, observer: "bob" })
  expect not board.readings.has_conflict((main_of(1), 2), Reading { ..again, ring: next_door })
}

test "a reading stays until its tremor is forgotten" {
  expect not is_allowed(state => state.board.forget(1))
}

test "a name can't be given a new key" {
  expect not is_allowed(state => state.observers.put("ann", Observer("another key")))
  expect not is_allowed(state => state.observers.remove("ann"))
}

test "time can't skip or go back, and only its passing pays points" {
  expect is_allowed(state => shake(edit state))
  expect not is_allowed(state => shake(edit state, 2))
  expect not is_allowed(state => { state.latest = 0 })
  expect not is_allowed(state => state.edit_observer("bob", bob => bob.award(5)))
}

test "the faults are neither revealed nor moved in the middle of a season" {
  expect not is_allowed(state => { state.revealed_faults = state.faults })
  expect not is_allowed(state => { state.faults = [station] })
}

test "a tremor can't be rewritten, or forgotten early" {
  expect not is_allowed(state => state.tremors.put(1, Tremor { ..state.tremor(1), sources: [] }))
  expect not is_allowed(state => state.tremors.remove(1))
}

test "the last thousand names go to addresses that have fewer than 30" {
  var state = State.new()
  for i in 0..1_000 { state.join("school{i}", "key", origin: 1) }
  expect state.join("late", "key", origin: 1) fails :share_taken

  for i in 0..30 { state.join("class{i}", "key", origin: 2) }
  expect state.join("late", "key", origin: 2) fails :share_taken

  for i in 0..970 { state.join("home{i}", "key", origin: u64(3 + i)) }
  expect state.join("late", "key", origin: 9_999) fails :island_full
}
