// Everything that's saved, and the rules that every change to it has to follow.
import server/saved_state
import server/store
import ./board { Board }
import ./calendar { TremorNumber }
import ./geology { Tremor }
import ./island { Square }
import ./locate { Reading }
import ./observers { Name, Observer, Profile }
import ./parts { Part }
import ./refusal { Refusal }
import ./sheets { Sheet }
import ./waits { Wait }

pub const max_observers = 2_000

// Names are never freed, so the second half is kept for addresses that have taken only a few.
const unreserved_names = max_observers / 2
const fair_share = 30

// Stands for an IPv4 address or an IPv6 /48, and is the same after a restart.
pub type Origin = u64

// How many names one address has taken.
pub data ShareOfNames { names: Int }

pub type State {
  pub observers: store.Table<Name, Observer> = store.Table(),
  pub shares: store.Table<Origin, ShareOfNames> = store.Table(),  // These don't say which names.
  pub latest: TremorNumber = 0,
  pub board: Board = Board(),
  pub revealed_faults: List<Square> = [],  // These are the last season's.

  // These are secret until the season ends.
  pub faults: List<Square> = [],
  pub tremors: store.Table<TremorNumber, Tremor> = store.Table(),

  // Only an open tremor has sheets.
  pub sheets: store.Table<(TremorNumber, Name), Sheet> = store.Table(),

  // Just the wait since the latest tremor. As a plain field, each save would wake every connection.
  pub waits: store.Table<TremorNumber, Wait> = store.Table(),
}

pub State is store.Tables

pub const database = saved_state.Database<State>.new()

pub State is saved_state.Stored {
  fn rules(before: State, after: State, edit tx: saved_state.Tx) {
    names_are_kept = after.observers.all_changes(
      before.observers,
      (_, was, now) => was is none or was?.key_hash == now?.key_hash,
    )
    kept_names_are_kept = tx.keeps_rule("a name never passes to someone else", names_are_kept)
    proved require kept_names_are_kept

    time_is_steady = after.latest - before.latest is 0 | 1
    kept_time_is_steady = tx.keeps_rule("time moves on by one tremor at most", time_is_steady)
    proved require kept_time_is_steady

    points_wait = after.latest != before.latest
      or after.observers.all_changes(
        before.observers,
        (_, was, now) => (was?.total_points else 0) == (now?.total_points else 0),
      )
    kept_points_wait = tx.keeps_rule("points are paid only as time moves on", points_wait)
    proved require kept_points_wait

    readings_are_final = after.board.readings.all_changes(
      before.board.readings,
      ((part, _), was, now) => was is none or (now is none and not after.tremors.has(part.tremor)),
    )
    kept_readings_are_final =
      tx.keeps_rule("a reading stays as it is until its tremor is forgotten", readings_are_final)
    proved require kept_readings_are_final

    readings_were_picked = after.board.readings.all_changes(
      before.board.readings,
      ((part, _), _, now) => now is not some(reading) or before.may_publish(part, reading),
    )
    kept_readings_were_picked =
      tx.keeps_rule("a reading is its observer's own pick of an open tremor", readings_were_picked)
    proved require kept_readings_were_picked

    is_new_season = calendar.season_of(after.latest) > calendar.season_of(before.latest)
    faults_stay_buried = after.revealed_faults
      == if is_new_season { before.faults } else { before.revealed_faults }
    kept_faults_stay_buried =
      tx.keeps_rule("the faults are revealed just as their season ends", faults_stay_buried)
    proved require kept_faults_stay_buried

    faults_stay_put = after.faults == before.faults or is_new_season or before.latest == 0
    kept_faults_stay_put = tx.keeps_rule("the faults move only between seasons", faults_stay_put)
    proved require kept_faults_stay_put

    truth_is_final = after.tremors.all_changes(before.tremors, (tremor, was, now) => {
      was is none or (now is none and tremor <= after.latest - calendar.kept_tremors)
    })

    kept_truth_is_final =
      tx.keeps_rule("what shook stays as it is until it's forgotten", truth_is_final)
    proved require kept_truth_is_final
  }
}

pub fn State.may_publish(self, part: Part, reading: Reading) -> Bool {
  sheet = @sheets.get((part.tremor, reading.observer)) else return false
  calendar.is_open(part.tremor, @latest) and sheet.traces.any(trace => {
    trace.stage(part.rank) is :picked(pick) and pick.ring(trace.station) == reading.ring
  })
}

pub fn State.new() -> State { State {} }

pub fn State.join(edit self, name: Name, key: Str, origin: Origin) {
  if @observers.has(name) { fail Refusal.name_taken }
  if @observers.size() >= max_observers { fail Refusal.island_full }
  taken = @shares.get(origin)?.names else 0
  if @observers.size() >= unreserved_names and taken >= fair_share { fail Refusal.share_taken }
  @shares.put(origin, ShareOfNames { names: taken + 1 })
  @observers.insert(name, Observer(key))
}

// The name has to be that of someone who has signed in.
pub fn State.observer(self, name: Name) -> Observer {
  @observers.get(name) else panic("observers are never removed")
}

// What anyone may know about each observer, in the order of their names.
pub fn State.profiles(self) -> List<Profile> {
  claim result == @observers.entries().map(((name, observer)) => observer.profile(name))

  @observers.all().to_list().map(((name, observer)) => observer.profile(name))
}

// The best score of the last season, and who had it. Nobody wins with a score of 0 or less.
pub data Winners { points: Int, names: List<Name> }

pub spec fn State.last_season_points(self, name: Name) -> Int {
  @observers.row(name)?.last_season.points else 0
}

// Every connection asks for this as a season ends, so it doesn't copy out all the profiles.
pub fn State.winners(self) -> Winners {
  claim every name: Name { @last_season_points(name) <= result.points }
  claim every name: Name {
    result.names.count_of(name)
      == if 0 < @last_season_points(name) == result.points { 1 } else { 0 }
  }

  claim result.points >= 0 and (result.points == 0) == result.names.is_empty()
  claim result.names.is_sorted()

  var best = 0, names = List<Name>()
  for row in @observers.all() {
    invariant best >= 0 and (best == 0) == names.is_empty()
    invariant every name: Name {
      is_done = _rest.rows_left().get(name) is none
      (not is_done or @last_season_points(name) <= best)
        and names.count_of(name)
          == if is_done and 0 < @last_season_points(name) == best { 1 } else { 0 }
    }

    points = row.value().last_season.points
    if points > best { (best, names) = (points, []) }
    if points == best and best > 0 { names.push(row.key()) }
  }

  Winners { points: best, names: names.sorted() }
}

pub fn State.edit_observer<E>(edit self, name: Name, make_edit: fn(edit Observer) fails E) fails E {
  var observer = @observer(name)
  make_edit(edit observer)
  @observers.put(name, observer)
}

pub fn State.check_on_record(self, part: Part) {
  if @latest == 0 { fail Refusal.no_tremor_yet }
  if not @tremors.has(part.tremor) { fail Refusal.no_such_tremor(part.tremor, part.rank) }
}

pub fn State.tremor(self, tremor: TremorNumber) -> Tremor {
  @tremors.get(tremor) else panic("the caller has checked that the tremor is kept")
}
