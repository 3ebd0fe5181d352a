// The wait for the next tremor, which counts only the time that the server has run.
//
// 1. `bring_next_tremor` takes up the wait that was saved, or draws a fresh one.
// 2. It notes how much has elapsed, has `pass_time` save that, and sleeps until `Wait.next_save`.
//    It does this over and over, so a stop loses only the time since the last save.
// 3. Once `Wait.is_over`, `pass_time` removes the wait and makes the tremor, in one change. Then
//    there's no saved wait, so the next one begins from nothing.
must only panic explicitly

import random { Rng }
import tasks
import server/rules
import ./calendar { TremorNumber }
import ./seasons
import ./state { database, State }

// The average time between tremors.
pub type Pace = Duration where 100ms <= it <= 24h

// Saved waits are measured against this number, so it can't change.
const whole_pace = 300

// A wait is within a third of the pace.
const shortest_stretch = whole_pace - whole_pace / 3
const longest_stretch = whole_pace + whole_pace / 3

// A wait's length, as a share of `whole_pace`. So after a restart, the new pace sets the length.
type Stretch = Int where shortest_stretch <= it <= longest_stretch

// The stretch is saved too. If each restart drew a new one, a short one would soon end the wait.
pub data Wait { stretch: Stretch, elapsed: Duration = 0s }

pub fn keep_trembling(pace: Pace) {
  while not tasks.is_canceled() { bring_next_tremor(pace) }
}

// Takes up the saved wait, and saves it now and then until it's over. Each save holds all the time
// that has elapsed, so the next one makes up for any that fails.
fn bring_next_tremor(pace: Pace) {
  latest = database.state().latest
  var wait = database.state().waits.get(latest) else fresh()
  began = Clock.monotonic() - wait.elapsed
  loop {
    wait.elapsed = Clock.monotonic() - began
    database.change(rules.no_caller(), (state, _) => {
      var rng = random.new(Random.bytes(8).load_le64(0))
      pass_time(edit state, edit rng, latest, wait, pace)
    }) catch e {
      Log.line("couldn't save the island's time: {e}")
    }

    if database.state().latest != latest { return }
    if tasks.sleep(began + wait.next_save(pace) - Clock.monotonic()) is not :woke { return }
  }
}

// Keeps the wait that began with tremor `since`, or if it's over, makes the next tremor. Overdue
// time isn't carried forward.
fn pass_time(edit state: State, edit rng: Rng, since: TremorNumber, wait: Wait, pace: Pace) {
  // A wait brings one tremor, however overdue it is, and none until it's over.
  spec is_due = old state.latest == since and wait.is_over(pace)
  claim state.latest == old state.latest + if is_due { 1 } else { 0 }
  claim if state.latest == since and old state.latest == since {
    state.waits.row(since) == some(wait)
  }

  // A save that seemed to fail may have ended this wait already.
  if state.latest != since { return }
  if wait.is_over(pace) {
    state.waits.remove(since)
    seasons.tremble(edit state, edit rng)
  } else {
    state.waits.put(since, wait)
  }
}

fn fresh() -> Wait {
  Wait { stretch: shortest_stretch + Random.below(longest_stretch - shortest_stretch + 1) }
}

pub fn Wait.length(self, pace: Pace) -> Duration { pace * @stretch / whole_pace }

fn Wait.is_over(self, pace: Pace) -> Bool {
  // Whatever pace it was saved at, a wait is within a third of the pace that's now set.
  claim if @elapsed < pace * 2 / 3 { not result }
  claim if @elapsed >= pace * 4 / 3 { result }

  @elapsed >= @length(pace)
}

// How much will have elapsed when it's next time to save. A stop may lose a tenth of the pace, or a
// quarter of a second, and half of that is left for the save itself.
fn Wait.next_save(self, pace: Pace) -> Duration {
  claim result <= @elapsed + max(pace / 20, 125ms)
  claim @is_over(pace) or @elapsed < result <= pace * 4 / 3

  routine = @elapsed + max(pace / 10, 250ms) / 2

  // If it's over already, its tremor couldn't be saved, and trying again at once wouldn't help.
  if @is_over(pace) { routine } else { min(routine, @length(pace)) }
}
