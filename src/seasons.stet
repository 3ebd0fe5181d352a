// Moves the island's time on.
import random { Rng }
import ./calendar
import ./geology
import ./scoring
import ./sheets { Sheet }
import ./state { State }

// Makes the next tremor, along with all that it brings.
pub fn tremble(edit state: State, edit rng: Rng) {
  next = state.latest + 1
  for tremor in calendar.closed_between(state.latest, next) { close(edit state, tremor) }
  if calendar.tremors_left_in_season(state.latest) == 0 { end_season(edit state) }
  if next == calendar.first_of_season(next) { state.faults = geology.new_faults(edit rng) }

  state.latest = next
  state.tremors.insert(next, geology.new_tremor(edit rng, state.faults))
  for (name, observer) in state.observers.all().to_list() {
    if not observer.stations.is_empty() {
      state.sheets.insert((next, name), Sheet(observer.stations))
    }
  }

  if next > calendar.kept_tremors { forget(edit state, next - calendar.kept_tremors) }
}

fn close(edit state: State, tremor: calendar.TremorNumber) {
  truth = state.tremor(tremor)
  for reading in state.board.readings_of(tremor) {
    points = scoring.reading_points(reading.ring, truth)
    state.edit_observer(reading.observer, observer => observer.award(points))
  }

  _ = state.sheets.remove_range(:under(tremor))
}

fn end_season(edit state: State) {
  faults = state.faults
  for name in state.observers.all().keys() {
    state.edit_observer(name, observer => observer.end_season(faults))
  }

  state.revealed_faults = faults
}

fn forget(edit state: State, tremor: calendar.TremorNumber) {
  state.tremors.remove(tremor)
  state.board.forget(tremor)
}
