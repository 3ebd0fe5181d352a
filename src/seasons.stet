// Makes each tremor, and pays for the tremors and the season that it closes. waits.stet says when.
import random { Rng }
import ./calendar { TremorNumber }
import ./dues { due, earned, earned_for, earned_in, points_of, predicted }
import ./geology
import ./observers { Name }
import ./parts { Part }
import ./scoring
import ./sheets { Sheet }
import ./state { State }

// Makes the next tremor, along with all that it brings.
pub fn tremble(edit state: State, edit rng: Rng) {
  claim state.latest == old state.latest + 1
  claim keeps_keys(state, old state)
  claim every name: Name {
    points_of(state, name) == points_of(old state, name) + due(old state, name)
  }

  // A prediction is emptied as it's paid, so it can't be paid again, and is otherwise left alone.
  claim every name: Name {
    if old state.latest > 0 and old state.latest % 20 == 0 {
      has_no_prediction(state, name)
    } else {
      identical(state.observers.row(name)?.prediction, (old state).observers.row(name)?.prediction)
    }
  }

  next = state.latest + 1
  close_all(edit state, calendar.closed_between(state.latest, next))
  if calendar.tremors_left_in_season(state.latest) == 0 { end_season(edit state) }
  if next == calendar.first_of_season(next) { state.faults = geology.new_faults(edit rng) }

  state.latest = next
  state.tremors.insert(next, geology.new_tremor(edit rng, state.faults))
  for (name, observer) in state.observers.all().to_list() {
    if not observer.stations.is_empty() {
      state.sheets.insert((next, name), Sheet(observer.stations))
    }
  }

  if next > calendar.kept_tremors { forget(edit state, next - calendar.kept_tremors) }
}

spec fn has_no_prediction(state: State, name: Name) -> Bool {
  state.observers.row(name) is not some(observer) or observer.prediction.is_empty()
}

spec fn keeps_keys(state: State, before: State) -> Bool {
  every name: Name {
    state.observers.row(name)?.key_hash == before.observers.row(name)?.key_hash
  }
}

// Paying for one tremor leaves alone all that the other payments depend on.
spec fn keeps_what_is_owed(state: State, before: State) -> Bool {
  identical(state, State { ..before, observers: state.observers, sheets: state.sheets })
    and keeps_keys(state, before)
    and every name: Name {
      identical(state.observers.row(name)?.prediction, before.observers.row(name)?.prediction)
    }
}

fn close_all(edit state: State, closing: [TremorNumber]) {
  claim keeps_what_is_owed(state, old state)
  claim every name: Name {
    points_of(state, name)
      == points_of(old state, name) + closing.sum(closed => earned(old state, closed, name))
  }

  for done, tremor in closing {
    invariant keeps_what_is_owed(state, old state)
    invariant every name: Name {
      points_of(state, name)
        == points_of(old state, name)
          + closing[..done].sum(closed => earned(old state, closed, name))
    }

    close(edit state, tremor)
  }
}

fn close(edit state: State, tremor: TremorNumber) {
  claim keeps_what_is_owed(state, old state)
  claim every name: Name {
    points_of(state, name) == points_of(old state, name) + earned(old state, tremor, name)
  }

  pay(edit state, parts.main_of(tremor))
  pay(edit state, parts.second_of(tremor))
  _ = state.sheets.remove_range(:under(tremor))
}

fn pay(edit state: State, part: Part) {
  claim keeps_what_is_owed(state, old state)
  claim every name: Name {
    points_of(state, name) == points_of(old state, name) + earned_in(old state, part, name)
  }

  truth = state.tremor(part.tremor)
  readings = state.board.readings_of(part)
  for done, reading in readings {
    invariant keeps_what_is_owed(state, old state)
    invariant every name: Name {
      points_of(state, name)
        == points_of(old state, name)
          + readings[..done].sum(paid => earned_for(paid, part.rank, truth, name))
    }

    points = scoring.reading_points(reading.ring, part.rank, truth)
    state.edit_observer(reading.observer, observer => observer.award(points))
  }
}

fn end_season(edit state: State) {
  claim keeps_keys(state, old state)
  claim every name: Name {
    points_of(state, name) == points_of(old state, name) + predicted(old state, name)
      and has_no_prediction(state, name)
  }

  faults = state.faults
  names = state.observers.all().keys()
  for done, name in names {
    invariant keeps_keys(state, old state)
    invariant every each: Name {
      if names[..done].has(each) {
        points_of(state, each) == points_of(old state, each) + predicted(old state, each)
          and has_no_prediction(state, each)
      } else {
        identical(state.observers.row(each), (old state).observers.row(each))
      }
    }

    state.edit_observer(name, observer => observer.end_season(faults))
  }

  state.revealed_faults = faults
}

fn forget(edit state: State, tremor: TremorNumber) {
  state.tremors.remove(tremor)
  state.board.forget(tremor)
}
