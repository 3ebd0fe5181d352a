// What each observer is owed. Only claims use this, and seasons.stet is proved to pay just that.
import ./calendar { TremorNumber }
import ./geology { Tremor }
import ./locate { Reading }
import ./observers { Name }
import ./parts { Part, Rank }
import ./scoring
import ./state { State }

pub spec fn points_of(state: State, name: Name) -> Int {
  state.observers.row(name)?.total_points else 0
}

// What an observer's readings of one tremor are worth together, in both its parts.
pub spec fn earned(state: State, tremor: TremorNumber, name: Name) -> Int {
  earned_in(state, Part { tremor, rank: 0 }, name)
    + earned_in(state, Part { tremor, rank: 1 }, name)
}

pub spec fn earned_in(state: State, part: Part, name: Name) -> Int {
  truth = state.tremors.row(part.tremor) else return 0
  state.board.readings_of(part).sum(reading => earned_for(reading, part.rank, truth, name))
}

// What one reading is worth to an observer, which is nothing if it's someone else's.
pub spec fn earned_for(reading: Reading, rank: Rank, truth: Tremor, name: Name) -> Int {
  if reading.observer == name { scoring.reading_worth(reading.ring, rank, truth) } else { 0 }
}

// What their prediction is worth, against the faults as they run now.
pub spec fn predicted(state: State, name: Name) -> Int {
  observer = state.observers.row(name) else return 0
  observer.prediction_worth(state.faults)
}

// What the next tremor brings an observer: their readings of the tremors that it closes, and after
// every twentieth, their prediction.
pub spec fn due(state: State, name: Name) -> Int {
  closing = calendar.closed_by_next(state.latest)
  closing.sum(tremor => earned(state, tremor, name))
    + if state.latest > 0 and state.latest % 20 == 0 { predicted(state, name) } else { 0 }
}
