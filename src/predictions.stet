// Predicting where the faults run, and seeing how that turned out.
import ./calendar
import ./chart { Chart }
import ./island { Square }
import ./observers { Name, Observer }
import ./refusal { Refusal }
import ./scoring { Accuracy }
import ./state { State, Winners }

pub fn predict(edit state: State, name: Name, corners: [Square]) -> Text {
  state.edit_observer(name, observer => observer.predict(island.path(corners)))
  show(state, name)
}

pub type Erasure = all | line(corners: List<Square>)

pub fn erase(edit state: State, name: Name, erasure: Erasure) -> Text {
  squares = match erasure {
    :all => island.all_squares()
    :line(corners) => island.path(corners)
  }

  state.edit_observer(name, observer => observer.erase(squares))
  show(state, name)
}

pub fn show(state: State, name: Name) -> Text {
  prediction = state.observer(name).prediction
  var drawing = Chart()
  drawing.mark(prediction.keys(), '?')
  rewards = Accuracy.all.map(each => "{scoring.signed(each.points)} {each.description}")
  """
    {drawing.draw()}
    ? your prediction, on {prediction.size} of the {observers.max_predicted} squares that it may cover
    When the season ends, each earns {rewards.join(", ")}.
    """
}

// The last season's faults. Those of this season are never shown.
pub fn show_last_faults(state: State, viewer: Name?) -> Text {
  if state.revealed_faults.is_empty() { fail Refusal.first_season }
  faults = state.revealed_faults
  predicted: List<Square> = if viewer is some(name) {
    state.observer(name).last_season.prediction
  } else {
    []
  }

  """
    The faults of season {calendar.season_of(state.latest) - 1}
    {draw_faults(faults, predicted)}
    # fault   You predicted: * on one   + beside one   x elsewhere
    {outcome(state, viewer)}
    """
}

fn draw_faults(faults: [Square], predicted: [Square]) -> Text {
  var drawing = Chart()
  drawing.mark(faults, '#')
  for square in predicted {
    drawing.mark([square], scoring.accuracy(square, faults).symbol)
  }

  drawing.draw()
}

// Says who won the last season, and how the viewer did.
pub fn outcome(state: State, viewer: Name?) -> Text {
  result = name_winners(state.winners())
  name = viewer else return result
  last = state.observer(name).last_season
  earned = scoring.prediction_points(last.prediction, state.revealed_faults)
  score = last.points.with_commas()
  "{result} Your prediction earned {scoring.signed(earned)}, and you finished on {score}."
}

fn name_winners(winners: Winners) -> Text {
  Winners { points, names } = winners
  if names.is_empty() { return "Nobody won it." }
  who = if names.size <= 3 { names.join(" and ") } else { names.size.with_noun("observer") }
  "It was won by {who}, with {points.with_noun("point", "points")}."
}
