// Planting and lifting seismographs.
import ./chart { Chart }
import ./island { Square }
import ./observers { Name }
import ./state { State }

pub fn plant(edit state: State, name: Name, square: Square) -> Text {
  state.edit_observer(name, observer => observer.plant(square))
  "Your station at {square} stands on {square.ground().description}. It will record the next tremor."
}

pub fn lift(edit state: State, name: Name, square: Square) -> Text {
  state.edit_observer(name, observer => observer.lift(square))
  "You've lifted your station at {square}."
}

pub fn show_island(state: State, viewer: Name?) -> Text {
  var drawing = Chart()
  drawing.mark(state.profiles().flat_map(profile => profile.stations), 'o')
  if viewer is some(name) { drawing.mark(state.observer(name).stations, '@') }
  "{drawing.draw()}\n{chart.ground_legend}\n@ your station   o someone else's"
}
