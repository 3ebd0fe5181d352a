// Sends each query and action to the module that carries it out. Nothing here waits, so a whole
// game can be played on a plain State.
import ./atlas
import ./board { Key }
import ./calendar { TremorNumber }
import ./choices
import ./desk
import ./help
import ./locate
import ./observers { Name }
import ./parts { Part }
import ./practice
import ./predictions
import ./protocol { Action, Query }
import ./refusal { Refusal }
import ./reports
import ./state { State }
import ./stations
import ./survey

spec fn part_meant(state: State, named: Part?) -> Part {
  named else Part { tremor: state.latest, rank: parts.main_rank }
}

// The viewer is none for a visitor who hasn't signed in.
pub fn answer(state: State, viewer: Name?, query: Query) -> Text {
  // Whoever asks, a map shows the readings that they chose from those on the board.
  claim if succeeds and query is :map(named, choice) {
    atlas.is_a_map_of(result, choice.apply(state.board.readings_of(part_meant(state, named))))
  }

  // `agreed` never picks between equally large groups.
  claim if succeeds and query is :map(named, :agreed) {
    atlas.reports_a_conflict(result)
      == locate.is_tied(state.board.readings_of(part_meant(state, named)))
  }

  // What it says it left out is just what it didn't use.
  claim if succeeds and query is :map(named, :agreed) {
    published = state.board.readings_of(part_meant(state, named))
    atlas.tells_what_was_left_out(result, choices.left_out_by_agreed(published))
  }

  claim if query is :map(named, choice) {
    part = part_meant(state, named)
    succeeds
      == (state.latest > 0
        and state.tremors.row(part.tremor) is not none
        and not choice.has_a_stray_selector(state.board.readings_of(part)))
  }

  latest = parts.main_of(state.latest)
  match query {
    :help => help.commands()
    :guide => help.guide
    :island => stations.show_island(state, viewer)
    :status => reports.show_status(state, viewer)
    :trace(tremor) => desk.show_traces(state, signed_in(viewer), tremor else state.latest)
    :readings(named, first) => reports.list_readings(state, named else latest, first)
    :map(named, choice) => {
      part = named else latest
      state.check_on_record(part)
      atlas.show_map(state.board, part, choice)
    }
    :survey(choice) => survey.show(state.board, state.latest, choice)
    :prediction => predictions.show(state, signed_in(viewer))
    :last_faults => predictions.show_last_faults(state, viewer)
    :scores => reports.list_scores(state.profiles(), viewer)
    :practice(drill) => practice.show(drill)
    :check_practice(drill, rank, guess) => practice.check_answer(drill, rank, guess)
  }
}

spec fn works_on(action: Action, part: Part) -> Bool {
  :pick(named, _, _) | :publish(named, _) = action else return false
  named == part
}

// If this fails, the caller has to discard the state, as a change to the store does.
pub fn perform(edit state: State, name: Name, action: Action) -> Text {
  // Nobody publishes for anyone else, or touches their account or their picks.
  claim desk.adds_only_own_picks(state, old state, name)
  claim state.observers.differs_only_at((old state).observers, name)
  claim every key: (TremorNumber, Name) {
    if key.1 != name {
      identical(state.sheets.row(key), (old state).sheets.row(key))
    }
  }

  // Nothing that's done to one part changes another's picks, or the readings that make its map.
  claim every key: Key {
    if not works_on(action, key.0) {
      state.board.readings.row(key) == (old state).board.readings.row(key)
    }
  }

  claim every part: Part {
    if not works_on(action, part) { desk.keeps_picks(state, old state, part, name) }
  }

  // A pick is saved as it was typed.
  claim if succeeds and action is :pick(part, station, pick) {
    state.sheets.row((part.tremor, name)) is some(sheet) and any trace in sheet.traces {
      trace.station == station and trace.stage(part.rank) == :picked(pick)
    }
  }

  match action {
    :plant(square) => stations.plant(edit state, name, square)
    :lift(square) => stations.lift(edit state, name, square)
    :pick(part, station, pick) => desk.pick(edit state, name, part, station, pick)
    :publish(part, station) => desk.publish(edit state, name, part, station)
    :predict(corners) => predictions.predict(edit state, name, corners)
    :erase(erasure) => predictions.erase(edit state, name, erasure)
  }
}

pub fn signed_in(viewer: Name?) -> Name { viewer else fail Refusal.not_signed_in }
