import ./games { ask, new_game, play, settle, shake }

type Step = plant | lift | tremor

fn has_a_trace(state: State) -> Bool {
  _ = ask(state, "cy", "trace") catch _ { return false }
  true
}

// A connection that isn't signed in may be anyone's, so nothing can be said of its stations.
test "the news says of my stations just what I find when I look" (steps: [Step; 12], past: u8) {
  var state = new_game()
  settle(edit state, "cy")
  shake(edit state, Int(past % 20))
  for step in steps {
    if step is not :tremor {
      _ = play(edit state, "cy", "{step.name} I5") catch _ { continue }
      continue
    }

    shake(edit state)
    last_told = state.latest - 1
    mine = since(state, "cy", last_told)
    expect mine.ends_with(". Your needles caught it: trace {state.latest}") == has_a_trace(state)
    expect mine.ends_with(". You had no station up.") == not has_a_trace(state)

    visitors = since(state, none, last_told)
    expect visitors.count("You") == 1 and visitors.ends_with(". You aren't signed in.")
  }
}
