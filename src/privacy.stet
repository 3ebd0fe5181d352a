// Proves that nothing a player is told depends on a secret. Each proof makes a reply on two islands
// that differ only in their secrets, and compares the two. Nothing calls this code.
import ./calendar { TremorNumber }
import ./commands
import ./news
import ./observers { Name, Profile }
import ./protocol { Action, Query }
import ./refusal { Refusal }
import ./state { State, Winners }

// The islands agree in all that's public, and in the viewer's own work. They may have different
// faults, different sources for each open tremor, and different picks and predictions by others.
spec fn look_alike(a: State, b: State, viewer: Name?) -> Bool {
  a.latest == b.latest
    and identical(a.board, b.board)
    and a.revealed_faults == b.revealed_faults
    and have_the_same_past(a, b)
    and (viewer is not some(name) or have_the_same_work(a, b, name))
}

spec fn have_the_same_past(a: State, b: State) -> Bool {
  every tremor: TremorNumber {
    (a.tremors.row(tremor) is none) == (b.tremors.row(tremor) is none)
      and (calendar.is_open(tremor, a.latest) or have_the_same_truth(a, b, tremor))
  }
}

spec fn have_the_same_truth(a: State, b: State, tremor: TremorNumber) -> Bool {
  identical(a.tremors.row(tremor), b.tremors.row(tremor))
}

spec fn have_the_same_work(a: State, b: State, name: Name) -> Bool {
  identical(a.observers.row(name), b.observers.row(name))
    and every tremor: TremorNumber { a.sheets.row((tremor, name)) == b.sheets.row((tremor, name)) }
}

// My own traces are meant to depend on what shook.
spec fn shake_my_needles_alike(a: State, b: State, name: Name, tremor: TremorNumber) -> Bool {
  a.sheets.row((tremor, name)) is none or have_the_same_truth(a, b, tremor)
}

// These are public too. The proofs compare them as they run, since they take a walk of the table.
fn standings(state: State) -> (List<Profile>, Winners) { (state.profiles(), state.winners()) }

// A refusal could tell a secret too, so those are compared as well.
type Outcome = replied(Text) | refused(Refusal)

fn ask(state: State, viewer: Name?, query: Query) -> Outcome {
  :replied(commands.answer(state, viewer, query) catch refusal { return :refused(refusal) })
}

fn act(state: State, name: Name, action: Action) -> (Outcome, State) {
  var draft = copy state
  reply = commands.perform(edit draft, name, action) catch refusal {
    return (:refused(refusal), copy state)
  }

  (:replied(reply), draft)
}

pub fn no_query_tells(a: State, b: State, viewer: Name?, query: Query) -> Bool fails nothing {
  proved require look_alike(a, b, viewer)
  proved require if query is :trace(named) and viewer is some(name) {
    shake_my_needles_alike(a, b, name, named else a.latest)
  }

  claim result

  if standings(a) != standings(b) { return true }
  (told_a, told_b) = (ask(a, viewer, query), ask(b, viewer, query))

  // The search gets stuck if it takes all the kinds of query at once.
  prove if query is :help { told_a == told_b }
  prove if query is :guide { told_a == told_b }
  prove if query is :island { told_a == told_b }
  prove if query is :status { told_a == told_b }
  prove if query is :trace(_) { told_a == told_b }
  prove if query is :readings(_, _) { told_a == told_b }
  prove if query is :map(_, _) { told_a == told_b }
  prove if query is :prediction { told_a == told_b }
  prove if query is :last_faults { told_a == told_b }
  prove if query is :scores { told_a == told_b }
  prove if query is :practice(_) { told_a == told_b }
  prove if query is :check_practice(_, _, _) { told_a == told_b }
  prove if query is :survey(_) { told_a == told_b }
  told_a == told_b
}

pub fn no_news_tells(a: State, b: State, viewer: Name?, last_told: TremorNumber) -> Bool
    fails nothing {
  proved require look_alike(a, b, viewer)
  claim result

  standings(a) != standings(b)
    or news.since(a, viewer, last_told) == news.since(b, viewer, last_told)
}

// Nor does an action copy a secret to somewhere that the observer could read it later.
pub fn no_action_tells(a: State, b: State, name: Name, action: Action) -> ProofOnly<Bool>
    fails nothing {
  proved require look_alike(a, b, name)
  proved require if action is :pick(part, _, _) { shake_my_needles_alike(a, b, name, part.tremor) }
  claim result

  (outcome_a, after_a) = act(a, name, action)
  (outcome_b, after_b) = act(b, name, action)
  proof_only(outcome_a == outcome_b and look_alike(after_a, after_b, name))
}

// So by the proofs above, nobody else can tell what I've picked or predicted, or whether I have.
pub fn private_work_leaves_no_sign(
  state: State,
  name: Name,
  action: Action,
  viewer: Name?,
) -> ProofOnly<Bool> fails nothing {
  proved require viewer != name and action is :pick(_, _, _) | :predict(_) | :erase(_)
  claim result

  (_, after) = act(state, name, action)
  spec rows = state.observers.entries()
  spec now = after.observers.entries()
  prove now.size == rows.size
  prove every i in 0..rows.size { now[i].0 == rows[i].0 }
  prove every i in 0..rows.size { now[i].1.profile(now[i].0) == rows[i].1.profile(rows[i].0) }
  (won, won_after) = (state.winners(), after.winners())
  prove every each: Name {
    state.last_season_points(each) == after.last_season_points(each)
  }

  prove if won.points > 0 { state.last_season_points(won.names[0]) == won.points }
  prove if won_after.points > 0 {
    after.last_season_points(won_after.names[0]) == won_after.points
  }

  prove won.points == won_after.points
  prove is_permutation(won.names, won_after.names)
  prove won.names == won_after.names
  has_the_same_standings = standings(state) == standings(after)
  proof_only(
    has_the_same_standings
      and look_alike(state, after, viewer)
      and identical(state.tremors, after.tremors)
  )
}
