// Which of the published readings a map is drawn from.
import ./island { Square }
import ./locate { Reading }
import ./observers { Name }
import ./refusal { Refusal }

pub type Selector = number(Int) | observer(Name)

pub type Choice = all | agreed | only(List<Selector>) | without(List<Selector>)

// A line may hold hundreds of selectors, which are too many to try on each reading of a survey.
fn is_selected(selectors: Set<Selector>, reading: Reading) -> Bool {
  selectors.has(:number(reading.number)) or selectors.has(:observer(reading.observer))
}

// Keeps the readings that are listed, or else those that aren't.
fn keep(published: [Reading], selectors: [Selector], listed: Bool) -> List<Reading> {
  claim result == published.filter(reading => is_listed(reading, selectors) == listed)

  wanted = Set.of(selectors)
  published.filter(reading => is_selected(wanted, reading) == listed)
}

// A player names a reading by its number, or by who published it.
pub spec fn is_named(reading: Reading, selector: Selector) -> Bool {
  (selector is :number(number) and number == reading.number)
    or (selector is :observer(name) and name == reading.observer)
}

pub spec fn is_listed(reading: Reading, selectors: [Selector]) -> Bool {
  any selector in selectors { is_named(reading, selector) }
}

// Whether `chosen` is what a player means by this choice.
pub spec fn Choice.means(self, chosen: [Reading], published: [Reading]) -> Bool {
  match self {
    :all => chosen == published
    :agreed => locate.is_largest_agreement(chosen, published)
    :only(selectors) => chosen == published.filter(reading => is_listed(reading, selectors))
    :without(selectors) => chosen == published.filter(reading => not is_listed(reading, selectors))
  }
}

// This is none for a tie, in which `agreed` makes no choice.
pub fn Choice.apply(self, published: [Reading]) -> List<Reading>? {
  claim (result is none) == (self is :agreed and locate.is_tied(published))
  claim if result is some(chosen) {
    @means(chosen, published) and every reading in chosen { published.has(reading) }
  }

  match self {
    :all => copy published
    :agreed => locate.largest_agreement(published)
    :only(selectors) => keep(published, selectors, listed: true)
    :without(selectors) => keep(published, selectors, listed: false)
  }
}

pub spec fn unused(published: [Reading], used: [Reading]) -> [Reading] {
  published.filter(reading => not used.has(reading))
}

// In a tie, `agreed` makes no choice, and so leaves nothing out.
pub spec fn left_out_by_agreed(published: [Reading]) -> [Reading] {
  used = Choice.agreed.apply(published) else return []
  unused(published, used)
}

// Asking for the same map again, once more has been published, never shows a new square. Only
// `agreed` is let off, since it chooses afresh, and it has the next rule instead.
pub proof fn publishing_never_enlarges_a_map(
  choice: Choice,
  earlier: [Reading],
  later: [Reading],
  at: Square,
) {
  require choice is not :agreed
  require every reading in earlier { later.has(reading) }

  claim if choice.apply(later) is some(after) and locate.locate(after).includes(at) {
    choice.apply(earlier) is some(before) and locate.locate(before).includes(at)
  }
}

// If `agreed` has an area both before and after one more reading, it gains no square.
pub proof fn a_reading_never_enlarges_the_agreed_map(
  earlier: [Reading],
  new: Reading,
  later: [Reading],
  at: Square,
) {
  require later == earlier + [new]

  claim if Choice.agreed.apply(earlier) is some(before)
      and Choice.agreed.apply(later) is some(after) {
    if locate.locate(after).includes(at) { locate.locate(before).includes(at) }
  }

  before = Choice.agreed.apply(earlier) else return
  after = Choice.agreed.apply(later) else return
  if locate.fits_every(after, at) {
    locate.a_reading_cannot_overturn_a_lead(earlier, new, before, after, at)
  }
}

pub spec fn Choice.has_a_stray_selector(self, published: [Reading]) -> Bool {
  :only(selectors) | :without(selectors) = self else return false
  any selector in selectors {
    every reading in published { not is_named(reading, selector) }
  }
}

// A mistyped name or number mustn't quietly give a different map.
pub fn Choice.check_selectors(self, published: [Reading]) {
  claim fails == @has_a_stray_selector(published)

  :only(selectors) | :without(selectors) = self else return
  var unmatched = Set.of(selectors)
  for at, reading in published {
    invariant every selector in selectors {
      unmatched.has(selector) == every each in published[..at] { not is_named(each, selector) }
    }

    if unmatched.is_empty() { return }
    unmatched.swap_remove(:number(reading.number))
    unmatched.swap_remove(:observer(reading.observer))
  }

  missing = selectors.first_where(selector => unmatched.has(selector)) else return
  match missing {
    :number(number) => fail Refusal.no_such_reading(number)
    :observer(name) => fail Refusal.no_readings_by(name)
  }
}
