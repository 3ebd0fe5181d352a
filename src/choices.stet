// Which of the published readings a map is drawn from.
import ./locate { Reading }
import ./observers { Name }
import ./refusal { Refusal }

pub type Selector = number(Int) | observer(Name)

pub type Choice = all | agreed | only(List<Selector>) | without(List<Selector>)

fn Selector.matches(self, reading: Reading) -> Bool {
  match self {
    :number(number) => reading.number == number
    :observer(name) => reading.observer == name
  }
}

fn is_selected(selectors: [Selector], reading: Reading) -> Bool {
  selectors.any(selector => selector.matches(reading))
}

pub fn Choice.apply(self, published: [Reading]) -> List<Reading> {
  claim every reading in result { published.has(reading) }
  claim if self is :all { result == published }

  match self {
    :all => copy published
    :agreed => locate.largest_agreement(published)
    :only(selectors) => published.filter(reading => is_selected(selectors, reading))
    :without(selectors) => published.filter(reading => not is_selected(selectors, reading))
  }
}

// A mistyped name or number mustn't quietly give a different map.
pub fn Choice.check_selectors(self, published: [Reading]) {
  :only(selectors) | :without(selectors) = self else return
  missing =
    selectors.first_where(selector => not published.any(each => selector.matches(each))) else return
  match missing {
    :number(number) => fail Refusal.no_such_reading(number)
    :observer(name) => fail Refusal.no_readings_by(name)
  }
}
