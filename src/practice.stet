// Practice traces, for a newcomer who is waiting for the first tremor. A drill comes from its
// number alone, on an island with faults of its own, so its answer gives nothing away.
import random
import ./geology { Tremor }
import ./island { Square }
import ./seismogram { Arrivals }

data Drill { tremor: Tremor, station: Square, answer: Arrivals }

fn drill(number: Int) -> Drill {
  var rng = random.new(number)
  faults = geology.new_faults(edit rng)
  tremor = geology.new_tremor(edit rng, faults)
  station = geology.any_of(edit rng, island.land())
  answer =
    seismogram.arrivals(tremor.sources[0], station) else panic("the main waves fit the paper")
  Drill { tremor, station, answer }
}

pub fn show(number: Int) -> Text {
  Drill { tremor, station, .. } = drill(number)
  """
    Practice trace {number}, from {station.ground().description}
    {seismogram.draw(tremor, station, none)}
    In which seconds do the two waves begin? Type: practice {number} FAST SLOW
    """
}

pub fn check_answer(number: Int, guess: Arrivals) -> Text {
  Drill { tremor, station, answer } = drill(number)
  overlap = if tremor.sources.size > 1 { ", and a weaker quake overlapped it" } else { "" }
  error = (guess.gap() - answer.gap()).abs()
  """
    That was {tremor.sources[0].cause.description}{overlap}.
    {seismogram.draw(tremor, station, answer)}
    The waves came at {answer.fast} and {answer.slow}, a gap of {answer.gap()} s.
    {if error == 0 { "Your gap is exact." } else { "Your gap is off by {error} s." }}
    """
}
