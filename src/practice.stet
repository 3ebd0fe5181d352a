// Practice traces, for a newcomer who is waiting for the first tremor. A drill comes from its
// number alone, on an island with faults of its own, so its answer gives nothing away.
import random
import ./geology { Source, Tremor }
import ./island { Square }
import ./parts { Rank }
import ./seismogram { Arrivals }
import ./waves

data Drill { tremor: Tremor, station: Square, answer: Arrivals }

fn drill(number: Int) -> Drill {
  var rng = random.new(number)
  faults = geology.new_faults(edit rng)
  tremor = geology.new_tremor(edit rng, faults)
  station = geology.any_of(edit rng, island.land())
  answer =
    seismogram.arrivals(tremor.sources[0], station) else panic("the main waves fit the paper")
  Drill { tremor, station, answer }
}

pub fn show(number: Int) -> Text {
  Drill { tremor, station, .. } = drill(number)
  """
    Practice trace {number}, from {station.ground().description}
    {seismogram.draw(tremor, station, none)}
    In which seconds do the two waves begin? Type: practice {number} FAST SLOW
    """
}

// As in the game, a gap is measured against its own part's source.
pub fn check_answer(number: Int, rank: Rank, guess: Arrivals) -> Text {
  Drill { tremor, station, answer } = drill(number)
  overlap = if tremor.sources.size > 1 { ", and a weaker quake overlapped it" } else { "" }
  timings = tremor.sources.map(source => describe_waves(source, station))
  """
    That was {tremor.sources[0].cause.description}{overlap}.
    {seismogram.draw(tremor, station, answer)}
    The waves {timings.join("\nThe weaker quake's ")}
    {measure_gap(guess, tremor.sources.get(rank), station)}
    """
}

fn measure_gap(guess: Arrivals, meant: Source?, station: Square) -> Text {
  source = meant else return "There was no second quake."
  error = (guess.gap() - waves.gap_between_waves(source.square, station)).abs()
  if error == 0 { "Your gap is exact." } else { "Your gap is off by {error} s." }
}

fn describe_waves(source: Source, station: Square) -> Text {
  (fast, slow) = seismogram.arrival_times(source, station)
  "came at {fast} and {slow}, a gap of {slow - fast} s."
}
