// An observer's private record of one tremor, with a trace for each station that stood at the time.
import ./geology { Source }
import ./island { Square }
import ./refusal { Refusal }
import ./seismogram { Arrivals }
import ./waves { Ring, Tolerance }

pub data Pick { arrivals: Arrivals, tolerance: Tolerance }

pub fn Pick.ring(self, station: Square) -> Ring {
  Ring { station, gap: @arrivals.gap(), tolerance: @tolerance }
}

// When the source began, going by the marks. The fast wave is on its way for a quarter of the gap.
pub fn Pick.began_at(self) -> Int { @arrivals.fast - @arrivals.gap() / 4 }

// Both marks may even be off, if together they're off by no more than the tolerance.
pub proof fn a_correct_pick_keeps_the_source(pick: Pick, source: Source, station: Square) {
  require seismogram.arrivals(source, station) is some(truth)
    and (pick.arrivals.fast - truth.fast).abs() + (pick.arrivals.slow - truth.slow).abs()
      <= pick.tolerance

  claim waves.is_within_tolerance(pick.ring(station), source.square)

  waves.a_ring_agrees_with_the_paper(pick.ring(station), source.square)
}

pub type Stage = blank | picked(Pick) | published(Pick)

pub fn Stage.description(self) -> Str {
  match self {
    :blank => "to pick"
    :picked(_) => "to publish"
    :published(_) => "done"
  }
}

pub data Trace { station: Square, stage: Stage = :blank }

pub data Sheet { traces: List<Trace> }

pub fn Sheet.new(stations: [Square]) -> Sheet {
  Sheet { traces: stations.map(station => Trace { station }) }
}

fn Sheet.position_of(self, station: Square) -> Size {
  @traces.find_where(trace => trace.station == station) else fail Refusal.no_trace(station)
}

// A new pick replaces an earlier one, until that's published.
pub fn Sheet.pick(edit self, station: Square, pick: Pick) -> Trace {
  edit trace = @traces[@position_of(station)]
  if trace.stage is :published(_) { fail Refusal.already_published(station) }
  trace.stage = :picked(pick)
  trace
}

pub fn Sheet.picked_stations(self) -> List<Square> {
  @traces.filter(trace => trace.stage is :picked(_)).map(trace => trace.station)
}

// Returns the ring, for the caller to post on the board.
pub fn Sheet.publish(edit self, station: Square) -> Ring {
  edit trace = @traces[@position_of(station)]
  pick = match trace.stage {
    :blank => fail Refusal.nothing_picked
    :published(_) => fail Refusal.already_published(station)
    :picked(picked) => picked
  }

  trace.stage = :published(pick)
  pick.ring(station)
}
