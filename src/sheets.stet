// An observer's private record of one tremor, with a trace for each station that stood at the time.
import server/store
import ./geology { Source }
import ./island { Square }
import ./parts { Rank }
import ./refusal { Refusal }
import ./seismogram { Arrivals }
import ./waves { Ring, Tolerance }

pub data Pick { arrivals: Arrivals, tolerance: Tolerance }

pub fn Pick.ring(self, station: Square) -> Ring {
  Ring { station, gap: @arrivals.gap(), tolerance: @tolerance }
}

// When the source began, going by the marks. The fast wave is on its way for a quarter of the gap.
pub fn Pick.began_at(self) -> Int { @arrivals.fast - @arrivals.gap() / 4 }

// Both marks may even be off, if together they're off by no more than the tolerance.
pub proof fn a_correct_pick_keeps_the_source(pick: Pick, source: Source, station: Square) {
  require seismogram.arrivals(source, station) is some(truth)
    and (pick.arrivals.fast - truth.fast).abs() + (pick.arrivals.slow - truth.slow).abs()
      <= pick.tolerance

  claim waves.is_within_tolerance(pick.ring(station), source.square)

  waves.a_ring_agrees_with_the_paper(pick.ring(station), source.square)
}

pub type Stage = blank | picked(Pick) | published(Pick)

pub fn Stage.marks(self) -> Arrivals? {
  :picked(pick) | :published(pick) = self else return none
  pick.arrivals
}

pub fn Stage.description(self) -> Str {
  match self {
    :blank => "to pick"
    :picked(_) => "to publish"
    :published(_) => "done"
  }
}

// A trace has a stage for each of the tremor's parts.
pub data Trace { station: Square, main: Stage = :blank, second: Stage = :blank }

// Old islands saved `main` under this name, from when it was the only stage. See old_islands.stet.
pub Trace is store.Row { main as "stage" }

pub fn Trace.stage(self, rank: Rank) -> Stage {
  if rank == parts.main_rank { @main } else { @second }
}

fn Trace.set_stage(edit self, rank: Rank, stage: Stage) {
  if rank == parts.main_rank { @main = stage } else { @second = stage }
}

pub data Sheet { traces: List<Trace> }

pub fn Sheet.new(stations: [Square]) -> Sheet {
  Sheet { traces: stations.map(station => Trace { station }) }
}

pub spec fn Sheet.has_the_same_picks(self, other: Sheet, rank: Rank) -> Bool {
  @traces.size == other.traces.size and every at, trace in @traces {
    trace.station == other.traces[at].station and trace.stage(rank) == other.traces[at].stage(rank)
  }
}

fn Sheet.position_of(self, station: Square) -> Size {
  @traces.find_where(trace => trace.station == station) else fail Refusal.no_trace(station)
}

// A new pick replaces an earlier one, until that's published.
pub fn Sheet.pick(edit self, rank: Rank, station: Square, pick: Pick) -> Trace {
  edit trace = @traces[@position_of(station)]
  if trace.stage(rank) is :published(_) { fail Refusal.already_published(station) }
  trace.set_stage(rank, :picked(pick))
  trace
}

pub fn Sheet.picked_stations(self, rank: Rank) -> List<Square> {
  @traces.filter(trace => trace.stage(rank) is :picked(_)).map(trace => trace.station)
}

// Returns the ring, for the caller to post on the board.
pub fn Sheet.publish(edit self, rank: Rank, station: Square) -> Ring {
  edit trace = @traces[@position_of(station)]
  pick = match trace.stage(rank) {
    :blank => fail Refusal.nothing_picked
    :published(_) => fail Refusal.already_published(station)
    :picked(picked) => picked
  }

  trace.set_stage(rank, :published(pick))
  pick.ring(station)
}
