// An observer's private record of one tremor, with a trace for each station that stood at the time.
import ./island { Square }

pub data Trace { station: Square }

pub data Sheet { traces: List<Trace> }

pub fn Sheet.new(stations: [Square]) -> Sheet {
  Sheet { traces: stations.map(station => Trace { station }) }
}
