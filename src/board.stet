// The public board, which holds the published readings and nothing else.
import server/store
import ./calendar { TremorNumber }
import ./island { Square }
import ./locate { Reading }
import ./observers { Name }
import ./waves { Ring }

pub type Key = (TremorNumber, Int)

pub data Indexes { trace: store.Index<(TremorNumber, Name, Int, Int)> }

pub Indexes is store.Indexes<Key, Reading> {
  // The store refuses a second reading of one trace.
  fn add_keys(edit self, key: Key, reading: Reading) {
    Square { column, row } = reading.ring.station
    @trace.add_unique((key.0, reading.observer, column, row))
  }
}

pub type Board {
  pub readonly readings: store.Table<Key, Reading, store.InMemory, Indexes> = store.Table(),
}

pub Board is store.Tables

pub fn Board.new() -> Board { Board {} }

pub fn Board.post(edit self, tremor: TremorNumber, observer: Name, ring: Ring) -> Reading {
  reading = Reading { number: @readings.count_under(tremor) + 1, observer, ring }
  @readings.insert((tremor, reading.number), reading)
  reading
}

pub fn Board.readings_of(self, tremor: TremorNumber) -> List<Reading> {
  claim every reading: Reading {
    result.has(reading) == any number: Int { @readings.row((tremor, number)) == some(reading) }
  }

  claim result.size == @readings.count_in(:under(tremor))

  rows = @readings.all().under(tremor).to_list()
  prove every ((_, number), reading) in rows { @readings.row((tremor, number)) == some(reading) }
  rows.map(((_, reading)) => reading)
}

pub fn Board.readings_by(self, tremor: TremorNumber, observer: Name) -> List<Reading> {
  @readings.all_by(it => it.trace).under((tremor, observer)).values()
}

pub fn Board.forget(edit self, tremor: TremorNumber) { _ = @readings.remove_range(:under(tremor)) }
