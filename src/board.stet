// The public board, which holds the published readings and nothing else.
import server/store
import ./calendar { TremorNumber }
import ./island { Square }
import ./locate { Reading }
import ./observers { Name }
import ./old_islands
import ./parts { Part }
import ./waves { Ring }

pub type Key = (Part, Int)

pub data Indexes { trace: store.Index<(Part, Name, Int, Int)> }

pub Indexes is store.Indexes<Key, Reading> {
  // The store refuses a second reading of one part from one trace.
  fn add_keys(edit self, key: Key, reading: Reading) {
    Square { column, row } = reading.ring.station
    @trace.add_unique((key.0, reading.observer, column, row))
  }
}

pub type Board {
  pub readonly readings: store.Table<Key, Reading, store.InMemory, Indexes> = store.Table(),
}

// The key's version is only for old islands. See old_islands.stet.
pub Board is store.Tables {
  readings as store.key_version(2, by: old_islands.in_main_part)
}

pub fn Board.new() -> Board { Board {} }

pub fn Board.post(edit self, part: Part, observer: Name, ring: Ring) -> Reading {
  reading = Reading { number: @readings.count_under(part) + 1, observer, ring }
  @readings.insert((part, reading.number), reading)
  reading
}

pub fn Board.readings_of(self, part: Part) -> List<Reading> {
  claim every reading: Reading {
    result.has(reading) == any number: Int { @readings.row((part, number)) == some(reading) }
  }

  claim result.size == @readings.count_in(:under(part))

  rows = @readings.all().under(part).to_list()
  prove every ((_, number), reading) in rows { @readings.row((part, number)) == some(reading) }
  rows.map(((_, reading)) => reading)
}

pub fn Board.readings_by(self, part: Part, observer: Name) -> List<Reading> {
  @readings.all_by(it => it.trace).under((part, observer)).values()
}

pub fn Board.forget(edit self, tremor: TremorNumber) {
  _ = @readings.remove_range(:under(parts.main_of(tremor)))
  _ = @readings.remove_range(:under(parts.second_of(tremor)))
}
