// Every tremor has two parts, whether or not it had a second quake, so naming one tells nothing.
must only panic explicitly

import bytes { Bytes }
import ./calendar { TremorNumber }

// A source's place in the order that a tremor's sources began. Saved keys hold this number.
pub type Rank = Int where 0 <= it <= 1

pub const main_rank: Rank = 0
pub const second_rank: Rank = 1

pub fn other_rank(rank: Rank) -> Rank {
  claim result != rank

  if rank == main_rank { second_rank } else { main_rank }
}

// Players write tremor 7's parts as 7 and 7b.
pub data Part { tremor: TremorNumber, rank: Rank }

pub Part is Ordered

pub Part is Bytes

pub Part is Shown {
  fn text(self) -> Text { "{@tremor}{suffix(@rank)}" }
}

pub fn suffix(rank: Rank) -> Str {
  if rank == main_rank { "" } else { "b" }
}

pub fn main_of(tremor: TremorNumber) -> Part { Part { tremor, rank: main_rank } }

pub fn second_of(tremor: TremorNumber) -> Part { Part { tremor, rank: second_rank } }

// The main part comes first.
pub fn both_of(tremor: TremorNumber) -> List<Part> { [main_of(tremor), second_of(tremor)] }
