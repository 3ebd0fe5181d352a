// All that keeps an island from an older build opening. None of it applies to a new island.
//
// From before tremors had parts:
// - A tremor is upgraded from `TremorV1`, and marked `predates_parts`, by a line in geology.stet.
// - Such a tremor keeps the rule that it was read under. `scoring.judge` asks
//   `forgives_the_wrong_part`, and its claims use `is_sound_by_the_old_rule`.
// - A reading's key is converted by `in_main_part`, which a line in board.stet names.
// - A trace had a single stage. A line in sheets.stet keeps its saved name, "stage", for the main
//   one, and the second one starts blank.
// Those three lines can't move here, since each has to be in its own type's module.
//
// The rest needs no code. With no saved wait, a fresh one begins. With no `State.shares`, each
// address counts from nothing. Readings from when rings were narrower are shown as today's rings
// judge them, and the points that were paid for them stay.
//
// saved/ has the history of the saved types, and test/old_island.py opens a real old island.
must only panic explicitly

import server/store
import ./board { Key }
import ./calendar { TremorNumber }
import ./geology { Source, Tremor }
import ./parts { Rank }
import ./scoring
import ./waves { Ring }

pub data TremorV1 { sources: List<Source>, noise_seed: u64 }

pub TremorV1 is store.Row

pub fn TremorV1.upgraded(self) -> Tremor {
  Tremor { sources: @sources, noise_seed: @noise_seed, predates_parts: true }
}

// What was published before tremors had parts belongs to the main one.
pub fn in_main_part(old: (TremorNumber, Int)) -> Key? { (parts.main_of(old.0), old.1) }

// An old tremor's main reading may fit the second quake instead.
pub spec fn is_sound_by_the_old_rule(ring: Ring, rank: Rank, tremor: Tremor) -> Bool {
  tremor.predates_parts
    and rank == parts.main_rank
    and scoring.fits_source(ring, parts.second_rank, tremor)
}

pub fn forgives_the_wrong_part(rank: Rank, tremor: Tremor) -> Bool {
  tremor.predates_parts and rank == parts.main_rank
}

// Before there were parts, a reading was sound if it fit any source, and was otherwise missed.
pub proof fn an_old_judgment_stands(ring: Ring, tremor: Tremor) {
  require tremor.predates_parts and tremor.sources.size <= 2

  spec was_sound = any source in tremor.sources { waves.is_within_tolerance(ring, source.square) }
  claim scoring.judge(ring, parts.main_rank, tremor) == if was_sound { :sound } else { :missed }
}
