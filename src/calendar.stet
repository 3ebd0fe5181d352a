// The island's time is counted in tremors, which are numbered from 1. `latest` is the number of the
// newest one, or 0 before the first.
must only panic explicitly

pub const tremors_per_season = 20
pub const max_open_tremors = 4
pub const kept_tremors = 2 * tremors_per_season

// At ten tremors a second, this would last for 3,000 years.
pub type TremorNumber = Int where 0 <= it <= 1_000_000_000_000

pub fn season_of(tremor: TremorNumber) -> Int { max(tremor - 1, 0) / tremors_per_season + 1 }

pub fn first_of_season(latest: TremorNumber) -> Int {
  (season_of(latest) - 1) * tremors_per_season + 1
}

pub fn tremors_left_in_season(latest: TremorNumber) -> Int {
  season_of(latest) * tremors_per_season - latest
}

// Readings are taken only while a tremor is open. A season's end closes them all.
pub fn is_open(tremor: TremorNumber, latest: TremorNumber) -> Bool {
  first_of_season(latest) <= tremor <= latest and latest - tremor < max_open_tremors
}

pub fn season_so_far(latest: TremorNumber) -> List<TremorNumber> {
  var tremors = List<TremorNumber>()
  for tremor in first_of_season(latest)..=latest { tremors.push(tremor) }
  tremors
}

pub fn open_tremors(latest: TremorNumber) -> List<TremorNumber> {
  season_so_far(latest).filter(tremor => is_open(tremor, latest))
}

// The tremors that were open at one time, and are closed at a later one.
pub fn closed_between(earlier: TremorNumber, later: TremorNumber) -> List<TremorNumber> {
  open_tremors(earlier).filter(tremor => not is_open(tremor, later))
}

// Readings are paid as their tremor closes, so one that opened again would be paid twice.
pub proof fn a_closed_tremor_stays_closed(
  tremor: TremorNumber,
  now: TremorNumber,
  later: TremorNumber,
) {
  require tremor <= now <= later, not is_open(tremor, now)

  claim not is_open(tremor, later)
}
