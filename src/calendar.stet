// The island's time is counted in tremors, which are numbered from 1. `latest` is the number of the
// newest one, or 0 before the first.
must only panic explicitly

pub const tremors_per_season = 20
pub const max_open_tremors = 4
pub const kept_tremors = 2 * tremors_per_season

// At ten tremors a second, this would last for 3,000 years.
pub type TremorNumber = Int where 0 <= it <= 1_000_000_000_000

pub fn season_of(tremor: TremorNumber) -> Int { max(tremor - 1, 0) / tremors_per_season + 1 }

pub fn first_of_season(latest: TremorNumber) -> Int {
  (season_of(latest) - 1) * tremors_per_season + 1
}

pub fn tremors_left_in_season(latest: TremorNumber) -> Int {
  season_of(latest) * tremors_per_season - latest
}

// Readings are taken only while a tremor is open. A season's end closes them all.
pub fn is_open(tremor: TremorNumber, latest: TremorNumber) -> Bool {
  first_of_season(latest) <= tremor <= latest and latest - tremor < max_open_tremors
}

pub fn season_so_far(latest: TremorNumber) -> List<TremorNumber> {
  claim result == range_list(first_of_season(latest), latest + 1)

  var tremors = List<TremorNumber>()
  for tremor in first_of_season(latest)..=latest { tremors.push(tremor) }
  tremors
}

pub fn open_tremors(latest: TremorNumber) -> List<TremorNumber> {
  claim result == range_list(max(first_of_season(latest), latest - 3), latest + 1)

  spec first = first_of_season(latest)
  spec oldest = max(first, latest - 3)
  prove range_list(first, latest + 1) == range_list(first, oldest) + range_list(oldest, latest + 1)
  season_so_far(latest).filter(tremor => is_open(tremor, latest))
}

// The next tremor closes the one that's four before it, or at a season's end, the last four.
pub spec fn closed_by_next(latest: TremorNumber) -> [TremorNumber] {
  if latest > 0 and latest % 20 == 0 { return [latest - 3, latest - 2, latest - 1, latest] }
  if latest % 20 >= 4 { [latest - 3] } else { [] }
}

// The tremors that were open at one time, and are closed at a later one.
pub fn closed_between(earlier: TremorNumber, later: TremorNumber) -> List<TremorNumber> {
  claim if later == earlier + 1 { result == closed_by_next(earlier) }

  prove if earlier % 20 >= 4 or (earlier > 0 and earlier % 20 == 0) {
    open_tremors(earlier) == [earlier - 3, earlier - 2, earlier - 1, earlier]
  }

  open_tremors(earlier).filter(tremor => not is_open(tremor, later))
}

// Readings are paid as their tremor closes, so one that opened again would be paid twice.
pub proof fn a_closed_tremor_stays_closed(
  tremor: TremorNumber,
  now: TremorNumber,
  later: TremorNumber,
) {
  require tremor <= now <= later, not is_open(tremor, now)

  claim not is_open(tremor, later)
}

// Each tremor is closed by one of the four that follow it, and by no other, so it's paid once.
pub proof fn each_tremor_closes_once(tremor: TremorNumber, latest: TremorNumber) {
  require tremor >= 1

  // It's open until three more have come, or its season ends.
  spec last_open = min(tremor + 3, (tremor + 19) / 20 * 20)
  claim closed_by_next(latest).count_of(tremor) == if latest == last_open { 1 } else { 0 }
  claim is_open(tremor, latest) == (tremor <= latest <= last_open)
}
