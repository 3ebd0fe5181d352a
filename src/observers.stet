// A player's account, with their stations, their prediction and their points.
import codec
import sha256
import server/store
import ./island { Square }
import ./refusal { Refusal }
import ./scoring

pub const max_stations = 3
pub const max_predicted = 40

// Other players see a name, so it can't hold anything that would disturb their screens.
pub type Name = Text where is_name(it)

fn is_name(text: Str) -> Bool {
  2 <= text.size <= 16
    and text[0] is 'a'..='z'
    and text.bytes.all(byte => byte is 'a'..='z' | '0'..='9' | '_')
}

pub data SeasonResult { prediction: List<Square> = [], points: Int = 0 }

pub type Observer {
  pub readonly key_hash: [u8; 32],
  pub readonly stations: List<Square> = [],
  pub readonly prediction: Set<Square> = Set(),
  pub readonly season_points: Int = 0,
  pub readonly total_points: Int = 0,
  pub readonly last_season: SeasonResult = SeasonResult {},
} where stations.size <= max_stations and prediction.size <= max_predicted
  // Two stations on one square would let an observer be paid twice for one trace.
  claim every station in @stations { @stations.count(other => other == station) == 1 }

pub Observer is store.Row

// What anyone may know about an observer.
pub data Profile { name: Name, stations: List<Square>, season_points: Int, total_points: Int }

pub fn Observer.profile(self, name: Name) -> Profile {
  Profile { name, stations: @stations, season_points: @season_points, total_points: @total_points }
}

pub fn Observer.new(key: Str) -> Observer { Observer { key_hash: sha256.sha256(key) } }

// A key is too long to guess, so a fast hash is enough to store it by.
pub fn new_key() -> Text { codec.hex(Random.bytes(16)) }

pub fn Observer.has_key(self, key: Str) -> Bool {
  sha256.constant_time_eq(@key_hash, sha256.sha256(key))
}

pub fn Observer.plant(edit self, square: Square) {
  if not square.is_land() { fail Refusal.at_sea(square) }
  if @stations.has(square) { fail Refusal.already_planted(square) }
  if @stations.size >= max_stations { fail Refusal.no_spare_station }
  @stations.push(square)
}

pub fn Observer.lift(edit self, square: Square) {
  if not @stations.has(square) { fail Refusal.no_station(square) }
  @stations.retain(station => station != square)
}

pub fn Observer.predict(edit self, squares: [Square]) {
  if squares.first_where(square => not square.is_land()) is some(wet) { fail Refusal.at_sea(wet) }
  extended = @prediction.union(Set.of(squares))
  if extended.size > max_predicted { fail Refusal.prediction_too_large }
  @prediction = extended
}

pub fn Observer.erase(edit self, squares: [Square]) {
  @prediction.retain(square => not squares.has(square))
}

pub fn Observer.award(edit self, points: Int) {
  @season_points += points
  @total_points += points
}

pub spec fn Observer.prediction_worth(self, faults: [Square]) -> Int {
  @prediction.keys().sum(square => scoring.square_worth(square, faults))
}

pub fn Observer.end_season(edit self, faults: [Square]) {
  // A prediction is used up as it's paid, so it can't be paid again.
  claim @total_points == old @total_points + (old self).prediction_worth(faults)
  claim @last_season.points == old @season_points + (old self).prediction_worth(faults)
  claim @prediction.is_empty() and @season_points == 0

  prediction = @prediction.keys()
  @award(scoring.prediction_points(prediction, faults))
  @last_season = SeasonResult { prediction, points: @season_points }
  @prediction = Set()
  @season_points = 0
}
