// A player's account, with their stations and their points.
import codec
import sha256
import server/store
import ./island { Square }
import ./refusal { Refusal }

pub const max_stations = 3

// Other players see a name, so it can't hold anything that would disturb their screens.
pub type Name = Text where is_name(it)

fn is_name(text: Str) -> Bool {
  2 <= text.size <= 16
    and text[0] is 'a'..='z'
    and text.bytes.all(byte => byte is 'a'..='z' | '0'..='9' | '_')
}

pub type Observer {
  pub readonly key_hash: [u8; 32],
  pub readonly stations: List<Square> = [],
  pub readonly season_points: Int = 0,
  pub readonly total_points: Int = 0,
} where stations.size <= max_stations
  // Two stations on one square would let an observer be paid twice for one trace.
  claim every station in @stations { @stations.count(other => other == station) == 1 }

pub Observer is store.Row

pub fn Observer.new(key: Str) -> Observer { Observer { key_hash: sha256.sha256(key) } }

// A key is too long to guess, so a fast hash is enough to store it by.
pub fn new_key() -> Text { codec.hex(Random.bytes(16)) }

pub fn Observer.has_key(self, key: Str) -> Bool {
  sha256.constant_time_eq(@key_hash, sha256.sha256(key))
}

pub fn Observer.plant(edit self, square: Square) {
  if not square.is_land() { fail Refusal.at_sea(square) }
  if @stations.has(square) { fail Refusal.already_planted(square) }
  if @stations.size >= max_stations { fail Refusal.no_spare_station }
  @stations.push(square)
}

pub fn Observer.lift(edit self, square: Square) {
  if not @stations.has(square) { fail Refusal.no_station(square) }
  @stations.retain(station => station != square)
}

pub fn Observer.award(edit self, points: Int) {
  @season_points += points
  @total_points += points
}

pub fn Observer.begin_season(edit self) { @season_points = 0 }
