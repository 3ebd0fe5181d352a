// A player's account.
import codec
import sha256
import server/store

// Other players see a name, so it can't hold anything that would disturb their screens.
pub type Name = Text where is_name(it)

fn is_name(text: Str) -> Bool {
  2 <= text.size <= 16
    and text[0] is 'a'..='z'
    and text.bytes.all(byte => byte is 'a'..='z' | '0'..='9' | '_')
}

pub type Observer { pub readonly key_hash: [u8; 32] }

pub Observer is store.Row

pub fn Observer.new(key: Str) -> Observer { Observer { key_hash: sha256.sha256(key) } }

// A key is too long to guess, so a fast hash is enough to store it by.
pub fn new_key() -> Text { codec.hex(Random.bytes(16)) }

pub fn Observer.has_key(self, key: Str) -> Bool {
  sha256.constant_time_eq(@key_hash, sha256.sha256(key))
}
