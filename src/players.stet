// A player's name, key and purse.
import codec
import sha256

pub const starting_coins = 10_000

pub type Coins = Int where it >= 0

// Everyone sees a name, so it can't hold anything that would pass for the yard's own words.
pub type Name = Text
  where 1 <= it.size <= 16
    and it.bytes.all(byte => byte is 'a'..='z' | '0'..='9')
    and it != "dealer"

// The server plays the dealer, who sells the boulders and the lamp oil.
pub type Trader = dealer | player(Name)

pub fn Trader.label(self) -> Text {
  if self is :player(name) { name } else { "dealer" }
}

pub type KeyHash = [u8; 32]

// `receipts` has the latest few, so that a player can see what happened while they were away.
pub data Player { key_hash: KeyHash, coins: Coins, receipts: List<Text> = [] }

// The yard makes up the keys, so that nobody sends a password of their own over plain TCP.
pub fn new_key() -> Text { codec.hex(Random.bytes(16)) }

pub fn hash_key(key: Str) -> KeyHash { sha256.sha256(key) }

pub fn Player.has_key(self, key: Str) -> Bool { sha256.constant_time_eq(@key_hash, hash_key(key)) }
