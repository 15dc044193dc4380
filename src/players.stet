// A player's name, key and purse.
import codec
import sha256
import server/store

pub const starting_coins = 10_000
const max_receipts_of_kind = 10

pub type Coins = Int where it >= 0

// Everyone sees a name, so it can't hold anything that would pass for the yard's own words.
pub type Name = Text
  where 1 <= it.size <= 16
    and it.bytes.all(byte => byte is 'a'..='z' | '0'..='9')
    and it != "dealer"

// The server plays the dealer, who sells the boulders and the lamp oil.
pub type Trader = dealer | player(Name)

pub fn Trader.label(self) -> Text {
  if self is :player(name) { name } else { "dealer" }
}

pub type KeyHash = [u8; 32]

// Anyone can send a gift unasked, so those that a player receives are counted apart.
pub type ReceiptKind = gift_received | other

pub data Receipt { kind: ReceiptKind, text: Text }

pub Receipt is store.Row {
  version = 2
  fn upgrade(take old: Text) -> Receipt { Receipt { kind: :other, text: old } }
}

// `receipts` has the latest few of each kind, oldest first, so that a player can see what happened
// while they were away.
pub data Player { key_hash: KeyHash, coins: Coins, receipts: List<Receipt> = [] }

pub spec fn of_kind(receipts: [Receipt], kind: ReceiptKind) -> [Receipt] {
  receipts.filter(receipt => receipt.kind == kind)
}

pub fn Player.keep(edit self, receipt: Receipt) {
  claim every kind: ReceiptKind {
    kind == receipt.kind or of_kind(@receipts, kind) == of_kind(old @receipts, kind)
  }

  @receipts.push(receipt)
  if @receipts.count(kept => kept.kind == receipt.kind) > max_receipts_of_kind
      and @receipts.find_where(kept => kept.kind == receipt.kind) is some(oldest) {
    proof removal_spares_other_kinds(@receipts, oldest)
    _ = @receipts.remove(oldest)
  }
}

proof fn removal_spares_other_kinds(receipts: [Receipt], at: Int) {
  require 0 <= at < receipts.size

  claim every kind: ReceiptKind {
    kind == receipts[at].kind
      or of_kind(receipts[..at] + receipts[at + 1..], kind) == of_kind(receipts, kind)
  }
}

// The yard makes up the keys, so that nobody sends a password of their own over plain TCP.
pub fn new_key() -> Text { codec.hex(Random.bytes(16)) }

pub fn hash_key(key: Str) -> KeyHash { sha256.sha256(key) }

pub fn Player.has_key(self, key: Str) -> Bool { sha256.constant_time_eq(@key_hash, hash_key(key)) }
