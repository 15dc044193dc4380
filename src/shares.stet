// Who owns a piece, and how its proceeds are divided.
import server/store
import ./players { Coins, Trader }

pub const per_piece = 100

// Carvers pay in strings of coins. A string has one coin for each share, so nothing is ever
// rounded.
pub const coins_per_string = 100

pub type Register { pub readonly holdings: Map<Trader, Int> }
  claim every _, count in @holdings { 1 <= count <= per_piece }
  claim @holdings.values().sum() == per_piece

pub Register is store.Row, Equal

pub fn Register.new() -> Register {
  var holdings = Map<Trader, Int>()
  holdings[:dealer] = per_piece
  Register { holdings }
}

pub fn Register.held_by(self, holder: Trader) -> Int { @holdings.get(holder) else 0 }

pub fn Register.move_shares(edit self, from: Trader, to: Trader, count: Int) {
  require from != to and 1 <= count <= @held_by(from)

  claim @held_by(from) == old @held_by(from) - count and @held_by(to) == old @held_by(to) + count
  claim every other: Trader {
    other == from or other == to or @held_by(other) == (old self).held_by(other)
  }

  (kept, received) = (@held_by(from) - count, @held_by(to) + count)
  if kept == 0 { _ = @holdings.swap_remove(from) } else { @holdings[from] = kept }
  @holdings[to] = received
}

pub data Payout { holder: Trader, coins: Coins }

pub fn Register.divide(self, strings: Size) -> List<Payout> {
  // The payouts add up to what was paid, and each is exactly its holder's fraction of that.
  claim result.sum(payout => payout.coins) == strings * coins_per_string
  claim result.map(payout => payout.holder) == @holdings.keys()
  claim every payout in result {
    payout.coins * per_piece == strings * coins_per_string * @held_by(payout.holder)
  }

  @holdings.map((holder, count) => Payout { holder, coins: strings * count })
}
