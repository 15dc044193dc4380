// The checks that run before any change is saved. Each compares the yard before and after, and
// takes nothing on trust from the code that changed it.
import ./carvers
import ./pieces { Piece }
import ./players { Trader }
import ./shares
import ./state { Books, State }

// The purses have gained just what the books say was granted, paid or won.
pub fn coins_add_up(before: State, after: State) -> Bool {
  after.players.total_change(before.players, player => player.coins)
    == owed_to_players(after.books) - owed_to_players(before.books)
}

fn owed_to_players(books: Books) -> i128 {
  i128(books.granted) + books.paid_by_carvers - books.dealer_profit
}

// No player has been removed, or given another key.
pub fn keys_are_kept(before: State, after: State) -> Bool {
  after.players.all_changes(before.players, (_, was, now) => {
    was is none or now?.key_hash == was?.key_hash
  })
}

pub fn interiors_are_fixed(before: State, after: State) -> Bool {
  after.boulders.all_changes(before.boulders, (_, was, now) => {
    if was is some(earlier) and now is some(later) {
      later.has_same_interior(earlier)
    } else {
      true
    }
  })
}

// ## Pieces that have gone

// Each piece that has gone has left two halves with the same owners, or no stone at all.
pub fn carries_shares_over(before: State, after: State) -> Bool {
  pieces_gone(before, after).all(whole => match remains(after, whole) {
    [] => true
    [lower, upper] => is_part(lower, whole)
      and is_part(upper, whole)
      and not lower.region.overlaps(upper.region)
      and lower.region.volume() + upper.region.volume() == whole.region.volume()
    else => false
  })
}

// The carvers have paid for just the pieces that left no stone, and each holder has had just their
// part. A change that carves a piece can't move coins for any other reason.
pub fn pays_holders(before: State, after: State) -> Bool {
  carved = pieces_gone(before, after).filter(piece => remains(after, piece).is_empty())
  paid = after.books.paid_by_carvers - before.books.paid_by_carvers
  if carved.is_empty() { return paid == 0 }

  var due = Map<Trader, Int>(), proceeds = 0
  for piece in carved {
    strings = carvers.proceeds(carvers.auction(before.boulder(piece.boulder), piece.region))
    proceeds += strings * shares.coins_per_string
    for holder, count in piece.market.register.holdings {
      due.get_or_insert(holder, 0) += strings * count
    }
  }

  paid == proceeds
    and due.all((holder, coins) => balance(after, holder) - balance(before, holder) == coins)
    and after.players.all_changes(before.players, (name, was, now) => {
      due.has(:player(name)) or now?.coins == was?.coins
    })
}

fn pieces_gone(before: State, after: State) -> List<Piece> {
  before.pieces.all()
    .keys()
    .filter(id => not after.pieces.has(id))
    .filter_map(id => before.pieces.get(id))
}

fn remains(state: State, whole: Piece) -> List<Piece> {
  state.pieces.all()
    .values()
    .filter(piece => piece.boulder == whole.boulder and piece.region.overlaps(whole.region))
}

fn is_part(part: Piece, whole: Piece) -> Bool {
  whole.region.contains(part.region.low)
    and whole.region.contains(part.region.high)
    and part.market.register == whole.market.register
}

fn balance(state: State, trader: Trader) -> Int {
  match trader {
    :dealer => state.books.dealer_profit
    :player(name) => state.player(name).coins
  }
}
