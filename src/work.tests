import ./helpers { crowd, heard, pass_beats, play, random_command, receipts, yard_with }
import ./market { Order }
import ./players { Name }

test "a boulder arrives at once, and another every 15 beats" {
  var state = State.new()
  pass_beats(edit state, 15)
  expect state.boulders.size() == 1
  pass_beats(edit state, 1)
  expect state.boulders.size() == 2
}

test "a boulder waits while three are in the yard, and arrives as soon as one has gone" {
  var state = State.new()
  for _ in 0..3 { receive_boulder(edit state, :river, Interior.of_rock()) }

  pass_beats(edit state, 32)
  expect state.boulders_made == 3
  pass_beats(edit state, 1)
  expect state.boulders_made == 4
}

test "the saw follows the vote, and exposes its cut a stroke at a time" {
  var state = yard_with([("b2/1-c2/2", :green), ("c3/4", :imperial), ("a4/1-h4/4", :crack)])
  for line in ["buy 1 1 at 300", "saw 1 after column b"] { _ = play(edit state, "ann", line) }

  pass_beats(edit state, 9 + 2)
  drawn = play(edit state, "bo", "look 1")
  expect drawn.contains("\n2 ? O O ? ? ? ? ?") and drawn.contains("\n3 ? ? ? ? ? ? ? ?")
  expect play(edit state, "ann", "saw 1 after row 3") fails :voting_closed

  pass_beats(edit state, 5)
  expect heard(state.news, 0, "ann").trim_end() == """
    * #1 goes to the saw, for a cut after column b.
    * #1 stroke 1/6   b1/1-b1/4 .... | .... c1/1-c1/4
    * #1 stroke 2/6   b2/1-b2/4 OO.. | OO.. c2/1-c2/4   A streak of green!
    * #1 stroke 3/6   b3/1-b3/4 .... | ...@ c3/1-c3/4   IMPERIAL GREEN!
    * #1 stroke 4/6   b4/1-b4/4 //// | //// c4/1-c4/4   The blade grates on a crack.
    * #1 stroke 5/6   b5/1-b5/4 .... | .... c5/1-c5/4
    * #1 stroke 6/6   b6/1-b6/4 .... | .... c6/1-c6/4
    * #1 falls open into #2 (a1/1-b6/4) and #3 (c1/1-h6/4).
    """
}

test "shares bought up to the last stroke carry over to both halves, and orders lapse" {
  var state = yard_with([("d1/1-d3/4", :green)])
  _ = play(edit state, "ann", "buy 1 3 at 300")
  pass_beats(edit state, 9 + 6)
  _ = play(edit state, "ann", "buy 1 4 at 300")
  _ = play(edit state, "bo", "buy 1 100 at 100")

  pass_beats(edit state, 1)
  expect play(edit state, "ann", "yard") == """
    piece  skin   size   bid  ask  yours  now
    #2     river  4x6x4  152  187  7      vote closes within 60s
    #3     river  4x6x4  44   55   7      vote closes within 60s
    """
  expect state.promised_by("bo") == 0
  expect receipts(edit state, "bo") == ["#1 is gone, so your order to buy 100 at 100 has lapsed."]
  expect play(edit state, "ann", "sell 1 1 at 1") fails :no_such_piece
}

test "what a lamp showed of a piece is still drawn in both halves" {
  var state = yard_with([("a1/1", :imperial), ("h1/1", :green)])
  for spot in ["a1/1", "h1/1"] { _ = play(edit state, "ann", "lamp 1 {spot}") }

  pass_beats(edit state, 16)
  expect play(edit state, "ann", "look 2").contains("\n1 @ . . . ")
  expect play(edit state, "ann", "look 3").contains("\n1 . . . O ")
}

test "a player who sells out loses their vote" {
  var state = yard_with([])
  for line in ["buy 1 1 at 300", "saw 1 after row 2"] { _ = play(edit state, "ann", line) }
  expect play(edit state, "bo", "look 1").ends_with("As it stands: saw after row 2")

  _ = play(edit state, "ann", "sell 1 1 at 1")
  expect play(edit state, "bo", "look 1").ends_with("Votes: none\nAs it stands: saw after column d")
}

test "a vote on the whole isn't carried over to a half that it wouldn't fit" {
  var state = yard_with([])
  for line in ["buy 1 1 at 300", "saw 1 after column b"] { _ = play(edit state, "ann", line) }

  pass_beats(edit state, 16)
  expect play(edit state, "ann", "look 2").ends_with("Votes: none\nAs it stands: carve")
  expect play(edit state, "ann", "saw {each(2, 3)} after column b") fails :bad_cut
}

test "left to the foreman, a boulder is quartered and carved, and its holders are paid" {
  var state = yard_with([("a1/1-c2/2", :green), ("d3/4", :pale)])
  for line in ["buy 1 7 at 300", "lamp 1 a1/1"] { _ = play(edit state, "ann", line) }
  before = copy state

  pass_beats(edit state, 33)
  expect state.books.paid_by_carvers == 10_900
  expect state.player("ann").coins - before.player("ann").coins == 763
  expect state.books.dealer_profit - before.books.dealer_profit == 10_900 - 763
  expect state.pieces.size() == 0 and state.boulders.size() == 0
  expect heard(state.news, 0, "ann").contains("""
    * #4 goes to the carvers, who pay 10900 (statue, bead).
    *     layer 1     layer 2     layer 3     layer 4
    *     a b c d     a b c d     a b c d     a b c d
    *   1 O O O .   1 O O O .   1 . . . .   1 . . . .
    *   2 O O O .   2 O O O .   2 . . . .   2 . . . .
    *   3 . . . .   3 . . . .   3 . . . .   3 . . . o
    *   Master Lu takes a1/1-c2/2 for a statue at 10800, the best of 5 bids.
    *   Little Bao takes d3/4 for a bead at 100, the only bid.
    * #4 pays you 763 for 7 shares.
    * #5 goes to the carvers, who find nothing to bid for.
    """)
}

test "votes can save a block that the foreman would saw through" {
  var unattended = yard_with([("a3/1-c4/2", :green)])
  var attended = copy unattended
  pass_beats(edit unattended, 33)
  expect unattended.books.paid_by_carvers == 2 * (2_400 + 300)

  for line in ["buy 1 1 at 300", "saw 1 after column c"] { _ = play(edit attended, "ann", line) }
  pass_beats(edit attended, 16)
  expect play(edit attended, "ann", "carve 2") == "You vote to carve."
  expect play(edit attended, "ann", "carve 3") fails :too_large_to_carve(72)
  pass_beats(edit attended, 6)
  expect attended.books.paid_by_carvers == 10_800
}

// ## A crowded yard

// There's a holder for each share, and as many bidders as a piece has room for.
const holders: List<Name> = List.filled_by(100, i => "holder{i}")
const bidders: List<Name> = List.filled_by(100, i => "bidder{i}")

test "a holder hears of every payout when a crowd's boulder is carved in sixteenths" {
  set_time_limit(120s)
  var state = yard_with([])
  for name in holders + bidders { state.join(name, players.hash_key(name)) }
  for name in holders { _ = play(edit state, name, "buy 1 1 at 400") }

  for _ in 0..60 {
    if state.pieces.size() == 16 { break }
    for (id, piece) in state.pieces.all().to_list() {
      if piece.stage is :voting(_) and cuts.through_middle(piece.region) is some(cut) {
        _ = play(edit state, holders[0], "saw {id} {cut.label()}")
      }
    }

    pass_beats(edit state, 1)
  }

  for id in state.pieces.all().keys() {
    for name in holders { _ = play(edit state, name, "sell {id} 1 at 999") }
    for name in bidders { _ = play(edit state, name, "buy {id} 1 at 1") }
  }

  pass_beats(edit state, 5)
  since = state.news.end
  pass_beats(edit state, 1)
  expect heard(state.news, since, holders[0]).count("pays you") == 16
}

// As many pieces as the saw can make of this one.
fn smallest_parts(piece: Piece) -> List<Piece> {
  for axis in space.Axis.all {
    for after in 0..axis.size {
      cut = Cut { axis, after }
      if not cut.fits(piece.region) { continue }
      (lower, upper) = piece.split(cut, Chart())
      return smallest_parts(lower) + smallest_parts(upper)
    }
  }

  [piece]
}

fn fill_market(edit piece: Piece) {
  for owner in holders {
    _ = piece.place(Order { owner, side: :buy, count: 1, limit: 400 })
  }

  for owner in holders {
    _ = piece.place(Order { owner, side: :sell, count: 1, limit: 999 })
  }

  for owner in bidders + ["ann"] {
    _ = piece.place(Order { owner, side: :buy, count: 1, limit: 1 })
  }

  expect piece.market.register.held_by(:dealer) == 0 and piece.drop_spare_bid()?.owner == "ann"
}

// It has as many boulders, pieces, holders and orders as the rules allow.
fn fullest_yard() -> State {
  var state = State.new()
  for name in holders + bidders { state.join(name, players.hash_key(name)) }
  for _ in 0..max_boulders {
    boulder = state.add_boulder(helpers.boulder_with([("a1/1-h6/4", :green)]))
    for part in smallest_parts(Piece.uncut(boulder, :river)) {
      var piece = part
      fill_market(edit piece)
      _ = state.add_piece(piece)
    }
  }

  state
}

test "every reader gets all of their news from the busiest beat that there can be" {
  set_time_limit(120s)
  var state = fullest_yard()
  count = state.pieces.size()
  pass_beats(edit state, 6)

  readers: List<(Name?, Int, Int)> = [
    (holders[0], count, count),
    (bidders[0], 0, count),
    (none, 0, 0),
  ]
  for (reader, payouts, lapses) in readers {
    news = heard(state.news, 0, reader)
    expect news.count("goes to the carvers") == count
    expect (news.count("pays you"), news.count("has lapsed")) == (payouts, lapses)
  }
}

// ## Long games

fn expect_orders_are_covered(state: State) {
  var owed = Map<Name, Int>()
  for piece in state.pieces.all().values() {
    for order in piece.market.orders {
      match order.side {
        :buy => owed.get_or_insert(order.owner, 0) += order.count * order.limit
        :sell => expect order.count <= piece.market.register.holdings[:player(order.owner)]
      }
    }
  }

  for name, coins in owed { expect coins <= state.player(name).coins }
}

// Each piece that a beat removes has left two halves with the same owners, or has been paid for.
fn expect_nothing_is_lost(before: State, after: State) {
  var due = Map<Name, Int>(), proceeds = 0
  for (id, gone) in before.pieces.all().to_list() {
    if after.pieces.has(id) { continue }
    halves = after.pieces.all()
      .values()
      .filter(piece => piece.boulder == gone.boulder and piece.region.overlaps(gone.region))
    if halves.is_empty() {
      boulder = before.boulder(gone.boulder)
      coins = 100 * carvers.auction(boulder, gone.region).sum(sale => sale.winner.strings)
      proceeds += coins
      for name in crowd {
        due.get_or_insert(name, 0) += coins * gone.market.register.held_by(:player(name)) / 100
      }
    } else {
      expect halves.size == 2 and halves.sum(half => half.region.volume()) == gone.region.volume()
      expect halves.all(half => half.market.register == gone.market.register)
    }
  }

  expect after.books.paid_by_carvers - before.books.paid_by_carvers == proceeds
  for name in crowd {
    expect after.player(name).coins - before.player(name).coins == (due.get(name) else 0)
  }
}

test "in a long game, every order is covered, and every share is carried over or paid" {
  set_time_limit(120s)
  var rng = random.new(each(0..8)), state = State.new()
  for name in crowd { state.join(name, players.hash_key(name)) }

  for _ in 0..150 {
    before = copy state
    beat(edit state, rng.next())
    expect helpers.keeps_rules(before, state) and state.boulders.size() <= 3
    expect_nothing_is_lost(before, state)

    for name in crowd + crowd {
      _ = play(edit state, name, random_command(state, edit rng)) catch _ { continue }
      expect_orders_are_covered(state)
    }
  }

  expect state.books.paid_by_carvers > 0
  expect heard(state.news, 0, none).contains("shares from ann")
  expect heard(state.news, 0, none).contains("ann gives")
}
