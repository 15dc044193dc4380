// These tests break each rule in `State.rules` on purpose, which the game never does.
import ./cuts
import ./helpers { keeps_rules, yard_with }
import ./pieces { BoulderId }
import ./players { Coins }
import ./purses { Entry }
import ./refusal { Refusal }
import ./space
import ./stone { Chart }

fn is_allowed(make_edit: fn(edit State) fails Refusal) -> Bool {
  before = yard_with([])
  var after = copy before
  make_edit(edit after)
  keeps_rules(before, after)
}

test "coins can't come from nowhere" {
  expect is_allowed(state => state.join("dee", players.hash_key("key")))
  expect not is_allowed(state => {
    _ = state.players.update("ann", ann => { ann.coins += 1 })
  })
}

test "a player can't be given another key, or be removed" {
  expect not is_allowed(state => {
    _ = state.players.update("ann", ann => { ann.key_hash = players.hash_key("thief") })
  })

  expect not is_allowed(state => {
    state.pay(:player("ann"), :dealer, players.starting_coins)
    state.players.remove("ann")
  })
}

test "a boulder can't be swapped for another" {
  expect is_allowed(state => {
    _ = state.boulders.update(BoulderId(1), boulder => boulder.expose(helpers.region("a1/1")))
  })

  expect not is_allowed(state => {
    state.boulders.put(BoulderId(1), helpers.boulder_with([("a1/1", :pale)]))
  })
}

// ## Pieces that leave the yard

// The first piece has one green cell, which fetches 300. Ann holds 7 shares of it.
fn yard_with_holder() -> State {
  var state = yard_with([("a1/1", :green)])
  _ = helpers.play(edit state, "ann", "buy 1 7 at 400")
  state
}

fn allows_carving(paid: Coins, payouts: [(Trader, Int)]) -> Bool {
  before = yard_with_holder()
  var after = copy before
  after.remove_piece(helpers.first, BoulderId(1))
  after.books.paid_by_carvers += paid
  after.post(payouts.map(((trader, coins)) => Entry { trader, coins }))
  keeps_rules(before, after)
}

test "a piece can't vanish unpaid, or be paid for at the wrong price" {
  expect allows_carving(300, [(:player("ann"), 21), (:dealer, 279)])
  expect not allows_carving(0, [])
  expect not allows_carving(100, [(:player("ann"), 7), (:dealer, 93)])
  expect not allows_carving(400, [(:player("ann"), 28), (:dealer, 372)])
}

test "a payout can't go to the wrong purse" {
  (ann, bo, cy) = (Trader.player("ann"), Trader.player("bo"), Trader.player("cy"))
  expect not allows_carving(300, [(bo, 21), (:dealer, 279)])
  expect not allows_carving(300, [(ann, 20), (:dealer, 280)])
  expect not allows_carving(300, [(ann, 21), (:dealer, 279), (bo, 5), (cy, -5)])
}

test "the carvers can't pay for a piece that stays" {
  expect not is_allowed(state => {
    state.books.paid_by_carvers += 100
    state.post([Entry { trader: :player("ann"), coins: 100 }])
  })
}

fn halves_of(state: State, after_column: space.Column) -> (Piece, Piece) {
  state.piece(helpers.first).split(cuts.Cut { axis: :column, after: after_column }, Chart())
}

fn allows_split(into: [Piece]) -> Bool {
  before = yard_with_holder()
  var after = copy before
  for piece in into { _ = after.add_piece(piece) }

  after.remove_piece(helpers.first, BoulderId(1))
  keeps_rules(before, after)
}

test "a cut has to leave all of the stone, with the same owners" {
  (lower, upper) = halves_of(yard_with_holder(), 3)
  (_, thin_upper) = halves_of(yard_with_holder(), 4)
  (_, dealers_upper) = halves_of(yard_with([]), 3)
  expect allows_split([lower, upper])
  expect not allows_split([lower])
  expect not allows_split([lower, lower])
  expect not allows_split([lower, thin_upper])
  expect not allows_split([lower, dealers_upper])
  expect not allows_split([lower, upper, upper])
}
