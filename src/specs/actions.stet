// What the claims on players' actions mean: who may gain or lose what, when someone acts.
part of actions

// The actions that the yard carries out. It refuses the rest.
spec fn is_allowed(state: State, name: Name, action: Action) -> Bool {
  piece = state.pieces.row(action.piece()) else return false
  held = piece.market.register.held_by(:player(name))
  match action {
    :lamp(_, spot) => piece.region.has_on_surface(spot) and lamp_fee <= state.free_coins(name)
    :show(_, partner) => partner != name and state.players.row(partner) is not none
    :order(_, :buy, count, limit) =>
      count * limit <= state.free_coins(name) + piece.market.promise(name)
    :order(_, :sell, count, _) => count <= held
    :cancel(_) => piece.market.order_of(name) is not none
    :give(_, count, partner) => partner != name
      and state.players.row(partner) is not none
      and count <= held - offered(piece.market, name)
    :vote(_, choice) =>
      piece.stage is :voting(_) and held > 0 and choice.refusal(piece.region) is none
  }
}

// The shares that a player's waiting order offers for sale.
spec fn offered(market: Market, name: Name) -> Int {
  if market.order_of(name) is some(order) and order.side is :sell { order.count } else { 0 }
}

// An action touches only the piece that it names, and costs nobody more than they agreed to.
spec fn keeps_to_terms(before: State, after: State, name: Name, action: Action) -> Bool {
  was = before.pieces.row(action.piece()) else return false
  now = after.pieces.row(action.piece()) else return false
  after.pieces.differs_only_at(before.pieces, action.piece())
    and now.boulder == was.boulder
    and now.region == was.region
    and keeps_stage(was, now, name, action)
    and is_as_asked(before, after, name, action)
}

// What an action does to shares, coins and orders.
spec fn is_as_asked(before: State, after: State, name: Name, action: Action) -> Bool {
  was = before.pieces.row(action.piece())?.market else return false
  now = after.pieces.row(action.piece())?.market else return false
  earned = earnings(before, after, name)
  others_are_as_ordered = every other: Name {
    other == name or is_as_ordered(was, now, other, earnings(before, after, other))
  }

  match action {
    :order(_, side, count, limit) => others_are_as_ordered
      and is_within_order(was, now, Order { owner: name, side, count, limit }, earned)
    :lamp(_, _) => others_are_as_ordered and identical(now, was) and earned == -lamp_fee
    :vote(_, _) | :show(_, _) => others_are_as_ordered and identical(now, was) and earned == 0
    :cancel(_) => others_are_as_ordered
      and now.register == was.register
      and now.order_of(name) is none
      and earned == 0
    :give(id, count, partner) => has_given(before, after, name, id, count, partner)
  }
}

// No action moves the saw or a vote's deadline. A vote stands until its voter casts another, or
// parts with their last share.
spec fn keeps_stage(was: Piece, now: Piece, name: Name, action: Action) -> Bool {
  :voting(earlier) = was.stage else return now.stage == was.stage
  :voting(later) = now.stage else return false
  later.beats_left == earlier.beats_left and match action {
    :vote(_, choice) => later.votes
      == earlier.votes.filter(vote => vote.voter != name) + [Vote { voter: name, choice }]
    :order(_, _, _, _) | :give(_, _, _) => later.votes
      == earlier.votes.filter(vote => now.market.register.held_by(:player(vote.voter)) > 0)
    :lamp(_, _) | :show(_, _) | :cancel(_) => later.votes == earlier.votes
  }
}

// The partner's notes gain just the cells of that piece which `name` has seen, and lose none.
// Nobody else's change.
spec fn has_shown(before: State, after: State, name: Name, id: PieceId, partner: Name) -> Bool {
  piece = before.pieces.row(id) else return false
  boulder = before.boulders.row(piece.boulder) else return false
  every reader: Name {
    every stone: BoulderId {
      every cell: Cell {
        known = before.noted(reader, stone, cell)
        after.noted(reader, stone, cell)
          == if reader == partner and stone == piece.boulder and piece.region.contains(cell) {
            before.noted(name, stone, cell) else boulder.exposed.get(cell) else known
          } else {
            known
          }
      }
    }
  }
}

// Just `count` shares have gone from `name` to the partner. No coin, order or dealer's price has
// moved, and nobody has seen anything new. Only the giver's other receipts have changed.
spec fn has_given(
  before: State,
  after: State,
  name: Name,
  id: PieceId,
  count: Int,
  partner: Name,
) -> Bool {
  was = before.pieces.row(id)?.market else return false
  now = after.pieces.row(id)?.market else return false
  (every holder: Trader {
    now.register.held_by(holder) - was.register.held_by(holder)
      == if holder == :player(partner) {
        count
      } else if holder == :player(name) {
        -count
      } else {
        0
      }
  })
    and (every trader: Trader { after.purse(trader) == before.purse(trader) })
    and now.orders == was.orders
    and (every side: Side { now.dealer_price(side) == was.dealer_price(side) })
    and after.has_same_notes(before)
    and every other: Name {
      other == name or purses.has_same_other_receipts(before.players, after.players, other)
    }
}

// Whatever `name` does, another player loses only shares that they had on offer, and is paid their
// price for each.
spec fn spares_others_shares(before: State, after: State, name: Name) -> Bool {
  every id: PieceId {
    if before.pieces.row(id) is some(was) {
      after.pieces.row(id) is some(now) and every other: Name {
        lost = -gained(was.market, now.market, other)
        other == name
          or lost <= 0
          or (was.market.order_of(other) is some(order)
            and order.side is :sell
            and lost <= order.count
            and earnings(before, after, other) == lost * order.limit)
      }
    }
  }
}

spec fn earnings(before: State, after: State, name: Name) -> Int {
  after.purse(:player(name)) - before.purse(:player(name))
}

spec fn gained(was: Market, now: Market, name: Name) -> Int {
  now.register.held_by(:player(name)) - was.register.held_by(:player(name))
}

// The owner of an order has traded no more than it said, at its price or better.
spec fn is_within_order(was: Market, now: Market, order: Order, earned: Int) -> Bool {
  traded = market.gain(order.side, gained(was, now, order.owner))
  rest = now.order_of(order.owner)
  0 <= traded <= order.count
    and earned >= -gained(was, now, order.owner) * order.limit
    and (rest is none or market.is_left_of(rest, order, traded))
}

// A player has traded no more than their waiting order said, and at just its price.
spec fn is_as_ordered(was: Market, now: Market, name: Name, earned: Int) -> Bool {
  match was.order_of(name) {
    none => gained(was, now, name) == 0 and earned == 0 and now.order_of(name) is none
    some(order) =>
      is_within_order(was, now, order, earned) and earned == -gained(was, now, name) * order.limit
  }
}

// What comes to a trader from the fills of an order, which is negative if they're the buyer.
spec fn due(order: Order, fills: [Fill], trader: Trader) -> Int {
  as_owner = if trader == :player(order.owner) { fills.sum(fill => fill.price) } else { 0 }
  as_other_party = fills.sum(fill => if fill.other_party == trader { fill.price } else { 0 })
  market.gain(order.side, as_other_party - as_owner)
}
