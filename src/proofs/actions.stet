// Why an order's fills cost what was agreed, and why bids stay covered after any action.
part of actions

proof fn fills_cost_what_was_agreed(before: Market, after: Market, order: Order, fills: [Fill]) {
  require after.has_traded(before, order, fills)
  require every fill in fills { market.is_within(fill.price, order.side, order.limit) }

  claim due(order, fills, :player(order.owner))
    >= -market.gain(order.side, fills.size) * order.limit
  claim every name: Name {
    if name != order.owner {
      due(order, fills, :player(name))
        == market.gain(order.side, market.count_with(fills, :player(name)))
          * (before.order_of(name)?.limit else 0)
    }
  } by {
    total_at_one_price(fills, :player(name), before.order_of(name)?.limit else 0)
  }
}

proof fn total_at_one_price(fills: [Fill], party: Trader, price: Int) {
  require every fill in fills { fill.other_party != party or fill.price == price }

  claim fills.sum(fill => if fill.other_party == party { fill.price } else { 0 })
    == market.count_with(fills, party) * price
}

proof fn bids_stay_covered(before: State, after: State, name: Name, action: Action) {
  require is_allowed(before, name, action), keeps_to_terms(before, after, name, action)

  claim if before.covers_bids() { after.covers_bids() }

  was = before.pieces.row(action.piece()) else return
  now = after.pieces.row(action.piece()) else return
  prove every player: Name {
    after.promises(player) - before.promises(player)
      == now.market.promise(player) - was.market.promise(player)
  }

  prove every other: Name {
    other == name
      or earnings(before, after, other) >= now.market.promise(other) - was.market.promise(other)
  }

  if action is :order(_, side, count, limit) {
    prove now.market.promise(name) - earnings(before, after, name)
      <= if side is :buy { count * limit } else { 0 }
  }
}
