// The market in one piece's shares: who holds them, the orders that are waiting, and the dealer.
import server/store
import ./dealer
import ./players { Coins, Name, Trader }
import ./refusal { Refusal }
import ./shares { Register }

// That's enough bids to buy every share, so dropping the lowest costs sellers nothing.
const max_bids = shares.per_piece

pub type Price = Int where 1 <= it <= 1_000_000
pub type Count = Int where 1 <= it <= shares.per_piece
pub type Side = buy | sell

// `limit` is the worst price for a share that the owner will take.
pub data Order { owner: Name, side: Side, count: Count, limit: Price }

pub fn Order.terms(self) -> Text { "{@side.name} {@count} at {@limit}" }

// One share that changed hands.
pub data Fill { other_party: Trader, price: Price }

// `orders` has the oldest first.
pub type Market {
  pub readonly register: Register,
  pub readonly orders: List<Order> = [],
  dealers_guess: Size,
}
  // A player has one order at most, and holds every share that they offer.
  // allow(slow-guard): A piece has at most 100 bids, and 100 shares to offer.
  claim every i in 0..@orders.size {
    every j in 0..i { @orders[i].owner != @orders[j].owner }
  }
  claim every order in @orders {
    order.side is :buy or order.count <= @register.held_by(:player(order.owner))
  }

pub Market is store.Row { dealers_guess as "appraisal" }
pub Market is Equal

pub fn Market.new(register: Register, dealers_guess: Size) -> Market {
  Market { register, dealers_guess }
}

pub fn Market.order_of(self, name: Name) -> Order? {
  claim if result is some(order) { order.owner == name and @orders.has(order) }
  claim every order in @orders { order.owner != name or result == order }

  @orders.first_where(order => order.owner == name)
}

// The coins that a player's waiting bid could cost them.
pub spec fn Market.promise(self, name: Name) -> Int {
  match @order_of(name) {
    some(Order { side: :buy, count, limit, .. }) => count * limit
    else => 0
  }
}

pub fn Market.promised_by(self, name: Name) -> Coins {
  claim result == @promise(name)

  if @order_of(name) is some(order) and order.side is :buy { order.count * order.limit } else { 0 }
}

// The best trade that's open to someone who wants to take this side. At the same price, players go
// before the dealer, and an older order before a newer.
pub fn Market.best_for(self, side: Side) -> Fill? {
  claim if result is some(fill) { @is_on_offer(fill, side) }
  claim every order in @orders {
    order.side == side or (result is some(fill) and is_within(fill.price, side, order.limit))
  }

  claim if @dealer_price(side) is some(price) {
    result is some(fill) and is_within(fill.price, side, price)
  }

  var fills = List<Fill>()
  for done, order in @orders {
    invariant every fill in fills { @is_on_offer(fill, side) }
    invariant every earlier in @orders[..done] {
      earlier.side == side
        or fills.has(Fill { other_party: :player(earlier.owner), price: earlier.limit })
    }

    if order.side != side {
      fills.push(Fill { other_party: :player(order.owner), price: order.limit })
    }
  }

  if @dealer_price(side) is some(price) { fills.push(Fill { other_party: :dealer, price }) }
  fills.min_by(fill => if side is :buy { fill.price } else { -fill.price })
}

// Whether a price is at least as good as `limit`, for someone on this side.
pub spec fn is_within(price: Int, side: Side, limit: Int) -> Bool {
  if side is :buy { price <= limit } else { price >= limit }
}

spec fn Market.is_on_offer(self, fill: Fill, side: Side) -> Bool {
  match fill.other_party {
    :dealer => @dealer_price(side) == fill.price
    :player(name) =>
      @order_of(name) is some(order) and order.side != side and order.limit == fill.price
  }
}

// The shares that someone on this side gains by trading `count` of them.
pub spec fn gain(side: Side, count: Int) -> Int {
  if side is :buy { count } else { -count }
}

// Whether `rest` is what's left of an order once `traded` of its shares have changed hands.
pub spec fn is_left_of(rest: Order?, order: Order?, traded: Int) -> Bool {
  match (order, rest) {
    (none, _) => rest is none and traded == 0
    (some(was), none) => traded == was.count
    (some(was), some(now)) =>
      now.side == was.side and now.limit == was.limit and now.count == was.count - traded
  }
}

pub spec fn count_with(fills: [Fill], party: Trader) -> Int {
  fills.count(fill => fill.other_party == party)
}

// None if he has no shares to sell, or thinks they aren't worth buying.
pub fn Market.dealer_price(self, side: Side) -> Price? {
  stock = @register.held_by(:dealer)
  match side {
    :buy => if stock > 0 { dealer.ask(@dealers_guess, stock) } else { none }
    :sell => Price.of(dealer.bid(@dealers_guess))
  }
}

// Replaces the owner's order, if they had one. The new one trades a share at a time at the best
// price, and what's left of it waits.
pub fn Market.place(edit self, order: Order) -> List<Fill> {
  // Whoever places an order never trades more, or at a worse price, than they said.
  claim if succeeds { result.size <= order.count }
  claim if succeeds {
    every fill in result { is_within(fill.price, order.side, order.limit) }
  }

  // They gain or give up one share for each fill, and are refused only if they oversell.
  spec held_before = (old @register).held_by(:player(order.owner))

  claim fails == (order.side is :sell and order.count > held_before)
  claim if succeeds {
    @register.held_by(:player(order.owner)) - held_before == gain(order.side, result.size)
  }

  // The other side gives or gets those same shares, and only as their waiting orders said.
  claim if succeeds { @has_traded(old self, order, result) }

  // The rest of the order waits, but only if nothing within its limit is on offer.
  claim if succeeds { is_left_of(@order_of(order.owner), order, result.size) }
  claim if succeeds and result.size < order.count {
    every other in @orders {
      other.side == order.side or not is_within(other.limit, order.side, order.limit)
    }
  }

  claim if succeeds and result.size < order.count and @dealer_price(order.side) is some(price) {
    not is_within(price, order.side, order.limit)
  }

  owner = Trader.player(order.owner)
  held = @register.held_by(owner)
  if order.side is :sell and order.count > held { fail Refusal.too_few_shares(held) }
  @cancel(order.owner)

  var fills = List<Fill>()
  while fills.size < order.count and @best_for(order.side) is some(fill) {
    invariant @has_traded(old self, order, fills)
    invariant @register.held_by(owner) - held == gain(order.side, fills.size)

    is_acceptable = if order.side is :buy {
      fill.price <= order.limit
    } else {
      fill.price >= order.limit
    }

    if not is_acceptable { break }

    @trade_share(order.owner, order.side, fill.other_party)
    fills.push(fill)
  }

  if Count.of(order.count - fills.size) is some(count) { @orders.push(Order { ..order, count }) }
  fills
}

// What these fills of an order have done to everyone but its owner, since the market was `before`.
pub spec fn Market.has_traded(self, before: Market, order: Order, fills: [Fill]) -> Bool {
  (every fill in fills {
    if fill.other_party is :player(name) {
      name != order.owner
        and before.order_of(name) is some(waiting)
        and waiting.side != order.side
        and waiting.limit == fill.price
    }
  })
    and (every party: Trader {
      party == :player(order.owner)
        or @register.held_by(party) - before.register.held_by(party)
          == -gain(order.side, count_with(fills, party))
    })
    and every name: Name {
      name == order.owner
        or is_left_of(@order_of(name), before.order_of(name), count_with(fills, :player(name)))
    }
}

fn Market.trade_share(edit self, owner: Name, side: Side, party: Trader) {
  proved require @order_of(owner) is none
  proved require if party is :player(name) { @order_of(name) is some(order) and order.side != side }

  claim every holder: Trader {
    @register.held_by(holder) - (old @register).held_by(holder)
      == gain(side, if holder == :player(owner) { 1 } else if holder == party { -1 } else { 0 })
  }

  claim every name: Name {
    is_left_of(
      @order_of(name),
      (old self).order_of(name),
      if party == :player(name) { 1 } else { 0 },
    )
  }

  if party is :player(name) {
    at = @orders.find_where(order => order.owner == name) else panic("a fill comes from an order")
    if @orders[at].count == 1 { _ = @orders.remove(at) } else { @orders[at].count -= 1 }
  }

  match side {
    :buy => @register.move_shares(party, :player(owner), 1)
    :sell => @register.move_shares(:player(owner), party, 1)
  }
}

// Shares that the giver has on offer can't be given, so that their order can still be filled.
pub fn Market.give(edit self, giver: Name, partner: Name, count: Count) {
  require giver != partner

  held = @register.held_by(:player(giver))
  if count > held { fail Refusal.too_few_shares(held) }
  if @order_of(giver) is some(order) and order.side is :sell and count > held - order.count {
    fail Refusal.shares_on_offer(order.count)
  }

  @register.move_shares(:player(giver), :player(partner), count)
}

pub fn Market.cancel(edit self, name: Name) {
  claim @order_of(name) is none
  claim every other: Name {
    other == name or @order_of(other) == (old self).order_of(other)
  }

  @orders.retain(order => order.owner != name)
}

// If there's one bid too many, removes and returns the newest of the lowest.
pub fn Market.drop_spare_bid(edit self) -> Order? {
  claim every name: Name {
    @order_of(name) == if result?.owner == name { none } else { (old self).order_of(name) }
  }

  bids = @orders.filter(order => order.side is :buy).reversed()
  if bids.size <= max_bids { return none }
  lowest = try bids.min_by(bid => bid.limit)
  @cancel(lowest.owner)
  lowest
}
