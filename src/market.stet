// The market in one piece's shares: who holds them, the orders that are waiting, and the dealer.
import server/store
import ./dealer
import ./players { Coins, Name, Trader }
import ./refusal { Refusal }
import ./shares { Register }

// That's enough bids to buy every share, so dropping the lowest costs sellers nothing.
const max_bids = shares.per_piece

pub type Price = Int where 1 <= it <= 1_000_000
pub type Count = Int where 1 <= it <= shares.per_piece
pub type Side = buy | sell

// `limit` is the worst price for a share that the owner will take.
pub data Order { owner: Name, side: Side, count: Count, limit: Price }

pub fn Order.terms(self) -> Text { "{@side.name} {@count} at {@limit}" }

// One share that changed hands.
pub data Fill { other_party: Trader, price: Price }

// `orders` has the oldest first, and at most one for each player.
pub type Market {
  pub readonly register: Register,
  pub readonly orders: List<Order> = [],
  appraisal: Size,
}

pub Market is store.Row, Equal

pub fn Market.new(register: Register, appraisal: Size) -> Market { Market { register, appraisal } }

pub fn Market.order_of(self, name: Name) -> Order? {
  @orders.first_where(order => order.owner == name)
}

// The coins that a player's waiting bid could cost them.
pub fn Market.promised_by(self, name: Name) -> Coins {
  if @order_of(name) is some(order) and order.side is :buy { order.count * order.limit } else { 0 }
}

// The best trade that's open to someone who wants to take this side. At the same price, players go
// before the dealer, and an older order before a newer.
pub fn Market.best_for(self, side: Side) -> Fill? {
  claim if result is some(fill) { is_on_offer(fill, side, @orders) }

  var fills = List<Fill>()
  for order in @orders {
    if order.side != side {
      fills.push(Fill { other_party: :player(order.owner), price: order.limit })
    }
  }

  if @dealer_price(side) is some(price) { fills.push(Fill { other_party: :dealer, price }) }
  fills.min_by(fill => if side is :buy { fill.price } else { -fill.price })
}

spec fn is_on_offer(fill: Fill, side: Side, orders: [Order]) -> Bool {
  fill.other_party is :dealer or any order in orders {
    fill.other_party == :player(order.owner) and order.side != side and fill.price == order.limit
  }
}

// None if he has no shares to sell, or thinks they aren't worth buying.
pub fn Market.dealer_price(self, side: Side) -> Price? {
  stock = @register.held_by(:dealer)
  match side {
    :buy => if stock > 0 { dealer.ask(@appraisal, stock) } else { none }
    :sell => Price.of(dealer.bid(@appraisal))
  }
}

// Replaces the owner's order, if they had one. The new one trades a share at a time at the best
// price, and what's left of it waits.
pub fn Market.place(edit self, order: Order) -> List<Fill> {
  // Whoever places an order never trades more, or at a worse price, than they said.
  claim if succeeds { result.size <= order.count }
  claim if succeeds {
    every fill in result {
      if order.side is :buy { fill.price <= order.limit } else { fill.price >= order.limit }
    }
  }

  // They gain or give up one share for each fill, and are refused only if they oversell.
  spec held_before = (old @register).held_by(:player(order.owner))

  claim fails == (order.side is :sell and order.count > held_before)
  claim if succeeds {
    @register.held_by(:player(order.owner)) - held_before
      == if order.side is :buy { result.size } else { -result.size }
  }

  owner = Trader.player(order.owner)
  held = @register.held_by(owner)
  if order.side is :sell and order.count > held { fail Refusal.too_few_shares(held) }
  @cancel(order.owner)

  var fills = List<Fill>()
  while fills.size < order.count and @best_for(order.side) is some(fill) {
    match order.side {
      :buy if fill.price <= order.limit => @register.move_share(fill.other_party, owner)
      :sell if fill.price >= order.limit => @register.move_share(owner, fill.other_party)
      else => break
    }

    if fill.other_party is :player(name) { @use_up_share(name) }
    fills.push(fill)
  }

  if Count.of(order.count - fills.size) is some(count) { @orders.push(Order { ..order, count }) }
  fills
}

fn Market.use_up_share(edit self, name: Name) {
  at = @orders.find_where(order => order.owner == name) else panic("a fill comes from an order")
  if @orders[at].count == 1 { _ = @orders.remove(at) } else { @orders[at].count -= 1 }
}

pub fn Market.cancel(edit self, name: Name) { @orders.retain(order => order.owner != name) }

// If there's one bid too many, removes and returns the newest of the lowest.
pub fn Market.drop_spare_bid(edit self) -> Order? {
  bids = @orders.filter(order => order.side is :buy).reversed()
  if bids.size <= max_bids { return none }
  lowest = try bids.min_by(bid => bid.limit)
  @cancel(lowest.owner)
  lowest
}
