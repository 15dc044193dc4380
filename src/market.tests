// The dealer bids 150 here, and asks 181 for his first share.
fn new_market() -> Market { Market(Register(), 200) }

fn Market.trade(edit self, owner: Name, side: Side, count: Count, limit: Price) -> Text {
  fills = @place(Order { owner, side, count, limit })
  fills.map(fill => "{fill.other_party.label()} {fill.price}").join(", ")
}

test "the dealer's price climbs, and what he won't sell within the limit waits" {
  var market = new_market()
  expect market.trade("ann", :buy, 6, 182) == "dealer 181, dealer 181, dealer 182, dealer 182"
  expect market.promised_by("ann") == 2 * 182
}

test "the dealer can sell out, and sells again what he buys back" {
  var market = new_market()
  _ = market.trade("ann", :buy, 100, 1_000_000)
  expect market.best_for(:buy) is none
  expect market.trade("ann", :sell, 1, 1) == "dealer 150"
  expect market.trade("bo", :buy, 2, 500) == "dealer 240"
}

test "the best price goes first, then the oldest order, and then the dealer" {
  var market = new_market()
  _ = market.trade("ann", :buy, 5, 500)
  for (name, limit) in [("low", 149), ("bo", 150), ("cy", 150), ("dee", 160)] {
    expect market.trade(name, :buy, 1, limit) == ""
  }

  expect market.trade("ann", :sell, 4, 100) == "dee 160, bo 150, cy 150, dealer 150"
}

test "a new order replaces the old, so nobody trades with themselves or offers a share twice" {
  var market = new_market()
  _ = market.trade("ann", :buy, 2, 500)
  expect market.trade("ann", :buy, 1, 170) == ""
  expect market.trade("ann", :sell, 2, 160) == ""
  expect market.trade("ann", :sell, 2, 165) == ""
  expect market.trade("ann", :sell, 3, 1) fails :too_few_shares(2)
  expect market.trade("bo", :buy, 4, 170) == "ann 165, ann 165"
}

test "a crowd of low bids can't shut out a better one" {
  var market = new_market()
  for i in 0..max_bids { _ = market.trade("low{i}", :buy, 1, 1) }
  expect market.drop_spare_bid() is none

  _ = market.trade("ann", :buy, 1, 2)
  expect market.drop_spare_bid()?.owner == "low99"
}

test "a gift can't include shares that are on offer, so the offer can still be filled" {
  var market = new_market()
  _ = market.trade("ann", :buy, 5, 500)
  _ = market.trade("ann", :sell, 2, 160)
  expect market.give("ann", "bo", 6) fails :too_few_shares(5)
  expect market.give("ann", "bo", each(4, 5)) fails :shares_on_offer(2)

  market.give("ann", "bo", 3)
  expect market.give("ann", "bo", 1) fails :shares_on_offer(2)
  expect market.trade("cy", :buy, 2, 160) == "ann 160, ann 160"
  expect market.register.holdings
    == Map.of_pairs([(Trader.dealer, 95), (:player("bo"), 3), (:player("cy"), 2)])
}

test "a waiting bid doesn't hold back a gift, and no order is changed by one" {
  var market = new_market()
  _ = market.trade("ann", :buy, 5, 500)
  for name in ["ann", "bo"] { _ = market.trade(name, :buy, 4, 100) }
  orders = copy market.orders

  market.give("ann", "bo", 5)
  expect market.register.held_by(:player("bo")) == 5 and market.orders == orders
}

type Seat = Int where 0 <= it < 4
type NearDealer = Int where 140 <= it <= 250

test "waiting orders trade only as their owners said, and none waits when it could trade" (
  steps: List<(Seat, Side, Count, NearDealer)>,
) {
  var market = new_market()
  for (seat, side, count, limit) in steps {
    before = copy market
    owner: Name = "p{seat}"
    fills = market.place(Order { owner, side, count, limit }) catch _ {
      expect market == before
      continue
    }

    for order in before.orders.filter(order => order.owner != owner) {
      party = Trader.player(order.owner)
      theirs = fills.filter(fill => fill.other_party == party)
      gained = market.register.held_by(party) - before.register.held_by(party)
      expect theirs.all(fill => fill.price == order.limit)
      expect gained == if order.side is :buy { theirs.size } else { -theirs.size }
      expect (market.order_of(order.owner)?.count else 0) == order.count - theirs.size
    }

    if market.best_for(:buy) is some(ask) and market.best_for(:sell) is some(bid) {
      expect bid.price < ask.price
    }
  }
}
