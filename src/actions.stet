// What players do. Each action edits a draft of the State, which is discarded if the action is
// refused, so none has to undo its earlier edits.
import ./ballots { Vote }
import ./drawing
import ./market { Fill, Order, Side }
import ./pieces { PieceId }
import ./players { Name, Trader }
import ./protocol { Action }
import ./refusal { Refusal }
import ./space { Cell }
import ./state { State }

pub const lamp_fee = 100

// Returns the reply.
pub fn perform(edit state: State, name: Name, action: Action) -> Text {
  lines = match action {
    :lamp(id, spot) => shine_lamp(edit state, name, id, spot)
    :order(id, side, count, limit) =>
      place_order(edit state, id, Order { owner: name, side, count, limit })
    :cancel(id) => cancel_order(edit state, name, id)
    :vote(id, choice) => cast_vote(edit state, id, Vote { voter: name, choice })
  }

  lines.join("\n")
}

fn shine_lamp(edit state: State, name: Name, id: PieceId, spot: Cell) -> List<Text> {
  piece = state.piece(id)
  if not piece.region.has_on_surface(spot) { fail Refusal.not_on_surface }
  state.check_can_spend(name, lamp_fee)
  state.pay(:player(name), :dealer, lamp_fee)

  lit = state.boulder(piece.boulder).shine(piece.region, spot)
  state.remember(name, piece.boulder, lit)

  var lines: List<Text> = [
    "You pay {lamp_fee} for oil. The lamp shows {drawing.tally(lit.values())}.",
  ]
  lines.append(drawing.layers(state.chart_for(name, piece.boulder), piece.region))
  lines.push(drawing.legend())
  lines
}

fn cast_vote(edit state: State, id: PieceId, vote: Vote) -> List<Text> {
  state.piece_to_edit(id).cast(vote)
  state.news.tell(:all_but(vote.voter), "#{id} {vote.voter} votes to {vote.choice.label()}.")
  ["You vote to {vote.choice.label()}."]
}

// ## Trading

fn place_order(edit state: State, id: PieceId, order: Order) -> List<Text> {
  var lines = List<Text>()
  if state.piece(id).market.order_of(order.owner) is not none {
    lines = cancel_order(edit state, order.owner, id)  // This frees its coins for the new one.
  }

  if order.side is :buy {
    state.check_can_spend(order.owner, order.count * order.limit)
  }

  fills = state.piece_to_edit(id).place(order)
  for party, theirs in fills.group_by(fill => fill.other_party) {
    lines.push(settle(edit state, id, order, party, theirs))
  }

  if state.piece_to_edit(id).drop_spare_bid() is some(spare) {
    notice = "#{id} has too many bids, so your order to {spare.terms()} is dropped."
    if spare.owner == order.owner { lines.push(notice) } else { state.notify(spare.owner, notice) }
  }

  if state.piece(id).market.order_of(order.owner) is some(rest) {
    lines.push("Your order to {rest.terms()} waits on #{id}.")
    state.news.tell(:all_but(order.owner), "#{id} {order.owner} offers to {rest.terms()}.")
  }

  lines
}

// Pays for the shares that an order traded with one party. Returns a line for the order's owner.
fn settle(edit state: State, id: PieceId, order: Order, party: Trader, fills: [Fill]) -> Text {
  owner = Trader.player(order.owner)
  (buyer, seller) = if order.side is :buy { (owner, party) } else { (party, owner) }
  total = fills.sum(fill => fill.price)
  state.pay(buyer, seller, total)

  count = fills.size.with_noun("share", "shares")
  report = "#{id} {buyer.label()} buys {count} from {seller.label()} for {total}."
  state.news.tell(:all_but(order.owner), report)
  for trader in [buyer, seller] {
    if trader is :player(name) { state.give_receipt(name, report) }
  }

  report
}

fn cancel_order(edit state: State, name: Name, id: PieceId) -> List<Text> {
  edit piece = state.piece_to_edit(id)
  order = piece.market.order_of(name) else fail Refusal.no_order
  piece.cancel(name)
  ["Your order to {order.terms()} is withdrawn."]
}
