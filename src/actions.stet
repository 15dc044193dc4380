// What players do. Each action edits a draft of the State, which is discarded if the action is
// refused, so none has to undo its earlier edits.
part specs/actions, proofs/actions

import ./ballots { Vote }
import ./drawing
import ./market { Count, Fill, Market, Order, Side }
import ./pieces { BoulderId, Piece, PieceId }
import ./players { Name, Trader }
import ./protocol { Action }
import ./purses { Entry, Message }
import ./refusal { Refusal }
import ./space { Cell }
import ./state { State }

pub const lamp_fee = 100

// Returns the reply.
pub fn perform(edit state: State, name: Name, action: Action) -> Text {
  claim succeeds == is_allowed(old state, name, action)
  claim identical(state.boulders, old state.boulders)
  claim state.balances_with(old state)
  claim if succeeds { keeps_to_terms(old state, state, name, action) }
  claim if succeeds and action is :show(id, partner) {
    has_shown(old state, state, name, id, partner)
  }

  claim if succeeds { spares_others_shares(old state, state, name) }
  claim if succeeds and (old state).covers_bids() { state.covers_bids() }
  claim if (old state).is_valid() and (old state).has_true_notes() { state.has_true_notes() }
  claim state.remembers(old state)

  lines = match action {
    :lamp(id, spot) => shine_lamp(edit state, name, id, spot)
    :show(id, partner) => show_piece(edit state, name, id, partner)
    :order(id, side, count, limit) =>
      place_order(edit state, id, Order { owner: name, side, count, limit })
    :cancel(id) => cancel_order(edit state, name, id)
    :give(id, count, partner) => give_shares(edit state, name, id, count, partner)
    :vote(id, choice) => cast_vote(edit state, id, Vote { voter: name, choice })
  }

  proof bids_stay_covered(old state, state, name, action)
  lines.join("\n")
}

fn shine_lamp(edit state: State, name: Name, id: PieceId, spot: Cell) -> List<Text> {
  claim if succeeds { keeps_to_terms(old state, state, name, :lamp(id, spot)) }
  claim if (old state).is_valid() and (old state).has_true_notes() { state.has_true_notes() }

  piece = state.piece(id)
  if not piece.region.has_on_surface(spot) { fail Refusal.not_on_surface }
  state.check_can_spend(name, lamp_fee)
  state.pay(:player(name), :dealer, lamp_fee)

  lit = state.boulder(piece.boulder).shine(piece.region, spot)
  state.remember(name, piece.boulder, lit)

  var lines: List<Text> = [
    "You pay {lamp_fee} for oil. The lamp shows {drawing.tally(lit.values())}.",
  ]
  lines.append(drawing.layers(state.chart_for(name, piece.boulder), piece.region))
  lines.push(drawing.legend())
  lines
}

fn cast_vote(edit state: State, id: PieceId, vote: Vote) -> List<Text> {
  var piece = state.piece(id)
  piece.cast(vote)
  state.pieces.put(id, piece)
  state.news.tell(:all_but(vote.voter), "#{id} {vote.voter} votes to {vote.choice.label()}.")
  ["You vote to {vote.choice.label()}."]
}

// ## Showing and giving

fn check_partner(state: State, name: Name, partner: Name, if_self: Refusal) {
  if partner == name { fail if_self }
  if not state.players.has(partner) { fail Refusal.no_such_player }
}

fn show_piece(edit state: State, name: Name, id: PieceId, partner: Name) -> List<Text> {
  claim if succeeds { has_shown(old state, state, name, id, partner) }
  claim if (old state).is_valid() and (old state).has_true_notes() { state.has_true_notes() }

  piece = state.piece(id)
  check_partner(state, name, partner, if_self: :show_to_self)

  seen = state.seen_of(name, piece)
  state.remember(partner, piece.boulder, seen)
  state.news.tell(:only(partner), "#{id} {name} shows you what they've seen. Try: look {id}")
  ["You show {partner} the {seen.size.with_noun("cell", "cells")} that you've seen of #{id}."]
}

fn give_shares(
  edit state: State,
  name: Name,
  id: PieceId,
  count: Count,
  partner: Name,
) -> List<Text> {
  claim succeeds == is_allowed(old state, name, :give(id, count, partner))
  claim if succeeds {
    keeps_to_terms(old state, state, name, :give(id, count, partner))
  }

  var piece = state.piece(id)
  check_partner(state, name, partner, if_self: :gift_to_self)

  piece.give(name, partner, count)
  state.pieces.put(id, piece)

  line = "#{id} {name} gives {partner} {count.with_noun("share", "shares")}."
  state.send([
    :news(:all_but(name), line),
    :receipt(name, :other, line),
    :receipt(partner, :gift_received, line),
  ])
  [line]
}

// ## Trading

// What an order did. It `replaced` its owner's last, and a `spare` bid was dropped to make room.
data Trading { replaced: Order?, fills: List<Fill>, spare: Order?, rest: Order? }

fn place_order(edit state: State, id: PieceId, order: Order) -> List<Text> {
  claim succeeds
    == is_allowed(old state, order.owner, :order(id, order.side, order.count, order.limit))
  claim state.balances_with(old state)
  claim if succeeds {
    keeps_to_terms(old state, state, order.owner, :order(id, order.side, order.count, order.limit))
  }

  var piece = state.piece(id)
  if order.side is :buy {
    released = piece.market.promised_by(order.owner)
    state.check_can_spend(order.owner, order.count * order.limit, released)
  }

  trading = match_order(edit piece, order)
  state.pieces.put(id, piece)
  state.post(payments(order, trading.fills))

  (lines, messages) = report(id, order, trading)
  state.send(messages)
  lines
}

fn match_order(edit piece: Piece, order: Order) -> Trading {
  claim piece.boulder == old piece.boulder and piece.region == old piece.region
  claim if succeeds {
    every other: Name {
      other == order.owner
        or is_as_ordered(
          old piece.market,
          piece.market,
          other,
          due(order, result.fills, :player(other)),
        )
    }
  }

  claim if succeeds {
    is_within_order(
      old piece.market,
      piece.market,
      order,
      due(order, result.fills, :player(order.owner)),
    )
  }

  replaced = piece.market.order_of(order.owner)
  fills = piece.place(order)
  proof fills_cost_what_was_agreed(old piece.market, piece.market, order, fills)
  spare = piece.drop_spare_bid()
  Trading { replaced, fills, spare, rest: piece.market.order_of(order.owner) }
}

fn payments(order: Order, fills: [Fill]) -> List<Entry> {
  claim every trader: Trader { purses.net(result, trader) == due(order, fills, trader) }
  claim result.sum(entry => entry.coins) == 0

  sign = if order.side is :buy { 1 } else { -1 }
  var entries = fills.map(fill => Entry { trader: fill.other_party, coins: sign * fill.price })
  entries.push(Entry { trader: :player(order.owner), coins: -sign * fills.sum(fill => fill.price) })
  entries
}

// Returns the lines for the order's owner, and what everyone else is told.
fn report(id: PieceId, order: Order, trading: Trading) -> (List<Text>, List<Message>) {
  var lines = List<Text>(), messages = List<Message>()
  if trading.replaced is some(replaced) { lines.push(withdrawal(replaced)) }

  owner = Trader.player(order.owner)
  for party, fills in trading.fills.group_by(fill => fill.other_party) {
    (buyer, seller) = if order.side is :buy { (owner, party) } else { (party, owner) }
    count = fills.size.with_noun("share", "shares")
    total = fills.sum(fill => fill.price)
    line = "#{id} {buyer.label()} buys {count} from {seller.label()} for {total}."
    messages.push(:news(:all_but(order.owner), line))
    for trader in [buyer, seller] {
      if trader is :player(name) { messages.push(:receipt(name, :other, line)) }
    }

    lines.push(line)
  }

  if trading.spare is some(spare) {
    line = "#{id} has too many bids, so your order to {spare.terms()} is dropped."
    if spare.owner == order.owner {
      lines.push(line)
    } else {
      messages += purses.notice(spare.owner, line)
    }
  }

  if trading.rest is some(rest) {
    lines.push("Your order to {rest.terms()} waits on #{id}.")
    messages.push(:news(:all_but(order.owner), "#{id} {order.owner} offers to {rest.terms()}."))
  }

  (lines, messages)
}

fn cancel_order(edit state: State, name: Name, id: PieceId) -> List<Text> {
  var piece = state.piece(id)
  order = piece.market.order_of(name) else fail Refusal.no_order
  piece.cancel(name)
  state.pieces.put(id, piece)
  [withdrawal(order)]
}

fn withdrawal(order: Order) -> Text { "Your order to {order.terms()} is withdrawn." }
