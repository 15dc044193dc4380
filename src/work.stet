// What the yard does by itself. Its time goes by in beats, which stop while the server is down.
part specs/work, proofs/work

import random
import ./ballots
import ./carvers { Sale }
import ./cuts { Cut }
import ./drawing
import ./pieces { BoulderId, Piece, PieceId }
import ./players { Name, Trader }
import ./purses { Entry, Message }
import ./quarry { Origin }
import ./shares { Payout, Register }
import ./space { Cell, Region }
import ./state { State }
import ./stone { Boulder, Chart, Grain, Interior }

const max_boulders = 3
const beats_between_arrivals = 15

// `seed` decides what's inside a boulder that arrives, so players mustn't be able to guess it.
pub fn beat(edit state: State, seed: u64) {
  claim state.balances_with(old state)
  claim state.has_same_notes(old state)
  claim if (old state).is_valid() { state.is_valid() and is_beat(old state, state) }
  claim if (old state).is_valid() and (old state).has_true_notes() { state.has_true_notes() }

  advance_all(edit state)
  if state.beats_to_arrival > 0 { state.beats_to_arrival -= 1 }
  if state.beats_to_arrival == 0 and state.boulders.size() < max_boulders {
    state.beats_to_arrival = beats_between_arrivals
    spec before = state
    (origin, interior) = dig(seed)
    receive_boulder(edit state, origin, interior)
    proof if (old state).is_valid() { arrival_ends_beat(old state, before, state) }
  }
}

fn advance_all(edit state: State) {
  claim state.balances_with(old state)
  claim state.has_same_notes(old state)
  claim if (old state).is_valid() {
    state.is_valid()
      and state.boulders_made == old state.boulders_made
      and state.pieces_made >= old state.pieces_made
      and is_beat(old state, state)
  }

  pieces = state.pieces.all().to_list()
  for done, (id, piece) in pieces {
    invariant if (old state).is_valid() { is_partway(old state, state, done) }

    spec before = state
    advance(edit state, id, piece)
    proof if (old state).is_valid() { next_step(old state, before, state, done) }
  }
}

// One piece's part of a beat.
pub fn advance(edit state: State, id: PieceId, piece: Piece) {
  claim state.balances_with(old state)
  claim state.has_same_notes(old state)
  claim if (old state).has_piece(id, piece) { is_step(old state, state, id, piece) }

  match piece.stage {
    :voting(_) => count_down(edit state, id, piece)
    :sawing(cut, strokes_done) if strokes_done < cut.stroke_count(piece.region) =>
      make_stroke(edit state, id, piece, cut, strokes_done)
    :sawing(cut, _) => split(edit state, id, piece, cut)
  }
}

fn dig(seed: u64) -> (Origin, Interior) {
  var rng = random.new(seed)
  origin = Origin.all[rng.below(Origin.all.size)]
  (origin, quarry.dig(origin, edit rng))
}

pub fn receive_boulder(edit state: State, origin: Origin, interior: Interior) {
  claim is_arrival(old state, state)

  boulder = state.add_boulder(Boulder(interior))
  id = state.add_piece(Piece.uncut(boulder, origin))
  state.news.tell(:everyone, "#{id} arrives, a {origin.name} boulder: {origin.reputation()}.")
}

fn count_down(edit state: State, id: PieceId, piece: Piece) {
  claim if (old state).has_piece(id, piece) { is_step(old state, state, id, piece) }

  var later = piece
  choice = later.count_down()
  if choice is some(:carve) { return carve(edit state, id, piece) }

  state.pieces.put(id, later)
  if choice is some(:saw(cut)) {
    state.news.tell(:everyone, "#{id} goes to the saw, for a cut {cut.label()}.")
  }
}

fn retire(edit state: State, id: PieceId, piece: Piece) {
  state.send(lapse_notices(id, piece))
  state.remove_piece(id, piece.boulder)
}

fn lapse_notices(id: PieceId, piece: Piece) -> List<Message> {
  piece.market.orders.flat_map(order => {
    purses.notice(order.owner, "#{id} is gone, so your order to {order.terms()} has lapsed.")
  })
}

// ## The saw

fn make_stroke(edit state: State, id: PieceId, piece: Piece, cut: Cut, number: Size) {
  claim if (old state).has_piece(id, piece) and piece.stage == :sawing(cut, number) {
    is_step(old state, state, id, piece)
  }

  (lower, upper) = cut.stroke(piece.region, number)
  var boulder = state.boulder(piece.boulder)
  boulder.expose(lower)
  boulder.expose(upper)
  state.news.tell(:everyone, report_stroke(id, piece.region, cut, number, boulder.exposed))
  state.boulders.put(piece.boulder, boulder)

  var later = piece
  later.count_stroke()
  state.pieces.put(id, later)
}

fn report_stroke(id: PieceId, piece: Region, cut: Cut, number: Size, chart: Chart) -> Text {
  (lower, upper) = cut.stroke(piece, number)
  progress = "{number + 1}/{cut.stroke_count(piece)}"
  faces = "{drawing.strip(chart, lower)} | {drawing.strip(chart, upper)}"
  cry = sawyers_cry((lower.cells() + upper.cells()).map(cell => chart[cell]))
  "#{id} stroke {progress}   {lower.label()} {faces} {upper.label()}{cry}"
}

fn sawyers_cry(grains: [Grain]) -> Str {
  if grains.has(:imperial) { return "   IMPERIAL GREEN!" }
  if grains.count(grain => grain is :green) >= 3 { return "   A streak of green!" }
  if grains.count(grain => grain is :crack) >= 3 { return "   The blade grates on a crack." }
  ""
}

// This comes a beat after the last stroke, so that there's time to trade on that one too.
fn split(edit state: State, id: PieceId, piece: Piece, cut: Cut) {
  claim if (old state).has_piece(id, piece) and finished_cut(piece) == cut {
    is_step(old state, state, id, piece)
  }

  (lower, upper) = piece.split(cut, state.boulder(piece.boulder).exposed)
  prove if finished_cut(piece) == cut {
    is_half(lower, piece, true) and is_half(upper, piece, false)
  }

  prove every name: Name {
    lower.market.promise(name) == 0 and upper.market.promise(name) == 0
  }

  (lower_id, upper_id) = (state.add_piece(lower), state.add_piece(upper))
  halves = "#{lower_id} ({lower.region.label()}) and #{upper_id} ({upper.region.label()})"
  state.news.tell(:everyone, "#{id} falls open into {halves}.")
  retire(edit state, id, piece)
  prove every name: Name { state.promises(name) <= (old state).promises(name) }
  prove every trader: Trader { state.purse(trader) == (old state).purse(trader) }
  prove if (old state).has_piece(id, piece) and finished_cut(piece) == cut {
    moves_piece(old state, state, id, piece)
  }
}

// ## The carvers

fn carve(edit state: State, id: PieceId, piece: Piece) {
  claim if (old state).has_piece(id, piece) and winner(piece) is some(:carve) {
    is_step(old state, state, id, piece)
  }

  boulder = state.boulder(piece.boulder)
  sales = carvers.auction(boulder, piece.region)
  strings = carvers.proceeds(sales)
  payouts = piece.market.register.divide(strings)
  messages = report_auction(id, piece, boulder.inspect(piece.region), sales, payouts)

  state.books.paid_by_carvers += strings * shares.coins_per_string
  state.post(entries_for(piece.market.register, strings))
  state.send(messages)
  retire(edit state, id, piece)
}

fn entries_for(register: Register, strings: Size) -> List<Entry> {
  claim every trader: Trader {
    purses.net(result, trader) == strings * register.held_by(trader)
  }

  register.divide(strings).map(payout => Entry { trader: payout.holder, coins: payout.coins })
}

// Everyone hears the total, but only the holders see the stone.
fn report_auction(
  id: PieceId,
  piece: Piece,
  inspected: Chart,
  sales: [Sale],
  payouts: [Payout],
) -> List<Message> {
  proceeds = carvers.proceeds(sales) * shares.coins_per_string
  wares = sales.map(sale => sale.winner.carver.ware).join(", ")
  outcome = if sales.is_empty() { "find nothing to bid for" } else { "pay {proceeds} ({wares})" }
  var messages: List<Message> = [:news(:everyone, "#{id} goes to the carvers, who {outcome}.")]

  details = drawing.layers(inspected, piece.region) + sales.map(sale => describe(sale))
  for payout in payouts {
    :player(name) = payout.holder else continue
    held = piece.market.register.held_by(payout.holder).with_noun("share", "shares")
    messages.push(:news(:only(name), details.map(line => "  {line}").join("\n")))
    messages += purses.notice(name, "#{id} pays you {payout.coins} for {held}.")
  }

  messages
}

fn describe(sale: Sale) -> Text {
  rivals = if sale.bid_count > 1 { "the best of {sale.bid_count} bids" } else { "the only bid" }
  "{sale.winner.label()}, {rivals}."
}
