// Why the steps of a beat add up to the whole.
part of work

// The first `done` pieces have had their step, and the rest are as they were.
spec fn is_partway(start: State, now: State, done: Int) -> Bool {
  all = start.pieces.entries()
  0 <= done <= all.size
    and now.is_valid()
    and now.boulders_made == start.boulders_made
    and now.pieces_made >= start.pieces_made
    and has_advanced(start, now, all[..done])
    and every i in done..all.size { identical(now.pieces.row(all[i].0), some(all[i].1)) }
}

proof fn step_keeps_valid(before: State, after: State, id: PieceId, piece: Piece) {
  require before.is_valid(),
    identical(before.pieces.row(id), some(piece)),
    is_step(before, after, id, piece)

  claim after.has_fresh_numbers()
  claim after.has_pieces_apart()
  claim after.covers_bids()
}

proof fn names_half(before: State, after: State, whole: Piece, is_lower: Bool, id: PieceId) {
  require Int(id) > before.pieces_made, is_half(after.pieces.row(id), whole, is_lower)

  claim has_new_half(before, after, whole, is_lower)
}

// A fate stands, as long as later steps leave that piece and all the new ones alone.
proof fn keeps_fate(start: State, before: State, after: State, id: PieceId, piece: Piece) {
  require has_met_fate(start, before, id, piece),
    identical(after.pieces.row(id), before.pieces.row(id))
  require every other: PieceId {
    if Int(other) > start.pieces_made and before.pieces.row(other) is not none {
      identical(after.pieces.row(other), before.pieces.row(other))
    }
  }

  claim has_met_fate(start, after, id, piece)
}

// What the arrival of a boulder does.
spec fn is_arrival(before: State, after: State) -> Bool {
  (id, boulder_id) = (PieceId(after.pieces_made), BoulderId(after.boulders_made))
  after.pieces_made == before.pieces_made + 1
    and after.boulders_made == before.boulders_made + 1
    and after.pieces.differs_only_at(before.pieces, id)
    and after.boulders.differs_only_at(before.boulders, boulder_id)
    and after.boulders.row(boulder_id) is some(boulder)
    and boulder.exposed.is_empty()
    and after.pieces.row(id) is some(piece)
    and piece.boulder == boulder_id
    and piece.market.orders.is_empty()
    and piece.market.register.held_by(:dealer) == 100
    and every trader: Trader { after.purse(trader) == before.purse(trader) }
}

proof fn arrival_ends_beat(start: State, before: State, after: State) {
  require start.is_valid(), before.is_valid(), is_beat(start, before), is_arrival(before, after)
  require before.boulders_made == start.boulders_made, before.pieces_made >= start.pieces_made

  claim after.is_valid() and is_beat(start, after)

  all = start.pieces.entries()
  prove after.has_fresh_numbers()
  prove after.has_pieces_apart()
  prove after.covers_bids()
  prove every (id, piece) in all { has_met_fate(start, after, id, piece) } by {
    keeps_fate(start, before, after, id, piece)
  }
}

proof fn next_step(start: State, before: State, after: State, done: Int) {
  require start.is_valid(), is_partway(start, before, done), done < start.pieces.entries().size
  require is_step(before, after, start.pieces.entries()[done].0, start.pieces.entries()[done].1)

  claim is_partway(start, after, done + 1)

  all = start.pieces.entries()
  (id, piece) = all[done]
  step_keeps_valid(before, after, id, piece)
  prove every i in 0..all.size { i == done or all[i].0 != id }
  prove every i in done + 1..all.size { identical(after.pieces.row(all[i].0), some(all[i].1)) }
  if finished_cut(piece) is not none {
    names_half(start, after, piece, true, PieceId(after.pieces_made - 1))
    names_half(start, after, piece, false, PieceId(after.pieces_made))
  }

  prove has_met_fate(start, after, id, piece)
  prove every other: PieceId {
    if Int(other) > start.pieces_made and before.pieces.row(other) is not none {
      identical(after.pieces.row(other), before.pieces.row(other))
    }
  }

  prove every i in 0..done { has_met_fate(start, after, all[i].0, all[i].1) } by {
    keeps_fate(start, before, after, all[i].0, all[i].1)
  }

  prove fetches(before, piece) == fetches(start, piece)
  prove has_paid(start, after, all[..done + 1])
  prove has_exposed(start, after, all[..done + 1])
  prove has_no_strays(start, after, all[..done + 1])
}
