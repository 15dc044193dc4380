// What the claims on a beat mean: what becomes of each piece, and who is paid for it.
part of work

// What wins a piece's vote, if that closes at the next beat.
pub fn winner(piece: Piece) -> ballots.Choice? {
  :voting(ballot) = piece.stage else return none
  if ballot.beats_left > 1 { return none }
  ballot.outcome(piece.region, piece.market.register)
}

// It's optional only because that lets a proof add it up.
fn price(boulder: Boulder, piece: Region) -> Size? {
  carvers.proceeds(carvers.auction(boulder, piece))
}

// The strings of coins that the carvers would pay for this part of a boulder.
pub spec fn auction_price(boulder: Boulder, piece: Region) -> Size? {
  price(boulder.sealed(), piece)
}

// The strings of coins that the carvers pay for a piece at the next beat.
spec fn fetches(state: State, piece: Piece) -> Int {
  boulder = state.boulders.row(piece.boulder) else return 0
  if winner(piece) is some(:carve) { price(boulder.sealed(), piece.region) else 0 } else { 0 }
}

spec fn payout(state: State, piece: Piece, trader: Trader) -> Int {
  fetches(state, piece) * piece.market.register.held_by(trader)
}

// The cut that a piece falls open along, at the next beat.
spec fn finished_cut(piece: Piece) -> Cut? {
  :sawing(cut, done) = piece.stage else return none
  if done == cut.stroke_count(piece.region) { cut } else { none }
}

// Whether the next beat's stroke runs along this cell.
spec fn is_at_blade(piece: Piece, cell: Cell) -> Bool {
  :sawing(cut, done) = piece.stage else return false
  piece.region.contains(cell)
    and cut.after <= cell.along(cut.axis) <= cut.after + 1
    and cell.along(cut.travel()) == piece.region.low.along(cut.travel()) + done
}

// A piece that stays keeps its stone, its owners and their orders, and moves a beat further on.
spec fn has_moved_on(was: Piece, now: Piece) -> Bool {
  now.boulder == was.boulder
    and now.region == was.region
    and identical(now.market, was.market)
    and match (was.stage, now.stage) {
      (:voting(earlier), :voting(later)) => later.beats_left == earlier.beats_left - 1
        and later.beats_left > 0
        and later.votes == earlier.votes
      (:voting(_), :sawing(cut, done)) => winner(was) == :saw(cut) and done == 0
      (:sawing(cut, done), :sawing(later_cut, later_done)) =>
        later_cut == cut and later_done == done + 1
      (:sawing(_, _), :voting(_)) => false
    }
}

// One side of a finished cut, with the same owners as the whole, and no orders.
spec fn is_half(half: Piece?, whole: Piece, is_lower: Bool) -> Bool {
  piece = half else return false
  cut = finished_cut(whole) else return false
  piece.boulder == whole.boulder
    and identical(piece.market.register, whole.market.register)
    and piece.market.orders.is_empty()
    and every cell: Cell {
      piece.region.contains(cell)
        == (whole.region.contains(cell) and (cell.along(cut.axis) <= cut.after) == is_lower)
    }
}

// What a whole beat does. Each piece meets its fate, and no other stone appears but a new boulder.
spec fn is_beat(before: State, after: State) -> Bool {
  has_advanced(before, after, before.pieces.entries())
}

spec fn has_advanced(before: State, after: State, done: [(PieceId, Piece)]) -> Bool {
  (every (id, piece) in done { has_met_fate(before, after, id, piece) })
    and has_paid(before, after, done)
    and has_exposed(before, after, done)
    and has_no_strays(before, after, done)
}

spec fn has_met_fate(before: State, after: State, id: PieceId, piece: Piece) -> Bool {
  match after.pieces.row(id) {
    some(now) =>
      has_moved_on(piece, now) and winner(piece) is not some(:carve) and finished_cut(piece) is none
    none => winner(piece) is some(:carve)
      or (has_new_half(before, after, piece, true) and has_new_half(before, after, piece, false))
  }
}

spec fn has_new_half(before: State, after: State, whole: Piece, is_lower: Bool) -> Bool {
  any id: PieceId {
    Int(id) > before.pieces_made and is_half(after.pieces.row(id), whole, is_lower)
  }
}

spec fn has_paid(before: State, after: State, done: [(PieceId, Piece)]) -> Bool {
  every trader: Trader {
    after.purse(trader) == before.purse(trader) + done.sum(entry => payout(before, entry.1, trader))
  }
}

// A new boulder shows nothing, and an old one only what it did, and what the blades have reached.
spec fn has_exposed(before: State, after: State, done: [(PieceId, Piece)]) -> Bool {
  every id: BoulderId {
    if after.boulders.row(id) is some(now) {
      match before.boulders.row(id) {
        none => Int(id) > before.boulders_made and now.exposed.is_empty()
        some(was) => now.has_same_interior(was) and every cell: Cell {
          now.exposed.has(cell)
            == (was.exposed.has(cell)
              or any (_, piece) in done { piece.boulder == id and is_at_blade(piece, cell) })
        }
      }
    }
  }
}

// Each new piece is a half of an old one, or is a whole new boulder that the dealer owns.
spec fn has_no_strays(before: State, after: State, done: [(PieceId, Piece)]) -> Bool {
  every id: PieceId {
    if after.pieces.row(id) is some(piece) and before.pieces.row(id) is none {
      (Int(piece.boulder) > before.boulders_made and piece.market.register.held_by(:dealer) == 100)
        or any (_, whole) in done { is_half(piece, whole, true) or is_half(piece, whole, false) }
    }
  }
}

// What one piece's part of a beat does.
spec fn is_step(before: State, after: State, id: PieceId, piece: Piece) -> Bool {
  moves_piece(before, after, id, piece)
    and exposes_stroke(before, after, piece)
    and (every name: Name { after.promises(name) <= before.promises(name) })
    and (every other: PieceId {
      if after.pieces.row(other) is some(left) and before.boulders.row(left.boulder) is not none {
        after.boulders.row(left.boulder) is not none
      }
    })
    and every trader: Trader {
      after.purse(trader) == before.purse(trader) + payout(before, piece, trader)
    }
}

spec fn moves_piece(before: State, after: State, id: PieceId, piece: Piece) -> Bool {
  if finished_cut(piece) is not none {
    (lower, upper) = (PieceId(after.pieces_made - 1), PieceId(after.pieces_made))
    after.pieces_made == before.pieces_made + 2
      and after.pieces.row(id) is none
      and is_half(after.pieces.row(lower), piece, true)
      and is_half(after.pieces.row(upper), piece, false)
      and every other: PieceId {
        other == id
          or other == lower
          or other == upper
          or identical(after.pieces.row(other), before.pieces.row(other))
      }
  } else {
    after.pieces_made == before.pieces_made
      and after.pieces.differs_only_at(before.pieces, id)
      and match after.pieces.row(id) {
        some(now) => has_moved_on(piece, now) and winner(piece) is not some(:carve)
        none => winner(piece) is some(:carve)
      }
  }
}

spec fn exposes_stroke(before: State, after: State, piece: Piece) -> Bool {
  after.boulders_made == before.boulders_made and every id: BoulderId {
    if after.boulders.row(id) is some(now) {
      before.boulders.row(id) is some(was) and now.has_same_interior(was) and every cell: Cell {
        now.exposed.has(cell)
          == (was.exposed.has(cell) or (id == piece.boulder and is_at_blade(piece, cell)))
      }
    }
  }
}
