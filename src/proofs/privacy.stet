// Proofs that a viewer can't tell a yard from a twin that has other stone wherever they haven't
// looked. Nothing calls these functions.
import ../actions
import ../appraisal
import ../carvers
import ../pieces { BoulderId, PieceId }
import ../players { Name }
import ../protocol { Action, Query }
import ../quarry { Origin }
import ../refusal { Refusal }
import ../space { Cell }
import ../state { State }
import ../stone { Interior }
import ../views
import ../work

// The two yards differ at most in what's inside their boulders, and in what players other than
// `viewer` have seen.
pub spec fn look_alike(state: State, twin: State, viewer: Name?) -> Bool {
  identical(state.players, twin.players)
    and identical(state.pieces, twin.pieces)
    and identical(state.news, twin.news)
    and state.books == twin.books
    and state.beats_to_arrival == twin.beats_to_arrival
    and state.boulders_made == twin.boulders_made
    and state.pieces_made == twin.pieces_made
    and every id: BoulderId {
      identical(state.boulders.row(id)?.exposed, twin.boulders.row(id)?.exposed)
        and if viewer is some(name) { state.has_same_notebook(twin, name, id) }
    }
}

type Outcome = replied(Text) | refused(Refusal)

// It's refused for the same reason in both yards, or in neither.
spec fn is_refused_alike(reply: Outcome, twins_reply: Outcome) -> Bool {
  reply == twins_reply or (reply is :replied(_) and twins_reply is :replied(_))
}

fn ask(state: State, viewer: Name?, query: Query, beat: Duration) -> Outcome {
  :replied(views.answer(state, viewer, query, beat) catch reason { return :refused(reason) })
}

fn attempt(edit state: State, actor: Name, action: Action) -> Outcome {
  :replied(actions.perform(edit state, actor, action) catch reason { return :refused(reason) })
}

// `look`, `yard` and the rest give the same reply or refusal in both yards.
pub fn queries_keep_secrets(
  state: State,
  twin: State,
  viewer: Name?,
  query: Query,
  beat: Duration,
) -> Bool fails nothing {
  proved require look_alike(state, twin, viewer)

  claim result

  ask(state, viewer, query, beat) == ask(twin, viewer, query, beat)
}

fn appraise(state: State, viewer: Name, id: PieceId) -> Outcome {
  :replied(appraisal.report(appraisal.gather(state, viewer, id) catch reason {
    return :refused(reason)
  }))
}

// So does `appraise`.
pub fn appraisals_keep_secrets(state: State, twin: State, viewer: Name, id: PieceId) -> Bool
    fails nothing {
  proved require look_alike(state, twin, viewer)

  claim result

  appraise(state, viewer, id) == appraise(twin, viewer, id)
}

// ## Actions

// An order, a cancellation, a gift or a vote gets the same reply in both yards, which then still
// look alike. Lamps and shows do reveal stone, so they have their own proofs below.
pub fn dealings_and_votes_keep_secrets(
  edit state: State,
  edit twin: State,
  viewer: Name?,
  actor: Name,
  action: Action,
) -> ProofOnly<Bool> fails nothing {
  proved require look_alike(state, twin, viewer), action is not :lamp(_, _) | :show(_, _)

  claim result

  reply = attempt(edit state, actor, action)
  twins_reply = attempt(edit twin, actor, action)
  proof_only(reply == twins_reply and look_alike(state, twin, viewer))
}

// A lamp is refused alike in both yards. Whatever it shows, nobody else can tell.
pub fn lamps_keep_secrets(
  edit state: State,
  edit twin: State,
  viewer: Name?,
  actor: Name,
  id: PieceId,
  spot: Cell,
) -> ProofOnly<Bool> fails nothing {
  proved require look_alike(state, twin, viewer)

  claim result

  reply = attempt(edit state, actor, :lamp(id, spot))
  twins_reply = attempt(edit twin, actor, :lamp(id, spot))
  prove (reply is :refused(_)) == (twins_reply is :refused(_))
  prove reply is :replied(_) or reply == twins_reply
  prove viewer == actor or look_alike(state, twin, viewer)
  proof_only(
    is_refused_alike(reply, twins_reply) and (viewer == actor or look_alike(state, twin, viewer))
  )
}

// Its owner learns what's in the cells that it lights, and no more.
pub fn own_lamps_keep_secrets(
  edit state: State,
  edit twin: State,
  viewer: Name,
  id: PieceId,
  spot: Cell,
) -> ProofOnly<Bool> fails nothing {
  proved require look_alike(state, twin, viewer)

  claim result

  piece = state.pieces.get(id) else return proof_only(true)
  (real, other) = (state.boulder(piece.boulder), twin.boulder(piece.boulder))
  reply = attempt(edit state, viewer, :lamp(id, spot))
  twins_reply = attempt(edit twin, viewer, :lamp(id, spot))
  prove (reply is :refused(_)) == (twins_reply is :refused(_))
  prove if reply is :refused(_) { reply == twins_reply and look_alike(state, twin, viewer) }
  proof if reply is :replied(_) and real.agrees_in_light(other, piece.region, spot) {
    stone.lamp_tells_only_of_lit_cells(real, other, piece.region, spot)
    prove identical(real.shine(piece.region, spot), other.shine(piece.region, spot))
    prove look_alike(state, twin, viewer)
    prove reply == twins_reply
  }

  proof_only(
    if real.agrees_in_light(other, piece.region, spot) {
      reply == twins_reply and look_alike(state, twin, viewer)
    }
  )
}

// A show is refused alike in both yards. Its reply says nothing of what the partner knew, and only
// the partner can tell what was in it.
pub fn shows_keep_secrets(
  edit state: State,
  edit twin: State,
  viewer: Name?,
  actor: Name,
  id: PieceId,
  partner: Name,
) -> ProofOnly<Bool> fails nothing {
  proved require look_alike(state, twin, viewer)

  claim result

  reply = attempt(edit state, actor, :show(id, partner))
  twins_reply = attempt(edit twin, actor, :show(id, partner))
  proof_only(
    is_refused_alike(reply, twins_reply)
      and (viewer != actor or reply == twins_reply)
      and (viewer == partner or look_alike(state, twin, viewer))
  )
}

// The partner learns what the other has seen of that piece, and no more.
pub fn being_shown_keeps_secrets(
  edit state: State,
  edit twin: State,
  viewer: Name,
  actor: Name,
  id: PieceId,
) -> ProofOnly<Bool> fails nothing {
  proved require look_alike(state, twin, viewer)

  claim result

  piece = state.pieces.get(id) else return proof_only(true)
  (seen, twins_seen) = (state.seen_of(actor, piece), twin.seen_of(actor, piece))
  _ = attempt(edit state, actor, :show(id, viewer))
  _ = attempt(edit twin, actor, :show(id, viewer))
  proof_only(if identical(seen, twins_seen) { look_alike(state, twin, viewer) })
}

// ## Beats

// After a stroke or an auction, there's too much for the prover to compare at once. Calling this
// has it take one at a time the parts of the yards that may have changed.
proof fn compare_parts(state: State, twin: State, boulder: BoulderId) {
  require identical(state.pieces, twin.pieces)
  require identical(state.boulders.row(boulder)?.exposed, twin.boulders.row(boulder)?.exposed)
  require state.books == twin.books
  require identical(state.news, twin.news)
  require identical(state.players, twin.players)
}

// Nothing tells a new boulder from another with the same skin, not even the dealer's price.
pub fn arrivals_keep_secrets(
  edit state: State,
  edit twin: State,
  viewer: Name?,
  origin: Origin,
  interior: Interior,
  twins_interior: Interior,
) -> ProofOnly<Bool> fails nothing {
  proved require look_alike(state, twin, viewer)

  claim result

  work.receive_boulder(edit state, origin, interior)
  work.receive_boulder(edit twin, origin, twins_interior)
  proof_only(look_alike(state, twin, viewer))
}

// A vote that goes on, or that sends a piece to the saw, reveals nothing.
pub fn countdowns_keep_secrets(
  edit state: State,
  edit twin: State,
  viewer: Name?,
  id: PieceId,
) -> ProofOnly<Bool> fails nothing {
  proved require look_alike(state, twin, viewer)

  claim result

  piece = state.pieces.get(id) else return proof_only(true)
  if piece.stage is :sawing(_, _) or work.winner(piece) is some(:carve) { return proof_only(true) }
  work.advance(edit state, id, piece)
  work.advance(edit twin, id, piece)
  proof_only(look_alike(state, twin, viewer))
}

// Nor does a piece that falls open, though the dealer prices its halves.
pub fn splits_keep_secrets(
  edit state: State,
  edit twin: State,
  viewer: Name?,
  id: PieceId,
) -> ProofOnly<Bool> fails nothing {
  proved require look_alike(state, twin, viewer)

  claim result

  piece = state.pieces.get(id) else return proof_only(true)
  :sawing(cut, done) = piece.stage else return proof_only(true)
  if done < cut.stroke_count(piece.region) { return proof_only(true) }
  work.advance(edit state, id, piece)
  work.advance(edit twin, id, piece)
  proof_only(look_alike(state, twin, viewer))
}

// A stroke, and its news, tell only of the two lines of cells at the blade.
pub fn strokes_keep_secrets(
  edit state: State,
  edit twin: State,
  viewer: Name?,
  id: PieceId,
) -> ProofOnly<Bool> fails nothing {
  proved require look_alike(state, twin, viewer)

  claim result

  piece = state.pieces.get(id) else return proof_only(true)
  :sawing(cut, done) = piece.stage else return proof_only(true)
  if done >= cut.stroke_count(piece.region) { return proof_only(true) }
  (lower, upper) = cut.stroke(piece.region, done)
  (real, other) = (state.boulder(piece.boulder), twin.boulder(piece.boulder))
  work.advance(edit state, id, piece)
  work.advance(edit twin, id, piece)
  spec agree = real.agrees_in(other, lower) and real.agrees_in(other, upper)
  proof if agree {
    // The stroke finds the same in both yards, on each side of the blade.
    stone.inspection_tells_only_of_region(real, other, lower)
    stone.inspection_tells_only_of_region(real, other, upper)
    prove identical(real.exposed, other.exposed)
    prove identical(real.inspect(lower), other.inspect(lower))
    prove identical(real.inspect(upper), other.inspect(upper))
    compare_parts(state, twin, piece.boulder)
  }

  proof_only(if agree { look_alike(state, twin, viewer) })
}

// An auction tells only of the piece that's sold, and not of the rest of its boulder.
pub fn auctions_keep_secrets(
  edit state: State,
  edit twin: State,
  viewer: Name?,
  id: PieceId,
) -> ProofOnly<Bool> fails nothing {
  proved require look_alike(state, twin, viewer)

  claim result

  piece = state.pieces.get(id) else return proof_only(true)
  if work.winner(piece) is not some(:carve) { return proof_only(true) }
  (real, other) = (state.boulder(piece.boulder), twin.boulder(piece.boulder))
  work.advance(edit state, id, piece)
  work.advance(edit twin, id, piece)
  spec agree = real.agrees_in(other, piece.region)
  proof if agree {
    stone.inspection_tells_only_of_region(real, other, piece.region)
    prove identical(real.inspect(piece.region), other.inspect(piece.region))
    prove carvers.auction(real, piece.region) == carvers.auction(other, piece.region)
    compare_parts(state, twin, piece.boulder)
  }

  proof_only(if agree { look_alike(state, twin, viewer) })
}
