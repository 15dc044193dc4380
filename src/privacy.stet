// Proofs that a viewer can't tell a yard from a twin that has other stone wherever they haven't
// looked. Nothing calls these functions.
import ./actions
import ./stone
import ./pieces { PieceId }
import ./space { Cell }
import ./players { Name }
import ./protocol { Action, Query }
import ./refusal { Refusal }
import ./state { State }
import ./views

type Outcome = replied(Text) | refused(Refusal)

fn ask(state: State, viewer: Name?, query: Query, beat: Duration) -> Outcome {
  :replied(views.answer(state, viewer, query, beat) catch reason { return :refused(reason) })
}

fn attempt(edit state: State, actor: Name, action: Action) -> Outcome {
  :replied(actions.perform(edit state, actor, action) catch reason { return :refused(reason) })
}

pub fn queries_keep_secrets(
  state: State,
  twin: State,
  viewer: Name?,
  query: Query,
  beat: Duration,
) -> Bool fails nothing {
  proved require state.looks_like(twin, viewer)

  claim result

  ask(state, viewer, query, beat) == ask(twin, viewer, query, beat)
}

pub fn news_keeps_secrets(state: State, twin: State, viewer: Name?, seen: Size) -> Bool
    fails nothing {
  proved require state.looks_like(twin, viewer)

  claim result

  state.news.since(seen, viewer) == twin.news.since(seen, viewer)
}

// Whoever trades or votes is sent the same in both yards, which then still look alike.
pub fn actions_keep_secrets(
  edit state: State,
  edit twin: State,
  viewer: Name?,
  actor: Name,
  action: Action,
) -> ProofOnly<Bool> fails nothing {
  proved require state.looks_like(twin, viewer), action is not :lamp(_, _)

  claim result

  reply = attempt(edit state, actor, action)
  twins_reply = attempt(edit twin, actor, action)
  proof_only(reply == twins_reply and state.looks_like(twin, viewer))
}

// A lamp is refused alike in both yards. Whatever it shows, nobody else can tell.
pub fn lamps_keep_secrets(
  edit state: State,
  edit twin: State,
  viewer: Name?,
  actor: Name,
  id: PieceId,
  spot: Cell,
) -> ProofOnly<Bool> fails nothing {
  proved require state.looks_like(twin, viewer)

  claim result

  reply = attempt(edit state, actor, :lamp(id, spot))
  twins_reply = attempt(edit twin, actor, :lamp(id, spot))
  prove (reply is :refused(_)) == (twins_reply is :refused(_))
  prove reply is :replied(_) or reply == twins_reply
  prove viewer == actor or state.looks_like(twin, viewer)
  is_refused_alike = reply == twins_reply or (reply is :replied(_) and twins_reply is :replied(_))
  proof_only(is_refused_alike and (viewer == actor or state.looks_like(twin, viewer)))
}

// Its owner learns what's in the cells that it lights, and no more.
pub fn own_lamps_keep_secrets(
  edit state: State,
  edit twin: State,
  viewer: Name,
  id: PieceId,
  spot: Cell,
) -> ProofOnly<Bool> fails nothing {
  proved require state.looks_like(twin, viewer)

  claim result

  piece = state.pieces.get(id) else return proof_only(true)
  (real, other) = (state.boulder(piece.boulder), twin.boulder(piece.boulder))
  reply = attempt(edit state, viewer, :lamp(id, spot))
  twins_reply = attempt(edit twin, viewer, :lamp(id, spot))
  proof if reply is :replied(_) and real.agrees_in_light(other, piece.region, spot) {
    stone.lamp_tells_only_of_lit_cells(real, other, piece.region, spot)
  }

  proof_only(
    if real.agrees_in_light(other, piece.region, spot) {
      reply == twins_reply and state.looks_like(twin, viewer)
    }
  )
}
