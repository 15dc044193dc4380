// What players do. Each action edits a draft of the State, which is discarded if the action is
// refused, so none has to undo its earlier edits.
import ./drawing
import ./pieces { PieceId }
import ./players { Name }
import ./protocol { Action }
import ./refusal { Refusal }
import ./space { Cell }
import ./state { State }

pub const lamp_fee = 100

// Returns the reply.
pub fn perform(edit state: State, name: Name, action: Action) -> Text {
  lines = match action {
    :lamp(id, spot) => shine_lamp(edit state, name, id, spot)
  }

  lines.join("\n")
}

fn shine_lamp(edit state: State, name: Name, id: PieceId, spot: Cell) -> List<Text> {
  piece = state.piece(id)
  if not piece.region.has_on_surface(spot) { fail Refusal.not_on_surface }
  state.check_can_spend(name, lamp_fee)
  state.pay(:player(name), :dealer, lamp_fee)

  lit = state.boulder(piece.boulder).shine(piece.region, spot)
  state.remember(name, piece.boulder, lit)

  var lines: List<Text> = [
    "You pay {lamp_fee} for oil. The lamp shows {drawing.tally(lit.values())}.",
  ]
  lines.append(drawing.layers(state.chart_for(name, piece.boulder), piece.region))
  lines
}
