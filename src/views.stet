// The replies to requests that only read.
import unicode
import ./drawing
import ./pieces { PieceId }
import ./players { Name }
import ./protocol { Query, Verb }
import ./refusal { Refusal }
import ./space { Axis, Region }
import ./state { State }

// `viewer` is none for a guest.
pub fn answer(state: State, viewer: Name?, query: Query) -> Text {
  lines = match query {
    :help => Verb.all.map(verb => "{verb.form.pad_end(26)}{verb.summary}")
    :me => account(state, viewer else fail Refusal.not_signed_in)
    :yard => yard(state)
    :look(id) => look(state, viewer, id)
  }

  lines.join("\n")
}

fn account(state: State, name: Name) -> List<Text> {
  ["{name} has {state.player(name).coins} coins."]
}

fn yard(state: State) -> List<Text> {
  if state.pieces.size() == 0 { return ["The yard is empty. A boulder is on its way."] }

  var rows: List<List<Text>> = [["piece", "skin", "size"]]
  for (id, piece) in state.pieces.all().to_list() {
    rows.push(["#{id}", piece.origin.name, dimensions(piece.region)])
  }

  in_columns(rows)
}

fn look(state: State, viewer: Name?, id: PieceId) -> List<Text> {
  piece = state.piece(id)
  var lines: List<Text> = [
    "#{id} is {dimensions(piece.region)}, with {piece.origin.name} skin: {piece.origin.reputation()}.",
  ]
  lines.append(drawing.layers(state.chart_for(viewer, piece.boulder), piece.region))
  lines.push(drawing.legend())
  lines
}

fn dimensions(region: Region) -> Text { Axis.all.map(axis => "{region.length(axis)}").join("x") }

fn in_columns(rows: [List<Text>]) -> List<Text> {
  unicode.format_table(rows, []).lines().map(line => "{line}")
}
