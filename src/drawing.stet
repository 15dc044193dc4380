// Draws stone and tables as text.
import unicode
import ./space { Axis, Cell, Region }
import ./stone { Chart, Grain }

const unseen = "?"

fn symbol(chart: Chart, cell: Cell) -> Str { chart.get(cell)?.symbol else unseen }

// Draws a piece from above, with its layers side by side.
pub fn layers(chart: Chart, piece: Region) -> List<Text> {
  var lines = List<Text>()
  for layer in piece.low.layer..=piece.high.layer {
    panel = layer_panel(chart, piece, layer)
    width = max(panel[0].size, panel[1].size) + 3
    lines.grow_to(panel.size, "")
    for i, line in panel { lines[i].add(line.pad_end(width)) }
  }

  for edit line in lines { line.truncate(line.trim_end().size) }

  lines
}

fn layer_panel(chart: Chart, piece: Region, layer: space.Layer) -> List<Text> {
  var heading = " "
  for column in piece.low.column..=piece.high.column { heading.add(" {Axis.column.label(column)}") }

  var lines: List<Text> = ["  layer {Axis.layer.label(layer)}", heading]
  for row in piece.low.row..=piece.high.row {
    var line = Axis.row.label(row)
    for column in piece.low.column..=piece.high.column {
      line.add(" {symbol(chart, Cell { column, row, layer })}")
    }

    lines.push(line)
  }

  lines
}

pub fn legend() -> Text {
  "{unseen} unseen   {Grain.all.map(grain => "{grain.symbol} {grain.name}").join("   ")}"
}

// As in "4 rock, 2 green".
pub fn tally(grains: [Grain]) -> Text {
  kinds = Grain.all.filter(kind => grains.has(kind))
  kinds.map(kind => "{grains.count(grain => grain == kind)} {kind.name}").join(", ")
}

// Draws a line of cells.
pub fn strip(chart: Chart, line: Region) -> Text {
  line.cells().map(cell => symbol(chart, cell)).join("")
}

pub fn in_columns(rows: [List<Text>]) -> List<Text> {
  unicode.format_table(rows, []).lines().map(line => "{line}")
}
