// Places in a boulder. A piece keeps the coordinates of the boulder that it was cut from.

pub const columns = 8
pub const rows = 6
pub const layers = 4

// These count from 0. Players see columns as letters, and rows and layers from 1.
pub type Column = Int where 0 <= it < columns
pub type Row = Int where 0 <= it < rows
pub type Layer = Int where 0 <= it < layers

pub data Cell { column: Column, row: Row, layer: Layer }

pub table Axis | size: Int {
  column       | columns
  row          | rows
  layer        | layers
}

// How players write a position along this axis.
pub fn Axis.label(self, position: Int) -> Text {
  if self is :column { "{Char(u8(Int('a') + position))}" } else { "{position + 1}" }
}

pub fn Axis.parse_label(self, label: Str) -> Int? {
  for position in 0..@size {
    if @label(position) == label { return position }
  }

  none
}

// ## Cells

// As in "c4/2", which is column c, row 4, layer 2.
pub fn Cell.label(self) -> Text {
  "{Axis.column.label(@column)}{Axis.row.label(@row)}/{Axis.layer.label(@layer)}"
}

pub fn Cell.parse(label: Str) -> Cell? { whole.cells().first_where(cell => cell.label() == label) }

pub fn Cell.along(self, axis: Axis) -> Int {
  match axis {
    :column => @column
    :row => @row
    :layer => @layer
  }
}

// How many faces lie between two cells, by the shortest way.
pub spec fn Cell.steps_to(self, other: Cell) -> Int {
  (@column - other.column).abs() + (@row - other.row).abs() + (@layer - other.layer).abs()
}

fn Cell.moved_to(self, axis: Axis, position: Int) -> Cell {
  require 0 <= position < axis.size

  match axis {
    :column => Cell { ..self, column: position }
    :row => Cell { ..self, row: position }
    :layer => Cell { ..self, layer: position }
  }
}

// ## Regions

// A box of cells, which includes both corners.
pub data Region { low: Cell, high: Cell }
  where low.column <= high.column and low.row <= high.row and low.layer <= high.layer

pub const whole = Region {
  low: Cell { column: 0, row: 0, layer: 0 },
  high: Cell { column: columns - 1, row: rows - 1, layer: layers - 1 },
}

pub fn Region.label(self) -> Text {
  if @low == @high { @low.label() } else { "{@low.label()}-{@high.label()}" }
}

pub fn Region.length(self, axis: Axis) -> Int { @high.along(axis) - @low.along(axis) + 1 }

pub fn Region.volume(self) -> Int { @length(:column) * @length(:row) * @length(:layer) }

pub fn Region.contains(self, cell: Cell) -> Bool {
  @low.column <= cell.column <= @high.column
    and @low.row <= cell.row <= @high.row
    and @low.layer <= cell.layer <= @high.layer
}

// In reading order, a layer at a time.
pub fn Region.cells(self) -> List<Cell> {
  claim every cell: Cell { result.has(cell) == @contains(cell) }
  claim every i in 0..result.size {
    every j in 0..i { result[i] != result[j] }
  }

  var cells = List<Cell>()
  for layer in @low.layer..@high.layer + 1 {
    for row in @low.row..@high.row + 1 {
      for column in @low.column..@high.column + 1 {
        invariant @is_listed_up_to(cells, layer, row, column)

        cells.push(Cell { column, row, layer })
      }
    }
  }

  cells
}

spec fn Region.is_listed_up_to(self, cells: [Cell], layer: Int, row: Int, column: Int) -> Bool {
  every cell: Cell {
    cells.has(cell)
      == (@contains(cell)
        and (cell.layer < layer
          or (cell.layer == layer
            and (cell.row < row or (cell.row == row and cell.column < column)))))
  }
}

// The part of this region from position `first` to `last` along an axis.
pub fn Region.slice(self, axis: Axis, first: Int, last: Int) -> Region {
  require @low.along(axis) <= first <= last <= @high.along(axis)

  Region { low: @low.moved_to(axis, first), high: @high.moved_to(axis, last) }
}

// The cells of this region that share a face with `cell`.
pub fn Region.neighbors(self, cell: Cell) -> List<Cell> {
  claim if @contains(cell) {
    every other: Cell {
      result.has(other) == (@contains(other) and cell.steps_to(other) == 1)
    }
  }

  var neighbors = List<Cell>()
  for done, axis in Axis.all {
    invariant if @contains(cell) {
      every other: Cell {
        neighbors.has(other)
          == (@contains(other)
            and cell.steps_to(other) == 1
            and Axis.all[..done].any(earlier => cell.along(earlier) != other.along(earlier)))
      }
    }

    position = cell.along(axis)
    if position > @low.along(axis) { neighbors.push(cell.moved_to(axis, position - 1)) }
    if position < @high.along(axis) { neighbors.push(cell.moved_to(axis, position + 1)) }
  }

  neighbors
}

pub fn Region.has_on_surface(self, cell: Cell) -> Bool {
  claim result
    == (@contains(cell) and any axis: Axis {
      cell.along(axis) == @low.along(axis) or cell.along(axis) == @high.along(axis)
    })

  @contains(cell) and @neighbors(cell).size < 6
}

pub fn Region.overlaps(self, other: Region) -> Bool {
  claim result or every cell: Cell { not (@contains(cell) and other.contains(cell)) }
  claim if result {
    any cell: Cell { @contains(cell) and other.contains(cell) }
  }

  spec corner = Cell {
    column: max(@low.column, other.low.column),
    row: max(@low.row, other.low.row),
    layer: max(@low.layer, other.low.layer),
  }

  prove (@contains(corner) and other.contains(corner))
    == any cell: Cell { @contains(cell) and other.contains(cell) }

  @low.column <= other.high.column
    and other.low.column <= @high.column
    and @low.row <= other.high.row
    and other.low.row <= @high.row
    and @low.layer <= other.high.layer
    and other.low.layer <= @high.layer
}

// How many cells a box spans along each axis.
pub data Extent { columns: Int, rows: Int, layers: Int }
  where @columns >= 1 and @rows >= 1 and @layers >= 1

pub spec fn Region.extent(self) -> Extent {
  Extent { columns: @length(:column), rows: @length(:row), layers: @length(:layer) }
}

// The box that starts at `low`, or none if it would stick out of this region.
pub fn Region.box_at(self, low: Cell, extent: Extent) -> Region? {
  claim every box: Region {
    (result == box)
      == (box.low == low and box.extent() == extent and @contains(low) and @contains(box.high))
  }

  high = Cell {
    column: try Column.of(low.column + extent.columns - 1),
    row: try Row.of(low.row + extent.rows - 1),
    layer: try Layer.of(low.layer + extent.layers - 1),
  }

  if @contains(low) and @contains(high) { Region { low, high } } else { none }
}
