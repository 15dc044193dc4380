// Where a saw can cut, what it leaves, and what each of its strokes exposes.
import ./space { Axis, Cell, Region }

const min_thickness = 2

// The blade goes between position `after` and the next, and wastes no stone.
pub data Cut { axis: Axis, after: Int } where 0 <= after < axis.size

pub fn Cut.label(self) -> Text { "after {@axis.name} {@axis.label(@after)}" }

pub fn Cut.fits(self, piece: Region) -> Bool {
  @after + 1 - piece.low.along(@axis) >= min_thickness
    and piece.high.along(@axis) - @after >= min_thickness
}

// Across the middle of the longest side, or none if the piece is too small to cut.
pub fn through_middle(piece: Region) -> Cut? {
  axis = try Axis.all.max_by(axis => piece.length(axis))
  cut = Cut { axis, after: (piece.low.along(axis) + piece.high.along(axis)) / 2 }
  if cut.fits(piece) { cut } else { none }
}

// The lower half, which has the positions up to `after`, and then the upper.
pub fn Cut.halves(self, piece: Region) -> (Region, Region) {
  require @fits(piece)

  // Each cell of the piece ends up in exactly one half, and the halves have no others.
  claim every cell: Cell {
    piece.contains(cell) == (result.0.contains(cell) or result.1.contains(cell))
      and not (result.0.contains(cell) and result.1.contains(cell))
  }

  (
    piece.slice(@axis, piece.low.along(@axis), @after),
    piece.slice(@axis, @after + 1, piece.high.along(@axis)),
  )
}

// The blade advances along this axis, by one cell for each stroke.
pub fn Cut.travel(self) -> Axis {
  if @axis is :column { :row } else { :column }
}

pub fn Cut.stroke_count(self, piece: Region) -> Int { piece.length(@travel()) }

// The line of cells that a stroke exposes on each side, lower first. Strokes count from 0.
pub fn Cut.stroke(self, piece: Region, number: Int) -> (Region, Region) {
  require @fits(piece) and 0 <= number < @stroke_count(piece)

  position = piece.low.along(@travel()) + number
  sheet = piece.slice(@travel(), position, position)
  (sheet.slice(@axis, @after, @after), sheet.slice(@axis, @after + 1, @after + 1))
}
