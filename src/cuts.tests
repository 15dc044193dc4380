test "the strokes expose the two faces of a cut, and each of their cells once" (piece: Region) {
  axis = each(Axis.all)
  for after in 0..axis.size {
    cut = Cut { axis, after }
    if not cut.fits(piece) { continue }

    var exposed = List<Cell>()
    for number in 0..cut.stroke_count(piece) {
      (lower, upper) = cut.stroke(piece, number)
      exposed += lower.cells() + upper.cells()
    }

    faces = piece.cells().filter(cell => after <= cell.along(axis) <= after + 1)
    expect exposed.size == faces.size and Set.of(exposed) == Set.of(faces)
  }
}

test "a cut has to leave two cells on each side" {
  after = each(0..8)
  expect Cut { axis: :column, after }.fits(space.whole) == (1 <= after <= 5)
}
