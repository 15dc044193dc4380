import ./helpers

test "a notebook that was saved as a chart keeps just its cells" (chart: Chart) {
  expect Notebook.upgrade(NotebookV1 { chart }).chart() == chart
}

test "what was seen of a boulder is swept away in batches once it has gone, and nothing else is" {
  var state = State.new()
  for _ in 0..3 {
    boulder = state.add_boulder(helpers.boulder_with([]))
    _ = state.add_piece(Piece.uncut(boulder, :river))
    for i in 0..=notebooks_per_sweep { state.remember("p{i}", boulder, Chart()) }
  }

  expect state.unswept_boulder() is none
  gone = each(1..=3)
  state.remove_piece(PieceId(gone), BoulderId(gone))
  for left in [1, 0, 0] {
    state.sweep()
    expect state.notebooks.count_under(BoulderId(gone)) == left
    expect state.notebooks.size() == 2 * (notebooks_per_sweep + 1) + left
  }

  expect state.unswept_boulder() is none
}
