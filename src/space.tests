expect Cell.parse("c4/2") == Cell { column: 2, row: 3, layer: 1 }
expect whole.label() == "a1/1-h6/4"
expect whole.cells().count(cell => not whole.has_on_surface(cell)) == 6 * 4 * 2

test "a cell outside the boulder isn't read" {
  expect Cell.parse(each("", "a1", "i1/1", "a0/1", "a7/1", "a1/5")) is none
}

test "a region lists each of its cells once" (region: Region) {
  expect region.cells() == whole.cells().filter(cell => region.contains(cell))
  expect region.cells().size == region.volume()
}
