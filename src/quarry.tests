import ./carvers

test "boulders from every origin range from duds to prizes" {
  origin = each(Origin.all)
  var rng = random.new(1), worths = List<Int>()
  for _ in 0..40 {
    var boulder = stone.Boulder(dig(origin, edit rng))
    worths.push(carvers.auction(edit boulder, space.whole).sum(sale => sale.winner.strings))
  }

  worths.sort()
  expect worths[20] >= 100
  expect worths[39] >= 5 * worths[0]
}

test "every boulder is cracked somewhere" (origin: Origin, seed: Int) {
  var rng = random.new(seed)
  interior = dig(origin, edit rng)
  expect space.whole.cells().any(cell => interior.at(cell) is :crack)
}
