import ./carvers

test "boulders from every origin range from duds to prizes" {
  origin = each(Origin.all)
  var rng = random.new(1), worths = List<Int>()
  for _ in 0..40 {
    boulder = stone.Boulder(dig(origin, edit rng))
    worths.push(carvers.auction(boulder, space.whole).sum(sale => sale.winner.strings))
  }

  worths.sort()
  expect worths[20] >= 100
  expect worths[39] >= 5 * worths[0]
}

test "every boulder is cracked somewhere" (origin: Origin, seed: Int) {
  var rng = random.new(seed)
  interior = dig(origin, edit rng)
  expect space.whole.cells().any(cell => interior.at(cell) is :crack)
}

// The cell that's nearest to where the line of cells through `start` meets the disk, if it does.
fn where_line_meets(crack: Crack, start: Cell, axis: space.Axis) -> Cell? {
  var offset = offset_from(crack.center, start)
  position = -dot(offset, crack.normal) / crack.normal[Int(axis)]
  offset[Int(axis)] += position
  if dot(offset, offset).sqrt() > crack.radius { return none }
  if not (0.0 <= position <= F64(axis.size - 1)) { return none }

  nearest = try position.round().to_int()
  space.whole.slice(axis, nearest, nearest).cells().first_where(cell => {
    space.Axis.all.all(other => other == axis or cell.along(other) == start.along(other))
  })
}

test "every line of cells that goes through a crack is cracked there, even at the rim" {
  var rng = random.new(1), crossings = 0
  for _ in 0..100 {
    crack = random_crack(edit rng)
    var interior = Interior.of_rock()
    add_crack(edit interior, crack)
    for axis in space.Axis.all {
      for start in space.whole.slice(axis, 0, 0).cells() {
        cell = where_line_meets(crack, start, axis) else continue
        expect interior.at(cell) is :crack
        crossings += 1
      }
    }
  }

  expect crossings > 1_000
}

test "a level crack between two layers spoils a disk in each, and nothing else" {
  var interior = Interior.of_rock()
  add_crack(edit interior, Crack { center: [3.0, 2.0, 1.5], normal: [0.0, 0.0, 1.0], radius: 1.0 })
  cracked = space.whole.cells().filter(cell => interior.at(cell) is :crack)
  expect cracked.map(cell => cell.label()).join(" ")
    == "d2/2 c3/2 d3/2 e3/2 d4/2 d2/3 c3/3 d3/3 e3/3 d4/3"
}
