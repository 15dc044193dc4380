import ./helpers { boulder_with, region }
import ./stone { Chart, Grain }

fn sold(piece: Str, patches: [(Str, Grain)]) -> Text {
  boulder = boulder_with(patches)
  bids = auction(boulder, region(piece)).map(sale => sale.winner)
  bids.map(bid => "{bid.carver.ware} {bid.block.label()} {bid.strings}").join(", ")
}

test "nobody bids for rock" { expect sold("a1/1-d3/4", []) == "" }

test "the highest bid wins, and the others make do with what's left" {
  expect sold("a1/1-d3/4", [("a1/1-d2/2", :green), ("a3/4", :pale)])
    == "statue a1/1-c2/2 108, pendant d1/1-d2/2 24, bead a3/4 1"
}

test "a carver bids for their richest block, and buys only one" {
  expect sold("a1/1-d3/4", [("a1/1", :pale), ("c2/2", :imperial), ("d3/4", :green)])
    == "bead c2/2 8"
}

test "a block can't cross a crack" {
  expect sold("a1/1-d3/4", [("a1/1-c2/2", :green), ("b1/1-b3/4", :crack)])
    == "pendant a1/1-a2/2 24, bead c1/1 3"
}

test "a block can't cross a cut" {
  expect sold("a1/1-b3/4", [("a1/1-c2/2", :green)]) == "cup a1/1-b2/2 48"
}

test "a block is found whichever way it lies, even in the far corner" {
  block = each("f4/4-h6/4", "f6/2-h6/4", "h4/2-h6/4")
  expect sold("e4/1-h6/4", [(block, :pale)]) == "bangle {block} 27"
}

test "a tie goes to the carver who is listed first" {
  expect sold("a1/1-d3/4", [
    ("a1/1-b2/1", :pale),
    ("b1/1", :green),
    ("d1/1", :imperial),
    ("c1/1", :pale),
  ]) == "pendant a1/1-b2/1 12, bead d1/1 8"
}

// Every box in the piece that's all jade and hasn't been sold, found by trying each pair of
// corners.
fn unsold_blocks(chart: Chart, piece: Region, gone: Set<Cell>) -> List<Region> {
  var blocks = List<Region>()
  left = piece.cells().filter(cell => chart[cell] is not :rock | :crack and not gone.has(cell))
  for low in left {
    for high in left {
      if low.column > high.column or low.row > high.row or low.layer > high.layer { continue }
      block = Region { low, high }
      if block.cells().all(cell => left.has(cell)) { blocks.push(block) }
    }
  }

  blocks
}

// What a carver would pay for a flawless block, which is 0 if it's the wrong shape.
fn plain_price(chart: Chart, carver: Carver, block: Region) -> Int {
  sides = space.Axis.all.map(axis => block.length(axis)).sorted()
  if sides != [carver.thick, carver.wide, carver.long] { return 0 }
  carver.rate * block.cells().sum(cell => chart[cell].grade)
}

test "each round's price is the best that a plain search finds" (grains: [Grain; 36]) {
  piece = region("c2/1-e4/4")
  var interior = stone.Interior.of_rock()

  // Mostly jade, or the large shapes would seldom fit.
  for i, cell in piece.cells() {
    interior.set(cell, if grains[i] is :rock { :pale } else { grains[i] })
  }

  boulder = Boulder(interior)
  chart = Map.of(piece.cells(), cell => (cell, interior.at(cell)))
  var waiting = Set.of(Carver.all), gone = Set<Cell>()
  sales = auction(boulder, piece)
  for round in 0..=sales.size {
    var best = 0
    for block in unsold_blocks(chart, piece, gone) {
      for carver in waiting { best = max(best, plain_price(chart, carver, block)) }
    }

    expect (sales.get(round)?.winner.strings else 0) == best
    if sales.get(round) is some(sale) {
      expect plain_price(chart, sale.winner.carver, sale.winner.block) == best
      expect waiting.swap_remove(sale.winner.carver)
      gone.extend(sale.winner.block.cells())
    }
  }
}
