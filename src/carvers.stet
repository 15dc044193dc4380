// The carvers, and the auction in which they buy blocks out of a piece.
import ./space { Cell, Extent, Region }
import ./stone { Boulder, Chart }

// Each carver wants a block of one shape, turned any way. They bid `rate` strings of coins for each
// point of grade in it.
pub table Carver | title: Str   | ware: Str | long: Int | wide: Int | thick: Int | rate: Int {
  lu             | "Master Lu"  | "statue"  | 3         | 2         | 2          | 3
  qiao           | "Madam Qiao" | "bangle"  | 3         | 3         | 1          | 3
  tan            | "Old Tan"    | "cup"     | 2         | 2         | 2          | 2
  mei            | "Sister Mei" | "pendant" | 2         | 2         | 1          | 2
  fang           | "Widow Fang" | "hairpin" | 3         | 1         | 1          | 1
  bao            | "Little Bao" | "bead"    | 1         | 1         | 1          | 1
}

pub data Bid { carver: Carver, block: Region, strings: Size }

// One round of an auction.
pub data Sale { winner: Bid, bid_count: Size }

spec fn has_shape(block: Region, carver: Carver) -> Bool {
  (a, b, c) = (block.length(:column), block.length(:row), block.length(:layer))
  max(a, max(b, c)) == carver.long
    and min(a, min(b, c)) == carver.thick
    and a + b + c == carver.long + carver.wide + carver.thick
}

spec fn is_charted_jade(chart: Chart, piece: Region, block: Region) -> Bool {
  every cell: Cell {
    if block.contains(cell) {
      piece.contains(cell) and chart.get(cell) is some(:pale | :green | :imperial)
    }
  }
}

spec fn are_apart(a: Region, b: Region) -> Bool {
  every cell: Cell { not (a.contains(cell) and b.contains(cell)) }
}

// The carvers inspect the whole piece, and then bid in rounds. In each round, everyone who has yet
// to buy bids for their best block in the stone that's left, and the highest bid wins.
pub fn auction(edit boulder: Boulder, piece: Region) -> List<Sale> {
  // A carver pays only for a block of their shape that's inside the piece, and really is all jade.
  claim every sale in result { has_shape(sale.winner.block, sale.winner.carver) }
  claim every sale in result {
    every cell: Cell {
      if sale.winner.block.contains(cell) {
        piece.contains(cell) and (old boulder).true_grain(cell) is :pale | :green | :imperial
      }
    }
  }

  // No stone is sold twice.
  claim every i in 0..result.size {
    every j in 0..i { are_apart(result[i].winner.block, result[j].winner.block) }
  }

  boulder.expose(piece)
  var sales = List<Sale>()
  while next_sale(boulder.exposed, piece, sales) is some(sale) { sales.push(sale) }

  sales
}

fn next_sale(chart: Chart, piece: Region, sold: [Sale]) -> Sale? {
  claim if result is some(sale) { is_sound(sale.winner, chart, piece, sold) }

  var bids = List<Bid>()
  for carver in Carver.all {
    if sold.any(sale => sale.winner.carver == carver) { continue }
    if best_bid(carver, chart, piece, sold) is some(bid) { bids.push(bid) }
  }

  Sale { winner: try bids.max_by(bid => bid.strings), bid_count: bids.size }
}

spec fn is_sound(bid: Bid, chart: Chart, piece: Region, sold: [Sale]) -> Bool {
  has_shape(bid.block, bid.carver)
    and is_charted_jade(chart, piece, bid.block)
    and every sale in sold { are_apart(bid.block, sale.winner.block) }
}

fn best_bid(carver: Carver, chart: Chart, piece: Region, sold: [Sale]) -> Bid? {
  claim if result is some(bid) { is_sound(bid, chart, piece, sold) }

  var bids = List<Bid>()
  for corner in piece.cells() {
    invariant every bid in bids { is_sound(bid, chart, piece, sold) }

    for extent in carver.turnings() {
      invariant every bid in bids { is_sound(bid, chart, piece, sold) }

      block = piece.box_at(corner, extent) else continue
      if sold.any(sale => block.overlaps(sale.winner.block)) { continue }
      grade = flawless_grade(chart, block) else continue
      bids.push(Bid { carver, block, strings: carver.rate * grade })
    }
  }

  bids.max_by(bid => bid.strings)
}

fn Carver.turnings(self) -> List<Extent> {
  [
    Extent { columns: @long, rows: @wide, layers: @thick },
    Extent { columns: @long, rows: @thick, layers: @wide },
    Extent { columns: @wide, rows: @long, layers: @thick },
    Extent { columns: @wide, rows: @thick, layers: @long },
    Extent { columns: @thick, rows: @long, layers: @wide },
    Extent { columns: @thick, rows: @wide, layers: @long },
  ]
}

// The total grade of a block, or none unless all of it is known to be jade.
fn flawless_grade(chart: Chart, block: Region) -> Size? {
  claim if result is not none {
    every cell in block.cells() { chart.get(cell) is some(:pale | :green | :imperial) }
  }

  var total = 0
  for cell in block.cells() {
    grain = try chart.get(cell)
    if not grain.is_jade() { return none }
    total += grain.grade
  }

  total
}
