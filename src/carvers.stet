// The carvers, and the auction in which they buy blocks out of a piece.
import ./space { Cell, Extent, Region }
import ./stone { Boulder }

// Each carver wants a block of one shape, turned any way. They bid `rate` strings of coins for each
// point of grade in it.
pub table Carver | title: Str   | ware: Str | long: Int | wide: Int | thick: Int | rate: Int {
  lu             | "Master Lu"  | "statue"  | 3         | 2         | 2          | 3
  qiao           | "Madam Qiao" | "bangle"  | 3         | 3         | 1          | 3
  tan            | "Old Tan"    | "cup"     | 2         | 2         | 2          | 2
  mei            | "Sister Mei" | "pendant" | 2         | 2         | 1          | 2
  fang           | "Widow Fang" | "hairpin" | 3         | 1         | 1          | 1
  bao            | "Little Bao" | "bead"    | 1         | 1         | 1          | 1
}

pub data Bid { carver: Carver, block: Region, strings: Size }

// One round of an auction.
pub data Sale { winner: Bid, bid_count: Size }

spec fn has_shape(block: Region, carver: Carver) -> Bool {
  (a, b, c) = (block.length(:column), block.length(:row), block.length(:layer))
  max(a, max(b, c)) == carver.long
    and min(a, min(b, c)) == carver.thick
    and a + b + c == carver.long + carver.wide + carver.thick
}

spec fn are_apart(a: Region, b: Region) -> Bool {
  every cell: Cell { not (a.contains(cell) and b.contains(cell)) }
}

// A block of the carver's shape that's inside the piece, really is all jade, and hasn't been sold.
spec fn can_buy(
  carver: Carver,
  block: Region,
  boulder: Boulder,
  piece: Region,
  sold: [Sale],
) -> Bool {
  has_shape(block, carver)
    and (every cell: Cell {
      if block.contains(cell) {
        piece.contains(cell) and boulder.true_grain(cell) is :pale | :green | :imperial
      }
    })
    and every sale in sold { are_apart(block, sale.winner.block) }
}

spec fn true_grade(block: Region, boulder: Boulder) -> Int {
  block.cells().sum(cell => boulder.true_grain(cell).grade)
}

// The bid is for a block that its carver can buy, at their rate for what's really in it.
spec fn is_sound(bid: Bid, boulder: Boulder, piece: Region, sold: [Sale]) -> Bool {
  can_buy(bid.carver, bid.block, boulder, piece, sold)
    and bid.strings == bid.carver.rate * true_grade(bid.block, boulder)
}

spec fn has_bought(carver: Carver, sold: [Sale]) -> Bool {
  any sale in sold { sale.winner.carver == carver }
}

// The bid is sound, and nobody who has yet to buy would pay more for any block that's left.
spec fn wins_round(bid: Bid, boulder: Boulder, piece: Region, sold: [Sale]) -> Bool {
  is_sound(bid, boulder, piece, sold)
    and not has_bought(bid.carver, sold)
    and every carver: Carver {
      every block: Region {
        if not has_bought(carver, sold) and can_buy(carver, block, boulder, piece, sold) {
          carver.rate * true_grade(block, boulder) <= bid.strings
        }
      }
    }
}

spec fn is_sold_out(boulder: Boulder, piece: Region, sold: [Sale]) -> Bool {
  every carver: Carver {
    every block: Region {
      has_bought(carver, sold) or not can_buy(carver, block, boulder, piece, sold)
    }
  }
}

// The carvers inspect the whole piece, and then bid in rounds. In each round, everyone who has yet
// to buy bids for their best block in the stone that's left, and the highest bid wins.
pub fn auction(edit boulder: Boulder, piece: Region) -> List<Sale> {
  // A carver pays only for a block of their shape that's inside the piece, and really is all jade.
  claim every sale in result { has_shape(sale.winner.block, sale.winner.carver) }
  claim every sale in result {
    every cell: Cell {
      if sale.winner.block.contains(cell) {
        piece.contains(cell) and (old boulder).true_grain(cell) is :pale | :green | :imperial
      }
    }
  }

  // No stone is sold twice.
  claim every i in 0..result.size {
    every j in 0..i { are_apart(result[i].winner.block, result[j].winner.block) }
  }

  // Each round fetches the best price that there is, and they go on while anyone can buy.
  claim boulder.has_same_interior(old boulder)
  claim every i in 0..result.size { wins_round(result[i].winner, boulder, piece, result[..i]) }
  claim is_sold_out(boulder, piece, result)

  // So the shareholders get nothing only if there's no jade at all.
  claim if result.is_empty() {
    every cell: Cell {
      not piece.contains(cell) or boulder.true_grain(cell) is :rock | :crack
    }
  }

  boulder.expose(piece)
  var sales = List<Sale>()
  while next_sale(boulder, piece, sales) is some(sale) {
    invariant every i in 0..sales.size { wins_round(sales[i].winner, boulder, piece, sales[..i]) }

    sales.push(sale)
  }

  prove every cell: Cell {
    has_bought(:bao, sales)
      or not can_buy(:bao, Region { low: cell, high: cell }, boulder, piece, sales)
  }

  sales
}

fn next_sale(boulder: Boulder, piece: Region, sold: [Sale]) -> Sale? {
  proved require boulder.shows(piece)

  claim if result is some(sale) { wins_round(sale.winner, boulder, piece, sold) }
  claim if result is none { is_sold_out(boulder, piece, sold) }

  var bids = List<Bid>()
  for done, carver in Carver.all {
    invariant every bid in bids {
      is_sound(bid, boulder, piece, sold) and not has_bought(bid.carver, sold)
    }

    invariant every earlier in Carver.all[..done] {
      every block: Region {
        if not has_bought(earlier, sold) and can_buy(earlier, block, boulder, piece, sold) {
          any bid in bids { earlier.rate * true_grade(block, boulder) <= bid.strings }
        }
      }
    }

    if sold.any(sale => sale.winner.carver == carver) { continue }
    if best_bid(carver, boulder, piece, sold) is some(bid) { bids.push(bid) }
  }

  Sale { winner: try bids.max_by(bid => bid.strings), bid_count: bids.size }
}

fn best_bid(carver: Carver, boulder: Boulder, piece: Region, sold: [Sale]) -> Bid? {
  proved require boulder.shows(piece)

  claim if result is some(bid) { bid.carver == carver and is_sound(bid, boulder, piece, sold) }
  claim every block: Region {
    if can_buy(carver, block, boulder, piece, sold) {
      result is some(bid) and carver.rate * true_grade(block, boulder) <= bid.strings
    }
  }

  var bids = List<Bid>()
  blocks = carver.blocks_in(piece)
  for done, block in blocks {
    invariant every bid in bids { bid.carver == carver and is_sound(bid, boulder, piece, sold) }
    invariant every earlier in blocks[..done] {
      if can_buy(carver, earlier, boulder, piece, sold) {
        any bid in bids { bid.block == earlier }
      }
    }

    if sold.any(sale => block.overlaps(sale.winner.block)) { continue }
    grade = flawless_grade(boulder, block) else continue
    bids.push(Bid { carver, block, strings: carver.rate * grade })
  }

  bids.max_by(bid => bid.strings)
}

// Every place in the piece where this carver's shape fits, whatever is there.
fn Carver.blocks_in(self, piece: Region) -> List<Region> {
  claim every block: Region {
    result.has(block)
      == (has_shape(block, self) and piece.contains(block.low) and piece.contains(block.high))
  }

  var blocks = List<Region>()
  (corners, turnings) = (piece.cells(), @turnings())
  for corners_done, corner in corners {
    invariant every block: Region {
      blocks.has(block)
        == (has_shape(block, self)
          and corners[..corners_done].has(block.low)
          and piece.contains(block.high))
    }

    spec earlier = blocks
    for done, extent in turnings {
      invariant every block: Region {
        blocks.has(block)
          == (earlier.has(block)
            or (block.low == corner
              and piece.contains(block.high)
              and turnings[..done].has(block.extent())))
      }

      if piece.box_at(corner, extent) is some(block) { blocks.push(block) }
    }
  }

  blocks
}

fn Carver.turnings(self) -> List<Extent> {
  claim every block: Region { result.has(block.extent()) == has_shape(block, self) }

  [
    Extent { columns: @long, rows: @wide, layers: @thick },
    Extent { columns: @long, rows: @thick, layers: @wide },
    Extent { columns: @wide, rows: @long, layers: @thick },
    Extent { columns: @wide, rows: @thick, layers: @long },
    Extent { columns: @thick, rows: @long, layers: @wide },
    Extent { columns: @thick, rows: @wide, layers: @long },
  ]
}

// The total grade of a block, or none unless all of it is jade.
fn flawless_grade(boulder: Boulder, block: Region) -> Size? {
  proved require boulder.shows(block)

  claim (result is not none)
    == every cell in block.cells() { boulder.true_grain(cell) is :pale | :green | :imperial }
  claim if result is some(grade) { grade == true_grade(block, boulder) }

  var total = 0
  for done, cell in block.cells() {
    invariant total == block.cells()[..done].sum(earlier => boulder.true_grain(earlier).grade)

    grain = boulder.exposed[cell]
    if not grain.is_jade() { return none }
    total += grain.grade
  }

  total
}
