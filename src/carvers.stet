// The carvers, and the auction in which they buy blocks out of a piece.
import ./shares
import ./space { Cell, Extent, Region }
import ./stone { Boulder, Chart }

// Each carver wants a block of one shape, turned any way. They bid `rate` strings of coins for each
// point of grade in it.
pub table Carver | title: Str   | ware: Str | long: Int | wide: Int | thick: Int | rate: Int {
  lu             | "Master Lu"  | "statue"  | 3         | 2         | 2          | 3
  qiao           | "Madam Qiao" | "bangle"  | 3         | 3         | 1          | 3
  tan            | "Old Tan"    | "cup"     | 2         | 2         | 2          | 2
  mei            | "Sister Mei" | "pendant" | 2         | 2         | 1          | 2
  fang           | "Widow Fang" | "hairpin" | 3         | 1         | 1          | 1
  bao            | "Little Bao" | "bead"    | 1         | 1         | 1          | 1
}

pub data Bid { carver: Carver, block: Region, strings: Size }

pub fn Bid.label(self) -> Text {
  price = @strings * shares.coins_per_string
  "{@carver.title} takes {@block.label()} for a {@carver.ware} at {price}"
}

// One round of an auction.
pub data Sale { winner: Bid, bid_count: Size }

spec fn has_shape(block: Region, carver: Carver) -> Bool {
  (a, b, c) = (block.length(:column), block.length(:row), block.length(:layer))
  max(a, max(b, c)) == carver.long
    and min(a, min(b, c)) == carver.thick
    and a + b + c == carver.long + carver.wide + carver.thick
}

spec fn are_apart(a: Region, b: Region) -> Bool {
  every cell: Cell { not (a.contains(cell) and b.contains(cell)) }
}

// A block of the carver's shape that's inside the piece, is all jade, and hasn't been sold.
spec fn can_buy(carver: Carver, block: Region, chart: Chart, piece: Region, sold: [Sale]) -> Bool {
  has_shape(block, carver)
    and (every cell: Cell {
      if block.contains(cell) {
        piece.contains(cell) and chart.get(cell) is some(:pale | :green | :imperial)
      }
    })
    and every sale in sold { are_apart(block, sale.winner.block) }
}

spec fn grade_of(block: Region, chart: Chart) -> Int {
  block.cells().sum(cell => chart.get(cell)?.grade else 0)
}

// The bid is for a block that its carver can buy, at their rate for what's in it.
spec fn is_sound(bid: Bid, chart: Chart, piece: Region, sold: [Sale]) -> Bool {
  can_buy(bid.carver, bid.block, chart, piece, sold)
    and bid.strings == bid.carver.rate * grade_of(bid.block, chart)
}

spec fn has_bought(carver: Carver, sold: [Sale]) -> Bool {
  any sale in sold { sale.winner.carver == carver }
}

// The bid is sound, and nobody who has yet to buy would pay more for any block that's left.
spec fn wins_round(bid: Bid, chart: Chart, piece: Region, sold: [Sale]) -> Bool {
  is_sound(bid, chart, piece, sold) and not has_bought(bid.carver, sold) and every carver: Carver {
    every block: Region {
      if not has_bought(carver, sold) and can_buy(carver, block, chart, piece, sold) {
        carver.rate * grade_of(block, chart) <= bid.strings
      }
    }
  }
}

spec fn is_sold_out(chart: Chart, piece: Region, sold: [Sale]) -> Bool {
  every carver: Carver {
    every block: Region {
      has_bought(carver, sold) or not can_buy(carver, block, chart, piece, sold)
    }
  }
}

spec fn is_fair(sales: [Sale], chart: Chart, piece: Region) -> Bool {
  is_sold_out(chart, piece, sales)
    and every i in 0..sales.size { wins_round(sales[i].winner, chart, piece, sales[..i]) }
}

// What the carvers pay for a piece, in strings.
pub fn proceeds(sales: [Sale]) -> Size { sales.sum(sale => sale.winner.strings) }

// The carvers inspect the whole piece, and then bid in rounds. In each round, everyone who has yet
// to buy bids for their best block in the stone that's left, and the highest bid wins.
pub fn auction(boulder: Boulder, piece: Region) -> List<Sale> {
  // A carver pays only for a block of their shape that's inside the piece, and really is all jade.
  claim every sale in result { has_shape(sale.winner.block, sale.winner.carver) }
  claim every sale in result {
    every cell: Cell {
      if sale.winner.block.contains(cell) {
        piece.contains(cell) and boulder.true_grain(cell) is :pale | :green | :imperial
      }
    }
  }

  // No stone is sold twice.
  claim every i in 0..result.size {
    every j in 0..i { are_apart(result[i].winner.block, result[j].winner.block) }
  }

  // Each round fetches the best price that there is, and they go on while anyone can buy.
  claim is_fair(result, boulder.inspect(piece), piece)

  // So the shareholders get nothing only if there's no jade at all.
  claim if result.is_empty() {
    every cell: Cell {
      not piece.contains(cell) or boulder.true_grain(cell) is :rock | :crack
    }
  }

  chart = boulder.inspect(piece)
  sales = hold_rounds(chart, piece)
  prove every cell: Cell {
    has_bought(:bao, sales)
      or not can_buy(:bao, Region { low: cell, high: cell }, chart, piece, sales)
  }

  sales
}

// The auction that a piece would have, if every cell that the chart lacks were rock.
pub fn rehearse(chart: Chart, piece: Region) -> List<Sale> {
  hold_rounds(stone.filled_with_rock(chart, piece), piece)
}

fn hold_rounds(chart: Chart, piece: Region) -> List<Sale> {
  claim is_fair(result, chart, piece)

  var sales = List<Sale>()
  while next_sale(chart, piece, sales) is some(sale) { sales.push(sale) }

  sales
}

fn next_sale(chart: Chart, piece: Region, sold: [Sale]) -> Sale? {
  claim if result is some(sale) { wins_round(sale.winner, chart, piece, sold) }
  claim if result is none { is_sold_out(chart, piece, sold) }

  var bids = List<Bid>()
  for done, carver in Carver.all {
    invariant every bid in bids {
      is_sound(bid, chart, piece, sold) and not has_bought(bid.carver, sold)
    }

    invariant every earlier in Carver.all[..done] {
      every block: Region {
        if not has_bought(earlier, sold) and can_buy(earlier, block, chart, piece, sold) {
          any bid in bids { earlier.rate * grade_of(block, chart) <= bid.strings }
        }
      }
    }

    if sold.any(sale => sale.winner.carver == carver) { continue }
    if best_bid(carver, chart, piece, sold) is some(bid) { bids.push(bid) }
  }

  Sale { winner: try bids.max_by(bid => bid.strings), bid_count: bids.size }
}

fn best_bid(carver: Carver, chart: Chart, piece: Region, sold: [Sale]) -> Bid? {
  claim if result is some(bid) { bid.carver == carver and is_sound(bid, chart, piece, sold) }
  claim every block: Region {
    if can_buy(carver, block, chart, piece, sold) {
      result is some(bid) and carver.rate * grade_of(block, chart) <= bid.strings
    }
  }

  var bids = List<Bid>()
  blocks = carver.blocks_in(piece)
  for done, block in blocks {
    invariant every bid in bids { bid.carver == carver and is_sound(bid, chart, piece, sold) }
    invariant every earlier in blocks[..done] {
      if can_buy(carver, earlier, chart, piece, sold) {
        any bid in bids { bid.block == earlier }
      }
    }

    if sold.any(sale => block.overlaps(sale.winner.block)) { continue }
    grade = flawless_grade(chart, block) else continue
    bids.push(Bid { carver, block, strings: carver.rate * grade })
  }

  bids.max_by(bid => bid.strings)
}

// Every place in the piece where this carver's shape fits, whatever is there.
fn Carver.blocks_in(self, piece: Region) -> List<Region> {
  claim every block: Region {
    result.has(block)
      == (has_shape(block, self) and piece.contains(block.low) and piece.contains(block.high))
  }

  var blocks = List<Region>()
  (corners, turnings) = (piece.cells(), @turnings())
  for corners_done, corner in corners {
    invariant every block: Region {
      blocks.has(block)
        == (has_shape(block, self)
          and corners[..corners_done].has(block.low)
          and piece.contains(block.high))
    }

    spec earlier = blocks
    for done, extent in turnings {
      invariant every block: Region {
        blocks.has(block)
          == (earlier.has(block)
            or (block.low == corner
              and piece.contains(block.high)
              and turnings[..done].has(block.extent())))
      }

      if piece.box_at(corner, extent) is some(block) { blocks.push(block) }
    }
  }

  blocks
}

fn Carver.turnings(self) -> List<Extent> {
  claim every block: Region { result.has(block.extent()) == has_shape(block, self) }

  [
    Extent { columns: @long, rows: @wide, layers: @thick },
    Extent { columns: @long, rows: @thick, layers: @wide },
    Extent { columns: @wide, rows: @long, layers: @thick },
    Extent { columns: @wide, rows: @thick, layers: @long },
    Extent { columns: @thick, rows: @long, layers: @wide },
    Extent { columns: @thick, rows: @wide, layers: @long },
  ]
}

// The total grade of a block, or none unless all of it is known to be jade.
fn flawless_grade(chart: Chart, block: Region) -> Size? {
  claim (result is not none)
    == every cell in block.cells() { chart.get(cell) is some(:pale | :green | :imperial) }
  claim if result is some(grade) { grade == grade_of(block, chart) }

  var total = 0
  for cell in block.cells() {
    grain = try chart.get(cell)
    if not grain.is_jade() { return none }
    total += grain.grade
  }

  total
}
