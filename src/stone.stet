// A boulder, and what has been seen of it. Its interior is private to this module, and gets out
// only through `expose`, `inspect` and `shine`.
import server/store
import ./space { Cell, Region }

// A lamp's light starts this strong, and each cell that it passes through takes its `opacity`.
const lamp_strength = 4

// What one cell is made of. Carvers pay by `grade`.
pub table Grain | symbol: Str | grade: Int | opacity: Int {
  rock          | "."         | 0          | 2
  crack         | "/"         | 0          | lamp_strength
  pale          | "o"         | 1          | 1
  green         | "O"         | 3          | 1
  imperial      | "@"         | 8          | 1
}

pub fn Grain.is_jade(self) -> Bool { @grade > 0 }

pub data Interior { grains: [[[Grain; space.columns]; space.rows]; space.layers] }

pub fn Interior.of_rock() -> Interior {
  Interior { grains: [[[:rock; space.columns]; space.rows]; space.layers] }
}

pub fn Interior.at(self, cell: Cell) -> Grain { @grains[cell.layer][cell.row][cell.column] }

pub fn Interior.set(edit self, cell: Cell, grain: Grain) {
  @grains[cell.layer][cell.row][cell.column] = grain
}

// The cells of a boulder that someone has seen.
pub type Chart = Map<Cell, Grain>

// All that's in either chart.
pub fn overlay(take chart: Chart, more: Chart) -> Chart {
  claim every cell: Cell {
    result.get(cell) == (more.get(cell) else (old chart).get(cell))
  }

  var both = chart
  for cell, grain in more { both[cell] = grain }

  both
}

// A chart of the whole region, which has rock wherever this one has nothing.
pub fn filled_with_rock(chart: Chart, region: Region) -> Chart {
  Map.of_pairs(region.cells().map(cell => (cell, chart.get(cell) else :rock)))
}

fn Interior.chart_of(self, cells: [Cell]) -> Chart {
  claim every cell: Cell {
    result.get(cell) == if cells.has(cell) { some(@at(cell)) } else { none }
  }

  Map.of_pairs(cells.map(cell => (cell, @at(cell))))
}

// Everyone can see what's `exposed`.
pub type Boulder { interior: Interior, pub readonly exposed: Chart = Map() }
  claim every cell, grain in @exposed { grain == @interior.at(cell) }
  claim every method { @interior == old @interior }

pub Boulder is store.Row, Equal

pub fn Boulder.new(interior: Interior) -> Boulder {
  claim result.exposed.is_empty()

  Boulder { interior }
}

// What's really there. Only claims can ask.
pub spec fn Boulder.true_grain(self, cell: Cell) -> Grain { @interior.at(cell) }

// The same stone, with nothing exposed.
pub spec fn Boulder.sealed(self) -> Boulder { Boulder { interior: @interior } }

pub fn Boulder.has_same_interior(self, other: Boulder) -> Bool { @interior == other.interior }

// Shows a region to everyone.
pub fn Boulder.expose(edit self, region: Region) {
  claim every cell: Cell {
    @exposed.has(cell) == (region.contains(cell) or (old @exposed).has(cell))
  }

  claim identical(@exposed, overlay(old @exposed, (old self).inspect(region)))

  @exposed = overlay(@exposed, @inspect(region))
}

// What the carvers find in a piece. It isn't shown to everyone.
pub fn Boulder.inspect(self, piece: Region) -> Chart {
  claim every cell: Cell {
    result.get(cell) == if piece.contains(cell) { some(@true_grain(cell)) } else { none }
  }

  @interior.chart_of(piece.cells())
}

// Whether light that enters the cell `from` with this strength gets as far as `to`.
pub spec fn Boulder.carries_light(
  self,
  piece: Region,
  from: Cell,
  strength: Int,
  to: Cell,
) -> Bool {
  decreases strength

  left = strength - @true_grain(from).opacity
  from == to
    or (left > 0 and any next: Cell {
      piece.contains(next) and from.steps_to(next) == 1 and @carries_light(piece, next, left, to)
    })
}

// What a lamp shows when it's held to `spot` on a piece.
pub fn Boulder.shine(self, piece: Region, spot: Cell) -> Chart {
  require piece.has_on_surface(spot)

  // It shows what's really in the cells that its light gets to, and no others.
  claim every cell, grain in result { grain == @true_grain(cell) }
  claim every cell: Cell {
    result.has(cell) == @carries_light(piece, spot, lamp_strength, cell)
  }

  // It never shows another piece, or stone that's far away, or what lies only beyond a crack.
  claim every cell, _ in result { piece.contains(cell) and spot.steps_to(cell) <= 3 }
  claim every cell, _ in result {
    cell == spot or any beside: Cell {
      result.has(beside) and beside.steps_to(cell) == 1 and @true_grain(beside) is not :crack
    }
  }

  proof light_stays_close(self, piece, spot, lamp_strength)
  lit = @trace_light(piece, spot)
  @interior.chart_of(piece.cells().filter(cell => lit.has(cell)))
}

fn Boulder.trace_light(self, piece: Region, spot: Cell) -> Set<Cell> {
  require piece.contains(spot)

  claim every cell: Cell {
    result.has(cell) == @carries_light(piece, spot, lamp_strength, cell)
  }

  var lit = Set<Cell>(), rays: List<(Cell, Int)> = [(spot, lamp_strength)]
  while rays.pop() is some((cell, strength)) {
    invariant every (from, _) in rays { piece.contains(from) }
    invariant every to: Cell {
      @carries_light(piece, spot, lamp_strength, to)
        == (lit.has(to) or any (from, left) in rays { @carries_light(piece, from, left, to) })
    }

    grain = @interior.at(cell)
    lit.add(cell)
    if strength > grain.opacity {
      rays.append(piece.neighbors(cell).map(neighbor => (neighbor, strength - grain.opacity)))
    }
  }

  lit
}

// The other boulder has the same stone in each cell that a lamp shows of this one.
pub spec fn Boulder.agrees_in_light(self, other: Boulder, piece: Region, spot: Cell) -> Bool {
  every cell: Cell {
    if @carries_light(piece, spot, lamp_strength, cell) {
      @true_grain(cell) == other.true_grain(cell)
    }
  }
}

// Which cells a lamp reaches says nothing about those that it doesn't.
pub proof fn lamp_tells_only_of_lit_cells(a: Boulder, b: Boulder, piece: Region, spot: Cell) {
  require piece.has_on_surface(spot), a.agrees_in_light(b, piece, spot)

  claim identical(a.shine(piece, spot), b.shine(piece, spot))

  light_goes_alike(a, b, piece, spot, lamp_strength)
  (lit, twins_lit) = (a.trace_light(piece, spot), b.trace_light(piece, spot))
  cells = piece.cells().filter(cell => lit.has(cell))
  prove cells == piece.cells().filter(cell => twins_lit.has(cell))
  charts_agree(a.interior, b.interior, cells)
}

pub spec fn Boulder.agrees_in(self, other: Boulder, region: Region) -> Bool {
  every cell: Cell {
    if region.contains(cell) { @true_grain(cell) == other.true_grain(cell) }
  }
}

// An inspection says nothing about the rest of the boulder.
pub proof fn inspection_tells_only_of_region(a: Boulder, b: Boulder, region: Region) {
  require a.agrees_in(b, region)

  claim identical(a.inspect(region), b.inspect(region))

  charts_agree(a.interior, b.interior, region.cells())
}

// The chart has all of the region, just as it really is.
pub spec fn Boulder.is_charted(self, chart: Chart, region: Region) -> Bool {
  every cell: Cell {
    if region.contains(cell) { chart.get(cell) == @true_grain(cell) }
  }
}

pub proof fn full_chart_is_inspection(boulder: Boulder, chart: Chart, region: Region) {
  require boulder.is_charted(chart, region)

  claim identical(filled_with_rock(chart, region), boulder.inspect(region))
}

proof fn charts_agree(a: Interior, b: Interior, cells: [Cell]) {
  require every cell in cells { a.at(cell) == b.at(cell) }

  claim identical(a.chart_of(cells), b.chart_of(cells))
}

proof fn light_goes_alike(a: Boulder, b: Boulder, piece: Region, from: Cell, strength: Int) {
  require every cell: Cell {
    if a.carries_light(piece, from, strength, cell) { a.true_grain(cell) == b.true_grain(cell) }
  }

  decreases strength

  claim every to: Cell {
    a.carries_light(piece, from, strength, to) == b.carries_light(piece, from, strength, to)
  }

  left = strength - a.true_grain(from).opacity
  if left > 0 {
    prove every next: Cell {
      if piece.contains(next) and from.steps_to(next) == 1 {
        every to: Cell {
          a.carries_light(piece, next, left, to) == b.carries_light(piece, next, left, to)
        }
      }
    } by {
      light_goes_alike(a, b, piece, next, left)
    }
  }
}

proof fn light_stays_close(boulder: Boulder, piece: Region, from: Cell, strength: Int) {
  require piece.contains(from), 1 <= strength <= lamp_strength
  decreases strength

  claim every to: Cell {
    if boulder.carries_light(piece, from, strength, to) {
      piece.contains(to) and from.steps_to(to) < strength
    }
  }

  claim every to: Cell {
    if to != from and boulder.carries_light(piece, from, strength, to) {
      any beside: Cell {
        boulder.carries_light(piece, from, strength, beside)
          and beside.steps_to(to) == 1
          and boulder.true_grain(beside) is not :crack
      }
    }
  }

  left = strength - boulder.true_grain(from).opacity
  prove every to: Cell {
    if to != from and boulder.carries_light(piece, from, strength, to) {
      piece.contains(to) and from.steps_to(to) < strength and any beside: Cell {
        boulder.carries_light(piece, from, strength, beside)
          and beside.steps_to(to) == 1
          and boulder.true_grain(beside) is not :crack
      }
    }
  } by {
    prove every next: Cell {
      if left > 0
          and piece.contains(next)
          and from.steps_to(next) == 1
          and boulder.carries_light(piece, next, left, to) {
        piece.contains(to) and from.steps_to(to) < strength and any beside: Cell {
          boulder.carries_light(piece, from, strength, beside)
            and beside.steps_to(to) == 1
            and boulder.true_grain(beside) is not :crack
        }
      }
    } by {
      light_stays_close(boulder, piece, next, left)
    }
  }
}
