// A boulder, and what has been seen of it. Its interior is private to this module, and gets out
// only through `expose` and `shine`.
import server/store
import ./space { Cell, Region }

// A lamp's light starts this strong, and each cell that it passes through takes its `opacity`.
const lamp_strength = 4

// What one cell is made of. Carvers pay by `grade`.
pub table Grain | symbol: Str | grade: Int | opacity: Int {
  rock          | "."         | 0          | 2
  crack         | "/"         | 0          | lamp_strength
  pale          | "o"         | 1          | 1
  green         | "O"         | 3          | 1
  imperial      | "@"         | 8          | 1
}

pub fn Grain.is_jade(self) -> Bool { @grade > 0 }

pub data Interior { grains: [[[Grain; space.columns]; space.rows]; space.layers] }

pub fn Interior.of_rock() -> Interior {
  Interior { grains: [[[:rock; space.columns]; space.rows]; space.layers] }
}

pub fn Interior.at(self, cell: Cell) -> Grain { @grains[cell.layer][cell.row][cell.column] }

pub fn Interior.set(edit self, cell: Cell, grain: Grain) {
  @grains[cell.layer][cell.row][cell.column] = grain
}

// The cells of a boulder that someone has seen.
pub type Chart = Map<Cell, Grain>

// Everyone can see what's `exposed`.
pub type Boulder { interior: Interior, pub readonly exposed: Chart = Map() }
  claim every cell, grain in @exposed { grain == @interior.at(cell) }
  claim every method { @interior == old @interior }

pub Boulder is store.Row, Equal

pub fn Boulder.new(interior: Interior) -> Boulder {
  claim result.exposed.is_empty()

  Boulder { interior }
}

// What's really there. Only claims can ask.
pub spec fn Boulder.true_grain(self, cell: Cell) -> Grain { @interior.at(cell) }

pub spec fn Boulder.shows(self, region: Region) -> Bool {
  every cell: Cell {
    if region.contains(cell) { @exposed.get(cell) == @true_grain(cell) }
  }
}

pub fn Boulder.has_same_interior(self, other: Boulder) -> Bool { @interior == other.interior }

// Shows a region to everyone.
pub fn Boulder.expose(edit self, region: Region) {
  claim every cell: Cell {
    @exposed.has(cell) == (region.contains(cell) or (old @exposed).has(cell))
  }

  for cell in region.cells() { @exposed[cell] = @interior.at(cell) }
}

// What a lamp shows when it's held to `spot` on a piece. Its light stays inside that piece.
pub fn Boulder.shine(self, piece: Region, spot: Cell) -> Chart {
  require piece.has_on_surface(spot)

  claim every cell, grain in result { grain == @true_grain(cell) }

  var lit = Chart(), rays: List<(Cell, Int)> = [(spot, lamp_strength)]
  while rays.pop() is some((cell, strength)) {
    grain = @interior.at(cell)
    lit[cell] = grain
    if strength > grain.opacity {
      for neighbor in piece.neighbors(cell) { rays.push((neighbor, strength - grain.opacity)) }
    }
  }

  lit
}
