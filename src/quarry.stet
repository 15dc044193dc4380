// Makes up what's inside a new boulder.
import math
import random { Rng }
import ./space { Cell }
import ./stone { Grain, Interior }

// Where a boulder came from, which its skin shows. It has up to `veins` veins and `cracks` cracks.
// `radius` is a typical vein's, in cells, and `imperial` is the chance that one has an imperial
// core.
// `typical_grade` is the average total grade of such boulders, as measured over thousands.
pub table Origin | veins: Int | cracks: Int | radius: F64 | imperial: F64 | typical_grade: Int {
  river          | 2          | 1           | 1.6         | 0.1           | 118
  mountain       | 3          | 3           | 1.8         | 0.15          | 171
  black          | 2          | 2           | 1.3         | 0.6           | 110
}

pub fn Origin.reputation(self) -> Str {
  match self {
    :river => "steady, and seldom badly cracked"
    :mountain => "rich, but often shattered"
    :black => "a gamble, with thin veins of the best color"
  }
}

type Vector = [F64; 3]

pub fn dig(origin: Origin, edit rng: Rng) -> Interior {
  // A vein would fill in a crack that was there before it.
  claim before add_vein(_, _, _) { not add_crack called }

  var interior = Interior.of_rock()
  for _ in 0..rng.between(1, origin.veins) { add_vein(edit interior, origin, edit rng) }
  for _ in 0..rng.between(1, origin.cracks) { add_crack(edit interior, random_crack(edit rng)) }

  interior
}

// A vein is a straight tube that's richest along its middle, so a glimpse of one hints at the rest.
fn add_vein(edit interior: Interior, origin: Origin, edit rng: Rng) {
  center = random_point(edit rng)
  direction = random_direction(edit rng)
  radius = origin.radius * (0.7 + 0.6 * rng.float())
  core: Grain = if rng.chance(origin.imperial) { :imperial } else { :green }
  for cell in space.whole.cells() {
    offset = offset_from(center, cell)
    distance_squared = dot(offset, offset) - dot(offset, direction).powi(2)
    remoteness = distance_squared / radius.powi(2)
    if remoteness > 1.0 { continue }

    grain: Grain = if remoteness < 0.3 { core } else if remoteness < 0.5 { :green } else { :pale }
    if grain.grade > interior.at(cell).grade { interior.set(cell, grain) }
  }
}

// A flat disk. `normal` is the direction that it faces.
data Crack { center: Vector, normal: Vector, radius: F64 }

fn random_crack(edit rng: Rng) -> Crack {
  center = random_point(edit rng)
  normal = random_direction(edit rng)
  Crack { center, normal, radius: 2.0 + 2.0 * rng.float() }
}

fn add_crack(edit interior: Interior, crack: Crack) {
  // No block can cross the crack without holding a cracked cell.
  claim every below: Cell {
    every above: Cell {
      if below.steps_to(above) == 1 and crack.passes_between(below, above) {
        interior.at(below) is :crack or interior.at(above) is :crack
      }
    }
  }

  // It mends no earlier crack.
  claim every cell: Cell {
    interior.at(cell) is :crack or interior.at(cell) == (old interior).at(cell)
  }

  cells = space.whole.cells()
  for done, cell in cells {
    invariant every earlier in cells[..done] {
      not crack.spoils(earlier) or interior.at(earlier) is :crack
    }

    if crack.spoils(cell) { interior.set(cell, :crack) }
  }
}

// A crack spoils the cells that lie in it, and the nearer of any two that it passes between. At its
// rim, that one may lie just outside it.
fn Crack.spoils(self, cell: Cell) -> Bool {
  offset = offset_from(@center, cell)
  half_thickness = max(@normal[0].abs(), max(@normal[1].abs(), @normal[2].abs())) / 2.0
  distance = @height_of(cell).abs()
  if distance <= half_thickness and dot(offset, offset) <= @radius.powi(2) { return true }

  space.whole.neighbors(cell).any(other => {
    distance <= @height_of(other).abs()
      and (@passes_between(cell, other) or @passes_between(other, cell))
  })
}

// Whether the line from the middle of one cell up to the middle of another goes through the disk.
fn Crack.passes_between(self, below: Cell, above: Cell) -> Bool {
  (low, high) = (@height_of(below), @height_of(above))
  if not (low <= 0.0 and high > 0.0) { return false }

  (from, to) = (offset_from(@center, below), offset_from(@center, above))
  part = low / (low - high)
  crossing = [
    from[0] + part * (to[0] - from[0]),
    from[1] + part * (to[1] - from[1]),
    from[2] + part * (to[2] - from[2]),
  ]
  dot(crossing, crossing) <= @radius.powi(2)
}

fn Crack.height_of(self, cell: Cell) -> F64 { dot(offset_from(@center, cell), @normal) }

fn random_point(edit rng: Rng) -> Vector {
  corner = space.whole.high
  [rng.float() * F64(corner.column), rng.float() * F64(corner.row), rng.float() * F64(corner.layer)]
}

fn random_direction(edit rng: Rng) -> Vector {
  height = 2.0 * rng.float() - 1.0
  angle = math.tau * rng.float()
  reach = (1.0 - height * height).sqrt()
  [reach * angle.cos(), reach * angle.sin(), height]
}

fn offset_from(point: Vector, cell: Cell) -> Vector {
  [F64(cell.column) - point[0], F64(cell.row) - point[1], F64(cell.layer) - point[2]]
}

fn dot(a: Vector, b: Vector) -> F64 { a[0] * b[0] + a[1] * b[1] + a[2] * b[2] }
