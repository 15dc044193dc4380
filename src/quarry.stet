// Makes up what's inside a new boulder.
import math
import random { Rng }
import ./space { Cell }
import ./stone { Grain, Interior }

// Where a boulder came from, which its skin shows. It has up to `veins` veins and `cracks` cracks.
// `radius` is a typical vein's, in cells, and `imperial` is the chance that one has an imperial
// core.
// `typical_grade` is the average total grade of such boulders, as measured over thousands.
pub table Origin | veins: Int | cracks: Int | radius: F64 | imperial: F64 | typical_grade: Int {
  river          | 2          | 1           | 1.6         | 0.1           | 118
  mountain       | 3          | 3           | 1.8         | 0.15          | 171
  black          | 2          | 2           | 1.3         | 0.6           | 110
}

pub fn Origin.reputation(self) -> Str {
  match self {
    :river => "steady, and seldom badly cracked"
    :mountain => "rich, but often shattered"
    :black => "a gamble, with thin veins of the best color"
  }
}

type Vector = [F64; 3]

pub fn dig(origin: Origin, edit rng: Rng) -> Interior {
  var interior = Interior.of_rock()
  for _ in 0..rng.between(1, origin.veins) { add_vein(edit interior, origin, edit rng) }
  for _ in 0..rng.between(1, origin.cracks) { add_crack(edit interior, edit rng) }

  interior
}

// A vein is a straight tube that's richest along its middle, so a glimpse of one hints at the rest.
fn add_vein(edit interior: Interior, origin: Origin, edit rng: Rng) {
  center = random_point(edit rng)
  direction = random_direction(edit rng)
  radius = origin.radius * (0.7 + 0.6 * rng.float())
  core: Grain = if rng.chance(origin.imperial) { :imperial } else { :green }
  for cell in space.whole.cells() {
    offset = offset_from(center, cell)
    distance_squared = dot(offset, offset) - dot(offset, direction).powi(2)
    remoteness = distance_squared / radius.powi(2)
    if remoteness > 1.0 { continue }

    grain: Grain = if remoteness < 0.3 { core } else if remoteness < 0.5 { :green } else { :pale }
    if grain.grade > interior.at(cell).grade { interior.set(cell, grain) }
  }
}

// A crack is a flat disk. It's just thick enough that no two cells which share a face can lie on
// opposite sides of it, so any block that crosses it holds one of its cells.
fn add_crack(edit interior: Interior, edit rng: Rng) {
  center = random_point(edit rng)
  normal = random_direction(edit rng)
  radius = 2.0 + 2.0 * rng.float()
  half_thickness = max(normal[0].abs(), max(normal[1].abs(), normal[2].abs())) / 2.0
  for cell in space.whole.cells() {
    offset = offset_from(center, cell)
    if dot(offset, normal).abs() <= half_thickness and dot(offset, offset) <= radius.powi(2) {
      interior.set(cell, :crack)
    }
  }
}

fn random_point(edit rng: Rng) -> Vector {
  corner = space.whole.high
  [rng.float() * F64(corner.column), rng.float() * F64(corner.row), rng.float() * F64(corner.layer)]
}

fn random_direction(edit rng: Rng) -> Vector {
  height = 2.0 * rng.float() - 1.0
  angle = math.tau * rng.float()
  reach = (1.0 - height * height).sqrt()
  [reach * angle.cos(), reach * angle.sin(), height]
}

fn offset_from(point: Vector, cell: Cell) -> Vector {
  [F64(cell.column) - point[0], F64(cell.row) - point[1], F64(cell.layer) - point[2]]
}

fn dot(a: Vector, b: Vector) -> F64 { a[0] * b[0] + a[1] * b[1] + a[2] * b[2] }
