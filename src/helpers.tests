// Shorthands that the tests share.
import ./space { Cell, Region }
import ./stone { Boulder, Grain, Interior }

pub fn cell(label: Str) -> Cell { Cell.parse(label) else panic("there's no such cell") }

// As in "a1/1-c2/1", or one cell.
pub fn region(label: Str) -> Region {
  (low, high) = label.cut('-')
  Region { low: cell(low), high: cell(high else low) }
}

// A boulder of rock, with each of these regions painted over it in turn.
pub fn boulder_with(patches: [(Str, Grain)]) -> Boulder {
  var interior = Interior.of_rock()
  for (label, grain) in patches {
    for place in region(label).cells() { interior.set(place, grain) }
  }

  Boulder(interior)
}
