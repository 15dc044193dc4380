import ./helpers { boulder_with }

fn lit_by_lamp(boulder: Boulder, piece: Str, spot: Str) -> Text {
  lit = boulder.shine(helpers.region(piece), helpers.cell(spot))
  lit.keys().map(cell => cell.label()).sorted().join(" ")
}

test "a lamp reaches one cell into rock" {
  expect lit_by_lamp(boulder_with([]), "a1/1-h6/4", "c3/1") == "b3/1 c2/1 c3/1 c3/2 c4/1 d3/1"
}

test "a lamp reaches three cells into jade, but not past a crack or a cut" {
  jade = boulder_with([("a1/1-h1/1", :green)])
  cracked = boulder_with([("a1/1-h1/1", :green), ("b1/1", :crack)])
  expect lit_by_lamp(jade, "a1/1-h1/1", "a1/1") == "a1/1 b1/1 c1/1 d1/1"
  expect lit_by_lamp(cracked, "a1/1-h1/1", "a1/1") == "a1/1 b1/1"
  expect lit_by_lamp(jade, "a1/1-c1/1", "a1/1") == "a1/1 b1/1 c1/1"
}

test "a lamp held to rock reaches two cells into jade" {
  expect lit_by_lamp(boulder_with([("b1/1-c1/1", :pale)]), "a1/1-h6/4", "a1/1")
    == "a1/1 a1/2 a2/1 b1/1 b1/2 b2/1 c1/1"
}

test "what's exposed stays exposed" {
  var boulder = boulder_with([("a1/1", :imperial), ("h6/4", :crack)])
  boulder.expose(helpers.region("a1/1-b1/1"))
  boulder.expose(helpers.region("h6/4"))
  expect boulder.exposed.values() == [:imperial, :rock, :crack]
}
