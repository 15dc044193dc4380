import random
import ./carvers
import ./helpers { boulder_with, region }
import ./stone { Boulder, Grain }

expect (bid(200), ask(200, 100), ask(200, 1)) == (150, 181, 240)

fn guess_with_face(grain: Grain) -> Int {
  var boulder = boulder_with([("d1/1-d6/4", grain)])
  boulder.expose(region("d1/1-d6/4"))
  guess_worth(:river, region("a1/1-d6/4"), boulder.exposed)
}

test "a cut face of jade raises the dealer's guess, and one of rock lowers it" {
  sealed = guess_worth(:river, region("a1/1-d6/4"), Chart())
  expect guess_with_face(:rock) < sealed < guess_with_face(:green)
}

test "on average, his guess at a sealed boulder is within 15% of what its quarters fetch" {
  origin = each(Origin.all)
  var rng = random.new(1), fetched = 0
  for _ in 0..100 {
    boulder = Boulder(quarry.dig(origin, edit rng))
    for quarter in ["a1/1-d3/4", "a4/1-d6/4", "e1/1-h3/4", "e4/1-h6/4"] {
      fetched += carvers.auction(boulder, region(quarter)).sum(sale => sale.winner.strings)
    }
  }

  guess = guess_worth(origin, space.whole, Chart())
  expect 85 * guess <= fetched <= 115 * guess
}
