import random
import ./helpers { boulder_with, region }
import ./space { Axis }
import ./stone { Boulder, Grain, Interior }

fn best_of(chart: Chart, piece: Region) -> Estimate {
  ranked(chart, piece, ballots.legal_choices(piece))[0]
}

fn by_foreman(chart: Chart, piece: Region) -> Estimate {
  left_to_foreman(chart, piece, ballots.foremans_choice(piece))
}

test "the best plan saves a block that the foreman would saw through" {
  chart = boulder_with([("c3/1-e4/2", :green)]).inspect(space.whole)
  (after_b, after_e) = (Cut { axis: :column, after: 1 }, Cut { axis: :column, after: 4 })
  expect best_of(chart, space.whole)
    == Estimate { plan: :saw(after_b, :carve, :saw(after_e, :carve, :carve)), worth: 108, cuts: 2 }
  expect by_foreman(chart, space.whole).worth == 54
}

test "a piece isn't cut for nothing" {
  chart = boulder_with([("a1/1", :imperial)]).inspect(space.whole)
  expect best_of(chart, region("a1/1-d3/4")) == Estimate { plan: :carve, worth: 8, cuts: 0 }
}

test "unseen stone counts as rock" {
  chart = boulder_with([("a1/1-h6/4", :green)]).inspect(region("a1/1"))
  expect best_of(chart, space.whole).worth == 3
}

test "a figure isn't a promise, since more jade can change who wins a round" {
  boulder = boulder_with([
    ("a1/1-c2/1", :pale),
    ("c2/2", :pale),
    ("c1/1", :green),
    ("a1/2-b1/2", :green),
    ("a3/2", :green),
    ("b1/1", :imperial),
    ("a2/2", :imperial),
    ("c3/2", :imperial),
  ])
  piece = region("a1/1-c3/2")
  var chart = boulder.inspect(piece)
  expect best_of(chart, piece).worth == 41
  chart.swap_remove(helpers.cell("a1/1"))
  expect best_of(chart, piece).worth == 48
}

// ## A plain version

// Every plan that there is, in the order that breaks ties. Its worth comes from real auctions.
fn all_plans(boulder: Boulder, piece: Region) -> List<Estimate> {
  var plans = List<Estimate>()
  if piece.volume() <= 72 {
    worth = carvers.auction(boulder, piece).sum(sale => sale.winner.strings)
    plans.push(Estimate { plan: :carve, worth, cuts: 0 })
  }

  for axis in [Axis.column, Axis.row, Axis.layer] {
    (low, high) = (piece.low.along(axis), piece.high.along(axis))
    for after in low + 1..high - 1 {
      uppers = all_plans(boulder, piece.slice(axis, after + 1, high))
      for lower in all_plans(boulder, piece.slice(axis, low, after)) {
        for upper in uppers {
          plans.push(Estimate {
            plan: :saw(Cut { axis, after }, lower.plan, upper.plan),
            worth: lower.worth + upper.worth,
            cuts: lower.cuts + upper.cuts + 1,
          })
        }
      }
    }
  }

  plans
}

// The best of all the plans that begin with each choice, best first.
fn plain_ranking(boulder: Boulder, piece: Region) -> List<Estimate> {
  var ranking = List<Estimate>()
  for plan in all_plans(boulder, piece).sorted_by(it => (-it.worth, it.cuts)) {
    if ranking.any(better => better.plan.first_choice() == plan.plan.first_choice()) { continue }
    ranking.push(plan)
  }

  ranking
}

test "the ranking is the one that comes of trying every plan, ties and all" {
  set_time_limit(120s)
  piece = region(each("a1/1-e4/4", "a1/1-h5/2", "c3/1-h6/3", "f1/1-h6/4", "g5/3-h6/4"))
  (jade, sight) = each((0.05, 1.0), (0.5, 1.0), (0.95, 1.0), (1.0, 0.8))
  var rng = random.new(each(0..3)), chart = Chart(), as_seen = Interior.of_rock()
  for cell in space.whole.cells() {
    if not rng.chance(sight) { continue }
    grain = Grain.all[if rng.chance(jade) { rng.between(2, 4) } else { rng.below(2) }]
    chart[cell] = grain
    as_seen.set(cell, grain)
  }

  expect ranked(chart, piece, ballots.legal_choices(piece))
    == plain_ranking(Boulder(as_seen), piece)
}
