// Ways to finish a piece, and the search for the one that pays the most. It's given only a chart,
// so it can't see into a boulder.
part specs/plans, proofs/plans

import ./ballots { Choice }
import ./carvers
import ./cuts { Cut }
import ./space { Region }
import ./stone { Boulder, Chart }
import ./work

// A piece is carved as it is, or else it's cut and each half has a plan of its own.
pub type Plan = carve | saw(Cut, lower: Plan, upper: Plan)

pub fn Plan.first_choice(self) -> Choice {
  if self is :saw(cut, _, _) { :saw(cut) } else { :carve }
}

// `worth` is what one share would collect from all of the plan's auctions.
pub data Estimate { plan: Plan, worth: Size, cuts: Size }

// The lowest is the best.
fn Estimate.rank(self) -> (Int, Int) { (-@worth, @cuts) }

fn carved(chart: Chart, piece: Region) -> Estimate {
  Estimate { plan: :carve, worth: carvers.proceeds(carvers.rehearse(chart, piece)), cuts: 0 }
}

fn sawn(cut: Cut, lower: Estimate, upper: Estimate) -> Estimate {
  Estimate {
    plan: :saw(cut, lower.plan, upper.plan),
    worth: lower.worth + upper.worth,
    cuts: 1 + lower.cuts + upper.cuts,
  }
}

// Begins with this choice, and leaves the rest to the foreman.
// allow(may-not-terminate): each call is for a smaller part of the piece.
pub fn left_to_foreman(chart: Chart, piece: Region, first: Choice) -> Estimate {
  require first.refusal(piece) is none

  claim result.is_right(chart, piece) and result.plan.first_choice() == first

  :saw(cut) = first else return carved(chart, piece)
  (lower, upper) = cut.halves(piece)
  sawn(
    cut,
    left_to_foreman(chart, lower, ballots.foremans_choice(lower)),
    left_to_foreman(chart, upper, ballots.foremans_choice(upper)),
  )
}

// The best plan for each part that has been searched. Many ways of cutting lead to the same part,
// and a boulder has only 408 of them.
type Solved = Map<Region, Estimate>

// The best plan that begins with each of these choices. The best of them comes first, and ties keep
// the order of the choices.
pub fn ranked(chart: Chart, piece: Region, choices: [Choice]) -> List<Estimate> {
  require choices.all(choice => choice.refusal(piece) is none)

  claim result.size == choices.size
  claim every estimate in result {
    choices.has(estimate.plan.first_choice())
      and estimate.is_best_after(estimate.plan.first_choice(), chart, piece)
  }

  claim every choice in choices {
    any estimate in result { estimate.plan.first_choice() == choice }
  }

  claim every i in 0..result.size {
    every j in 0..i {
      result[j].worth > result[i].worth
        or (result[j].worth == result[i].worth and result[j].cuts <= result[i].cuts)
    }
  }

  var solved = Solved()
  best_for_each(chart, piece, choices, edit solved).sorted_by(estimate => estimate.rank())
}

// allow(may-not-terminate): each call of `best` is for a smaller part of the piece.
fn best_for_each(
  chart: Chart,
  piece: Region,
  choices: [Choice],
  edit solved: Solved,
) -> List<Estimate> {
  proved require is_sound(solved, chart), every choice in choices { choice.refusal(piece) is none }

  claim is_sound(solved, chart) and result.size == choices.size
  claim every i in 0..choices.size { result[i].is_best_after(choices[i], chart, piece) }

  var estimates = List<Estimate>()
  for done, choice in choices {
    invariant is_sound(solved, chart) and estimates.size == done

    estimates.push(best_beginning(chart, piece, choice, edit solved))
  }

  estimates
}

fn best_beginning(chart: Chart, piece: Region, first: Choice, edit solved: Solved) -> Estimate {
  proved require is_sound(solved, chart), first.refusal(piece) is none

  claim is_sound(solved, chart) and result.is_best_after(first, chart, piece)

  :saw(cut) = first else return carved(chart, piece)
  (lower, upper) = cut.halves(piece)
  lowers_best = best(chart, lower, edit solved)
  uppers_best = best(chart, upper, edit solved)
  sawn(cut, lowers_best, uppers_best)
}

fn best(chart: Chart, piece: Region, edit solved: Solved) -> Estimate {
  proved require is_sound(solved, chart)

  claim is_sound(solved, chart) and result.is_best(chart, piece)

  if solved.get(piece) is some(known) { return known }

  estimates = best_for_each(chart, piece, ballots.legal_choices(piece), edit solved)
  found = estimates.min_by(estimate => estimate.rank()) else panic("no piece is ever stuck")
  prove found.is_best(chart, piece) by {
    prove every other: Plan { found.matches(other, chart, piece) }
  }

  solved[piece] = found
  found
}
