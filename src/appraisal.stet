// The reply to `appraise`. Its evidence is copied out of the yard first, so that the search can run
// on another thread while the game goes on.
import ./ballots { Choice }
import ./carvers
import ./drawing
import ./pieces { Piece, PieceId }
import ./plans { Estimate, Plan }
import ./players { Name }
import ./shares
import ./space { Cell, Region }
import ./state { State }
import ./stone { Boulder, Chart }

// All that an appraisal goes by. `next` is the cut that's on the saw, or else what would win the
// vote.
pub data Evidence { id: PieceId, piece: Region, seen: Chart, next: Choice, is_on_saw: Bool }
  where next.refusal(piece) is none

pub fn gather(state: State, viewer: Name, id: PieceId) -> Evidence {
  piece = state.piece(id)
  (next, is_on_saw) = match piece.stage {
    :voting(ballot) => (ballot.outcome(piece.region, piece.market.register), false)
    :sawing(cut, _) => (Choice.saw(cut), true)
  }

  Evidence { id, piece: piece.region, seen: state.seen_of(viewer, piece), next, is_on_saw }
}

// The best plan for each choice that's still open, best first.
fn Evidence.ranking(self) -> List<Estimate> {
  claim every choice: Choice {
    result.any(estimate => estimate.plan.first_choice() == choice)
      == (choice.refusal(@piece) is none and (not @is_on_saw or choice == @next))
  }

  claim result.size > 0 and result[0].is_right(@seen, @piece)
  claim @allows(result[0].plan)
  claim every other: Plan {
    if @allows(other) { result[0].matches(other, @seen, @piece) }
  }

  choices: List<Choice> = if @is_on_saw { [@next] } else { ballots.legal_choices(@piece) }
  plans.ranked(@seen, @piece, choices)
}

spec fn Evidence.allows(self, plan: Plan) -> Bool {
  plan.is_legal_for(@piece) and (not @is_on_saw or plan.first_choice() == @next)
}

pub fn report(evidence: Evidence) -> Text {
  Evidence { id, piece, seen, next, is_on_saw } = evidence
  ranking = evidence.ranking()
  foremans_first = if is_on_saw { next } else { ballots.foremans_choice(piece) }

  var rows: List<List<Text>> = [["choice", "a share", "cuts"]]
  for estimate in ranking {
    choice = estimate.plan.first_choice()
    var row: List<Text> = [choice.label(), "{estimate.worth}", "{estimate.cuts}"]
    if choice == next {
      row.push(if is_on_saw { "(on the saw)" } else { "(as it stands)" })
    }

    rows.push(row)
  }

  var lines: List<Text> = [
    "#{id}: you have seen {seen.size} of {piece.volume()} cells. Unseen stone counts as rock.",
  ]
  lines.append(drawing.in_columns(rows))
  lines.push(
    "Left to the foreman: {plans.left_to_foreman(seen, piece, foremans_first).worth} a share."
  )
  lines.push("Best plan:")
  lines.append(steps(ranking[0].plan, seen, piece))
  lines.join("\n")
}

fn steps(plan: Plan, seen: Chart, piece: Region) -> List<Text> {
  step = "  {piece.label()}: {plan.first_choice().label()}"
  match plan {
    :carve => {
      sales = carvers.rehearse(seen, piece)
      ["{step} for {carvers.proceeds(sales) * shares.coins_per_string}"]
        + sales.map(sale => "    {sale.winner.label()}.")
    }
    :saw(cut, lowers_plan, uppers_plan) => {
      (lower, upper) = cut.halves(piece)
      [step] + steps(lowers_plan, seen, lower) + steps(uppers_plan, seen, upper)
    }
  }
}

// If a player has seen all of a piece, its best plan really pays a share just the figure given, and
// no other that could still be followed pays more.
pub proof fn full_sight_is_exact(
  state: State,
  viewer: Name,
  id: PieceId,
  piece: Piece,
  boulder: Boulder,
  best: Estimate,
  other: Plan,
) {
  require state.has_true_notes(), state.has_piece(id, piece)
  require identical(state.boulders.row(piece.boulder), some(boulder))
  require every cell: Cell {
    if piece.region.contains(cell) { state.chart_for(viewer, piece.boulder).has(cell) }
  }

  require plans.auctions_return(boulder, state.seen_of(viewer, piece))
  require gather(state, viewer, id) returns evidence and best == evidence.ranking()[0]

  claim is_open(best.plan, piece) and best.plan.payout(boulder, piece.region) == best.worth
  claim if is_open(other, piece) { other.payout(boulder, piece.region) <= best.worth }

  seen = state.seen_of(viewer, piece)

  // The ranking compared rehearsals, and with a full chart those are the real thing.
  plans.full_chart_is_exact(best.plan, boulder, seen, piece.region)
  if is_open(other, piece) {
    plans.full_chart_is_exact(other, boulder, seen, piece.region)
  }
}

// The plan is legal, and begins with any cut that's on the saw.
spec fn is_open(plan: Plan, piece: Piece) -> Bool {
  plan.is_legal_for(piece.region)
    and if piece.stage is :sawing(cut, _) { plan.first_choice() == :saw(cut) }
}
