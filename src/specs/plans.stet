// What the claims on plans mean: which are legal, what they're worth, and which is the best.
part of plans

// Each of its cuts and carvings could be voted for.
pub spec fn Plan.is_legal_for(self, piece: Region) -> Bool {
  :saw(cut, lower, upper) = self else return piece.volume() <= 72
  cut.fits(piece)
    and lower.is_legal_for(cut.halves(piece).0)
    and upper.is_legal_for(cut.halves(piece).1)
}

spec fn Plan.cut_count(self) -> Int {
  :saw(_, lower, upper) = self else return 0
  1 + lower.cut_count() + upper.cut_count()
}

// It's optional only because that lets a proof add it up.
fn rehearsed_price(chart: Chart, piece: Region) -> Size? {
  carvers.proceeds(carvers.rehearse(chart, piece))
}

// What one share would collect, if the stone were as the chart says.
pub spec fn Plan.worth(self, chart: Chart, piece: Region) -> Int {
  :saw(cut, lower, upper) = self else return rehearsed_price(chart, piece) else 0
  if not cut.fits(piece) { return 0 }
  lower.worth(chart, cut.halves(piece).0) + upper.worth(chart, cut.halves(piece).1)
}

pub spec fn Estimate.is_right(self, chart: Chart, piece: Region) -> Bool {
  @plan.is_legal_for(piece) and @worth == @plan.worth(chart, piece) and @cuts == @plan.cut_count()
}

// The other plan isn't legal, or is worth less, or is worth the same and has no fewer cuts.
pub spec fn Estimate.matches(self, other: Plan, chart: Chart, piece: Region) -> Bool {
  not other.is_legal_for(piece)
    or other.worth(chart, piece) < @worth
    or (other.worth(chart, piece) == @worth and other.cut_count() >= @cuts)
}

spec fn Estimate.is_best(self, chart: Chart, piece: Region) -> Bool {
  @is_right(chart, piece) and every other: Plan { @matches(other, chart, piece) }
}

spec fn Estimate.is_best_after(self, first: Choice, chart: Chart, piece: Region) -> Bool {
  @is_right(chart, piece) and @plan.first_choice() == first and every other: Plan {
    if other.first_choice() == first { @matches(other, chart, piece) }
  }
}

spec fn is_sound(solved: Solved, chart: Chart) -> Bool {
  every piece, estimate in solved { estimate.is_best(chart, piece) }
}

// ## What's really paid

// What one share collects from the plan's real auctions.
pub spec fn Plan.payout(self, boulder: Boulder, piece: Region) -> Int {
  :saw(cut, lower, upper) = self else return work.auction_price(boulder, piece) else 0
  if not cut.fits(piece) { return 0 }
  lower.payout(boulder, cut.halves(piece).0) + upper.payout(boulder, cut.halves(piece).1)
}

// No auction of a part of this boulder panics or goes on forever, whether it's real or rehearsed.
pub spec fn auctions_return(boulder: Boulder, chart: Chart) -> Bool {
  every piece: Region {
    work.auction_price(boulder, piece) is not none and rehearsed_price(chart, piece) is not none
  }
}
