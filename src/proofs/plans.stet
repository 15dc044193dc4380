// Why a plan's worth on a full chart is what its real auctions pay.
part of plans

pub proof fn full_chart_is_exact(plan: Plan, boulder: Boulder, chart: Chart, piece: Region) {
  require plan.is_legal_for(piece),
    boulder.is_charted(chart, piece),
    auctions_return(boulder, chart)

  claim plan.worth(chart, piece) == plan.payout(boulder, piece)

  match plan {
    :carve => {
      stone.full_chart_is_inspection(boulder.sealed(), chart, piece)
      prove carvers.rehearse(chart, piece) == carvers.auction(boulder.sealed(), piece)
    }
    :saw(cut, lower, upper) => {
      full_chart_is_exact(lower, boulder, chart, cut.halves(piece).0)
      full_chart_is_exact(upper, boulder, chart, cut.halves(piece).1)
    }
  }
}
