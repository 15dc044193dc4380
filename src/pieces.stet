// A piece is a whole boulder or a part of one. It's what players own shares in.
import ./ballots { Ballot }
import ./cuts { Cut }
import ./dealer
import ./market { Fill, Market, Order }
import ./players { Trader }
import ./quarry { Origin }
import ./shares { Register }
import ./space { Region }
import ./stone { Chart }

const beats_to_vote_on_boulder = 9
const beats_to_vote_on_half = 6

pub type PieceId = distinct Int
pub type BoulderId = distinct Int

// Shares can be traded at either stage.
pub type Stage = voting(Ballot) | sawing(Cut, strokes_done: Size)

pub data Piece { boulder: BoulderId, origin: Origin, region: Region, market: Market, stage: Stage }

pub fn Piece.uncut(boulder: BoulderId, origin: Origin) -> Piece {
  market = Market(Register(), dealer.appraise(origin, space.whole, Chart()))
  stage = Stage.voting(Ballot { beats_left: beats_to_vote_on_boulder })
  Piece { boulder, origin, region: space.whole, market, stage }
}

// Waiting orders don't carry over, since their prices were for the whole.
pub fn Piece.split(self, cut: Cut, exposed: Chart) -> (Piece, Piece) {
  require cut.fits(@region)

  // Everyone holds as many shares of each half as they did of the whole.
  claim every holder: Trader {
    result.0.market.register.held_by(holder) == @market.register.held_by(holder)
      and result.1.market.register.held_by(holder) == @market.register.held_by(holder)
  }

  (near, far) = cut.halves(@region)
  (@half(near, exposed), @half(far, exposed))
}

fn Piece.half(self, region: Region, exposed: Chart) -> Piece {
  market = Market(@market.register, dealer.appraise(@origin, region, exposed))
  Piece { ..self, region, market, stage: :voting(Ballot { beats_left: beats_to_vote_on_half }) }
}

pub fn Piece.place(edit self, order: Order) -> List<Fill> {
  fills = @market.place(order)
  if edit @stage is :voting(ballot) { ballot.drop_former_holders(@market.register) }
  fills
}
