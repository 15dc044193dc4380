// A piece is a whole boulder or a part of one. It's what players own shares in.
import server/store
import ./ballots { Ballot, Choice, Vote }
import ./cuts { Cut }
import ./dealer
import ./market { Count, Fill, Market, Order }
import ./players { Name, Trader }
import ./quarry { Origin }
import ./refusal { Refusal }
import ./shares { Register }
import ./space { Region }
import ./stone { Chart }

const beats_to_vote_on_boulder = 9
const beats_to_vote_on_half = 6

pub type PieceId = distinct Int
pub type BoulderId = distinct Int

// Shares can be traded at either stage.
pub type Stage = voting(Ballot) | sawing(Cut, strokes_done: Size)

pub type Piece {
  pub readonly boulder: BoulderId,
  pub readonly origin: Origin,
  pub readonly region: Region,
  pub readonly market: Market,
  pub readonly stage: Stage,
}
  // Every standing vote can be carried out, and so can the cut that the saw is making.
  claim match @stage {
    :voting(ballot) => ballot.is_legal_for(@region)
    :sawing(cut, strokes_done) => cut.fits(@region) and strokes_done <= cut.stroke_count(@region)
  }

pub Piece is store.Row, Equal

pub fn Piece.uncut(boulder: BoulderId, origin: Origin) -> Piece {
  market = Market(Register(), dealer.guess_worth(origin, space.whole, Chart()))
  stage = Stage.voting(Ballot { beats_left: beats_to_vote_on_boulder })
  Piece { boulder, origin, region: space.whole, market, stage }
}

// Waiting orders don't carry over, since their prices were for the whole.
pub fn Piece.split(self, cut: Cut, exposed: Chart) -> (Piece, Piece) {
  require cut.fits(@region)

  // Everyone holds as many shares of each half as they did of the whole.
  claim every holder: Trader {
    result.0.market.register.held_by(holder) == @market.register.held_by(holder)
      and result.1.market.register.held_by(holder) == @market.register.held_by(holder)
  }

  (lower, upper) = cut.halves(@region)
  (@half(lower, exposed), @half(upper, exposed))
}

fn Piece.half(self, region: Region, exposed: Chart) -> Piece {
  market = Market(@market.register, dealer.guess_worth(@origin, region, exposed))
  Piece { ..self, region, market, stage: :voting(Ballot { beats_left: beats_to_vote_on_half }) }
}

// ## Voting and sawing

pub fn Piece.cast(edit self, vote: Vote) {
  match edit @stage {
    :voting(ballot) => ballot.cast(vote, @region, @market.register)
    :sawing(_, _) => fail Refusal.voting_closed
  }
}

// Takes a beat off the vote. If that closes it, returns the winner, and a cut goes to the saw.
pub fn Piece.count_down(edit self) -> Choice? {
  // Whatever wins can be done.
  claim if result is some(choice) { choice.refusal(@region) is none }

  :voting(ballot) = @stage else panic("only a vote is counted down")
  if ballot.beats_left > 1 {
    @stage = :voting(Ballot { ..ballot, beats_left: ballot.beats_left - 1 })
    return none
  }

  choice = ballot.outcome(@region, @market.register)
  if choice is :saw(cut) { @stage = :sawing(cut, 0) }
  choice
}

pub fn Piece.count_stroke(edit self) {
  match @stage {
    :sawing(cut, done) if done < cut.stroke_count(@region) => @stage = :sawing(cut, done + 1)
    else => panic("only an unfinished cut gets a stroke")
  }
}

// ## Trading and giving

pub fn Piece.place(edit self, order: Order) -> List<Fill> {
  fills = @market.place(order)
  @drop_former_holders_votes()
  fills
}

pub fn Piece.give(edit self, giver: Name, partner: Name, count: Count) {
  @market.give(giver, partner, count)
  @drop_former_holders_votes()
}

// This has to follow whatever moves shares.
fn Piece.drop_former_holders_votes(edit self) {
  if edit @stage is :voting(ballot) { ballot.drop_former_holders(@market.register) }
}

pub fn Piece.cancel(edit self, name: Name) { @market.cancel(name) }

pub fn Piece.drop_spare_bid(edit self) -> Order? { @market.drop_spare_bid() }
