// A piece is a whole boulder or a part of one. It's what players own shares in.
import ./dealer
import ./market { Market }
import ./quarry { Origin }
import ./shares { Register }
import ./space { Region }
import ./stone { Chart }

pub type PieceId = distinct Int
pub type BoulderId = distinct Int

pub data Piece { boulder: BoulderId, origin: Origin, region: Region, market: Market }

pub fn Piece.uncut(boulder: BoulderId, origin: Origin) -> Piece {
  market = Market(Register(), dealer.appraise(origin, space.whole, Chart()))
  Piece { boulder, origin, region: space.whole, market }
}
