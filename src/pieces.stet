// A piece is a whole boulder or a part of one. It's what players own shares in.
import ./quarry { Origin }
import ./space { Region }

pub type PieceId = distinct Int
pub type BoulderId = distinct Int

pub data Piece { boulder: BoulderId, origin: Origin, region: Region }

pub fn Piece.uncut(boulder: BoulderId, origin: Origin) -> Piece {
  Piece { boulder, origin, region: space.whole }
}
