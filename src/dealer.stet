// The dealer's prices. He guesses a piece's worth just once, from what everyone can see as it
// arrives or comes off the saw. So a player with a lamp, or an eye on the blade, can know better.
import ./quarry { Origin }
import ./shares
import ./space { Region }
import ./stone { Chart }

// Over many boulders, the carvers pay about this many strings for each point of grade in one.
const strings_per_grade = 2

// What he expects one share to pay.
pub fn guess_worth(origin: Origin, piece: Region, exposed: Chart) -> Size {
  seen = piece.cells().filter_map(cell => exposed.get(cell))
  unseen = piece.volume() - seen.size

  // He guesses how rich the stone is, counting a cell that he has seen as three that he hasn't.
  boulder_volume = space.whole.volume()
  evidence = 3 * seen.sum(grain => grain.grade) * boulder_volume + unseen * origin.typical_grade
  weight = (3 * seen.size + unseen) * boulder_volume
  strings_per_grade * piece.volume() * evidence / weight
}

// What he asks for his next share, which climbs from 90% to 120% of his guess as they sell.
pub fn ask(guess: Size, stock: Int) -> Int {
  require 1 <= stock <= shares.per_piece

  // Nobody can make money by buying from him and selling straight back.
  claim result > bid(guess)

  sold = shares.per_piece - stock
  guess * (900 + 3 * sold) / 1000 + 1
}

pub fn bid(guess: Size) -> Size { guess * 3 / 4 }
