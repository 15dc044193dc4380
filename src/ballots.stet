// The shareholders' vote on what to do with a piece.
import ./cuts { Cut }
import ./players { Name }
import ./refusal { Refusal }
import ./shares { Register }
import ./space { Region }

// The most cells that fit on the carvers' bench.
pub const bench_size = 72

pub type Choice = saw(Cut) | carve

pub fn Choice.label(self) -> Text {
  if self is :saw(cut) { "saw {cut.label()}" } else { "carve" }
}

pub fn Choice.refusal(self, piece: Region) -> Refusal? {
  match self {
    :saw(cut) => if cut.fits(piece) { none } else { :bad_cut }
    :carve => if piece.volume() <= bench_size { none } else { :too_large_to_carve(bench_size) }
  }
}

// What's done if nobody votes.
pub fn foremans_choice(piece: Region) -> Choice {
  // No piece is ever stuck.
  claim never panics
  claim result.refusal(piece) is none

  if piece.volume() <= bench_size { return :carve }
  :saw(cuts.through_middle(piece) else panic("a piece that's too large to carve can be cut"))
}

pub data Vote { voter: Name, choice: Choice }

// `votes` has the oldest first, and at most one for each player.
pub data Ballot { beats_left: Size, votes: List<Vote> = [] }

// Replaces the voter's earlier vote.
pub fn Ballot.cast(edit self, vote: Vote, piece: Region, register: Register) {
  if register.held_by(:player(vote.voter)) == 0 { fail Refusal.too_few_shares(0) }
  if vote.choice.refusal(piece) is some(reason) { fail reason }
  @votes.retain(earlier => earlier.voter != vote.voter)
  @votes.push(vote)
}

pub fn Ballot.drop_former_holders(edit self, register: Register) {
  @votes.retain(vote => register.held_by(:player(vote.voter)) > 0)
}

// The shares behind each choice, in the order of their oldest votes. A vote weighs what its voter
// holds now, so a share can't be voted, sold and voted again.
pub fn Ballot.tally(self, register: Register) -> Map<Choice, Int> {
  var tally = Map<Choice, Int>()
  for vote in @votes {
    tally.get_or_insert(vote.choice, 0) += register.held_by(:player(vote.voter))
  }

  tally
}

pub fn Ballot.outcome(self, piece: Region, register: Register) -> Choice {
  tally = @tally(register).entry_list()
  tally.max_by(entry => entry.value)?.key else foremans_choice(piece)
}
