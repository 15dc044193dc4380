// The shareholders' vote on what to do with a piece.
import ./cuts { Cut }
import ./players { Name }
import ./refusal { Refusal }
import ./shares { Register }
import ./space { Axis, Region }

// The most cells that fit on the carvers' bench.
pub const bench_size = 72

pub type Choice = saw(Cut) | carve

pub fn Choice.label(self) -> Text {
  if self is :saw(cut) { "saw {cut.label()}" } else { "carve" }
}

pub fn Choice.refusal(self, piece: Region) -> Refusal? {
  claim (result is none) == match self {
    :saw(cut) => piece.low.along(cut.axis) < cut.after < piece.high.along(cut.axis) - 1
    :carve => piece.volume() <= 72
  }

  match self {
    :saw(cut) => if cut.fits(piece) { none } else { :bad_cut }
    :carve => if piece.volume() <= bench_size { none } else { :too_large_to_carve(bench_size) }
  }
}

// All that could be voted for: carving, and then column, row and layer cuts, lowest place first.
pub fn legal_choices(piece: Region) -> List<Choice> {
  claim every choice: Choice { result.has(choice) == (choice.refusal(piece) is none) }

  var choices: List<Choice> = [:carve]
  for done, axis in Axis.all {
    invariant choices.has(:carve)

    for after in 0..axis.size {
      invariant every cut: Cut {
        if Axis.all[..done].has(cut.axis) or (cut.axis == axis and cut.after < after) {
          choices.has(:saw(cut))
        }
      }

      choices.push(:saw(Cut { axis, after }))
    }
  }

  choices.filter(choice => choice.refusal(piece) is none)
}

// What's done if nobody votes.
pub fn foremans_choice(piece: Region) -> Choice {
  // No piece is ever stuck.
  claim never panics
  claim result.refusal(piece) is none

  if piece.volume() <= bench_size { return :carve }
  :saw(cuts.through_middle(piece) else panic("a piece that's too large to carve can be cut"))
}

pub data Vote { voter: Name, choice: Choice }

// `votes` has the oldest first, and at most one for each player.
pub data Ballot { beats_left: Size, votes: List<Vote> = [] }

pub fn Ballot.is_legal_for(self, piece: Region) -> Bool {
  @votes.all(vote => vote.choice.refusal(piece) is none)
}

// The shares that are behind a choice.
spec fn support(votes: [Vote], choice: Choice, register: Register) -> Int {
  votes.sum(vote => if vote.choice == choice { register.held_by(:player(vote.voter)) } else { 0 })
}

// Replaces the voter's earlier vote.
pub fn Ballot.cast(edit self, vote: Vote, piece: Region, register: Register) {
  // Any holder can vote for anything legal, and nobody else can.
  claim succeeds
    == (register.held_by(:player(vote.voter)) > 0 and vote.choice.refusal(piece) is none)
  claim if succeeds {
    @votes == (old @votes).filter(earlier => earlier.voter != vote.voter) + [vote]
  }

  if register.held_by(:player(vote.voter)) == 0 { fail Refusal.too_few_shares(0) }
  if vote.choice.refusal(piece) is some(reason) { fail reason }
  @votes.retain(earlier => earlier.voter != vote.voter)
  @votes.push(vote)
}

pub fn Ballot.drop_former_holders(edit self, register: Register) {
  @votes.retain(vote => register.held_by(:player(vote.voter)) > 0)
}

// The shares behind each choice, in the order of their oldest votes. A vote weighs what its voter
// holds now, so a share can't be voted, sold and voted again.
pub fn Ballot.tally(self, register: Register) -> Map<Choice, Int> {
  claim every choice: Choice {
    result.has(choice) == @votes.any(vote => vote.choice == choice)
  }

  claim every choice, count in result { count == support(@votes, choice, register) }

  var tally = Map<Choice, Int>()
  for done, vote in @votes {
    invariant every choice: Choice {
      tally.has(choice) == @votes[..done].any(earlier => earlier.choice == choice)
    }

    invariant every choice: Choice {
      (tally.get(choice) else 0) == support(@votes[..done], choice, register)
    }

    tally.get_or_insert(vote.choice, 0) += register.held_by(:player(vote.voter))
  }

  tally
}

pub fn Ballot.outcome(self, piece: Region, register: Register) -> Choice {
  claim if @is_legal_for(piece) { result.refusal(piece) is none }

  // The winner is something that was voted for, and nothing has more shares behind it.
  claim @votes.is_empty() or @votes.any(vote => vote.choice == result)
  claim every vote in @votes {
    support(@votes, vote.choice, register) <= support(@votes, result, register)
  }

  tally = @tally(register).entry_list()
  tally.max_by(entry => entry.value)?.key else foremans_choice(piece)
}
