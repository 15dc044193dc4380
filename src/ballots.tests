import ./space { whole }

const by_row = Choice.saw(Cut { axis: :row, after: 2 })
const by_layer = Choice.saw(Cut { axis: :layer, after: 1 })

// Ann has 3 shares, Bo 2 and Cy 1.
fn holders() -> Register {
  var register = Register()
  for name in ["ann", "ann", "ann", "bo", "bo", "cy"] {
    register.move_shares(:dealer, :player(name), 1)
  }

  register
}

fn ballot_of(votes: [(Name, Choice)]) -> Ballot {
  var ballot = Ballot { beats_left: 1 }
  for (voter, choice) in votes { ballot.cast(Vote { voter, choice }, whole, holders()) }

  ballot
}

fn winner(votes: [(Name, Choice)]) -> Choice { ballot_of(votes).outcome(whole, holders()) }

test "the most shares win, a tie goes to the oldest vote, and with none the foreman chooses" {
  expect winner([("cy", by_row), ("bo", by_layer)]) == by_layer
  expect winner([("cy", by_row), ("ann", by_layer), ("bo", by_row)]) == by_row
  expect winner([("ann", by_layer), ("cy", by_row), ("bo", by_row)]) == by_layer
  expect winner([]).label() == "saw after column d"
}

test "no share counts twice, by voting again or by changing hands" {
  ballot = ballot_of([("bo", by_row), ("bo", by_row), ("ann", by_layer)])
  var register = holders()
  expect ballot.tally(register).values() == [2, 3]

  register.move_shares(:player("ann"), :player("bo"), 1)
  expect ballot.tally(register).values() == [3, 2]
}

test "only a holder can vote, and only for what can be done" {
  expect winner([("dee", by_row)]) fails :too_few_shares(0)
  expect winner([("ann", :carve)]) fails :too_large_to_carve(72)
  expect winner([("ann", :saw(Cut { axis: :row, after: 0 }))]) fails :bad_cut
}
