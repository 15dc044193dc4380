import ./helpers

test "a boulder arrives at once, and another every 15 beats" {
  var state = State.new()
  helpers.pass_beats(edit state, 15)
  expect state.boulders.size() == 1
  helpers.pass_beats(edit state, 1)
  expect state.boulders.size() == 2
}
