// These tests break each rule in `State.rules` on purpose, which the game never does.
import ./helpers { keeps_rules, yard_with }

fn is_allowed(make_edit: fn(edit State) fails Refusal) -> Bool {
  before = yard_with([])
  var after = copy before
  make_edit(edit after)
  keeps_rules(before, after)
}

test "coins can't come from nowhere" {
  expect is_allowed(state => state.join("dee", players.hash_key("key")))
  expect not is_allowed(state => {
    _ = state.players.update("ann", ann => { ann.coins += 1 })
  })
}

test "a boulder can't be swapped for another" {
  expect is_allowed(state => {
    _ = state.boulders.update(BoulderId(1), boulder => boulder.expose(helpers.region("a1/1")))
  })

  expect not is_allowed(state => {
    state.boulders.put(BoulderId(1), helpers.boulder_with([("a1/1", :pale)]))
  })
}

test "what lamps showed of a boulder is dropped with it" {
  var state = yard_with([])
  _ = helpers.play(edit state, "ann", "lamp 1 a1/1")
  state.remove_piece(helpers.first, BoulderId(1))
  expect state.notebooks.size() == 0
}
