// Shorthands that the tests share.
import server/saved_state
import ./actions
import ./pieces { Piece, PieceId }
import ./players { Name }
import ./protocol
import ./space { Cell, Region }
import ./state { State }
import ./stone { Boulder, Grain, Interior }
import ./views
import ./work

pub fn cell(label: Str) -> Cell { Cell.parse(label) else panic("there's no such cell") }

// As in "a1/1-c2/1", or one cell.
pub fn region(label: Str) -> Region {
  (low, high) = label.cut('-')
  Region { low: cell(low), high: cell(high else low) }
}

// A boulder of rock, with each of these regions painted over it in turn.
pub fn boulder_with(patches: [(Str, Grain)]) -> Boulder {
  var interior = Interior.of_rock()
  for (label, grain) in patches {
    for place in region(label).cells() { interior.set(place, grain) }
  }

  Boulder(interior)
}

pub const first = PieceId(1)

// A yard with the players ann, bo and cy, whose `first` piece is a river boulder with these
// patches. No other boulder arrives.
pub fn yard_with(patches: [(Str, Grain)]) -> State {
  var state = State.new()
  state.beats_to_arrival = 1_000_000
  for name in ["ann", "bo", "cy"] { state.join(name, players.hash_key(name)) }

  boulder = state.add_boulder(boulder_with(patches))
  _ = state.add_piece(Piece.uncut(boulder, :river))
  state
}

pub fn keeps_rules(before: State, after: State) -> Bool {
  var tx = saved_state.fake_tx("", Moment.epoch())
  saved_state.run_rules(before, after, edit tx)
  tx.broken_rule is none
}

pub fn pass_beats(edit state: State, count: Int) {
  for seed in 0..count {
    before = copy state
    work.beat(edit state, u64(seed))
    expect keeps_rules(before, state)
  }
}

// Runs a player's command as the server would, and returns the reply.
pub fn play(edit state: State, name: Name, line: Str) -> Text {
  match protocol.parse(line) {
    some(:query(query)) => views.answer(state, name, query, 10s)
    some(:act(action)) => {
      var draft = copy state
      reply = actions.perform(edit draft, name, action)
      expect keeps_rules(state, draft)
      state = draft
      reply
    }
    else => panic("that command needs a connection")
  }
}
