// Shorthands that the tests share.
import random
import server/saved_state
import ./actions
import ./appraisal
import ./news { News, Place }
import ./pieces { BoulderId, Piece, PieceId }
import ./players { Name }
import ./protocol
import ./space { Axis, Cell, Region }
import ./state { State }
import ./stone { Boulder, Grain, Interior }
import ./views
import ./work

pub fn cell(label: Str) -> Cell { Cell.parse(label) else panic("there's no such cell") }

// As in "a1/1-c2/1", or one cell.
pub fn region(label: Str) -> Region {
  (low, high) = label.cut('-')
  Region { low: cell(low), high: cell(high else low) }
}

// A boulder of rock, with each of these regions painted over it in turn.
pub fn boulder_with(patches: [(Str, Grain)]) -> Boulder {
  var interior = Interior.of_rock()
  for (label, grain) in patches {
    for place in region(label).cells() { interior.set(place, grain) }
  }

  Boulder(interior)
}

// Puts these cells in a player's notes on the first boulder, as lamps would.
pub fn let_see(edit state: State, name: Name, label: Str) {
  state.remember(name, BoulderId(1), state.boulder(BoulderId(1)).inspect(region(label)))
}

pub const first = PieceId(1)

// A yard with the players ann, bo and cy, whose `first` piece is a river boulder with these
// patches. No other boulder arrives.
pub fn yard_with(patches: [(Str, Grain)]) -> State {
  var state = State.new()
  state.beats_to_arrival = 1_000_000
  for name in ["ann", "bo", "cy"] { state.join(name, players.hash_key(name)) }

  boulder = state.add_boulder(boulder_with(patches))
  _ = state.add_piece(Piece.uncut(boulder, :river))
  state
}

// The first piece is green at c3/1-e4/2, and ann has seen just those cells.
pub fn yard_with_find() -> State {
  var state = yard_with([("c3/1-e4/2", :green)])
  let_see(edit state, "ann", "c3/1-e4/2")
  state
}

pub fn keeps_rules(before: State, after: State) -> Bool {
  var tx = saved_state.fake_tx("", Moment.epoch())
  saved_state.run_rules(before, after, edit tx)
  tx.broken_rule is none
}

pub fn pass_beats(edit state: State, count: Int) {
  for seed in 0..count {
    before = copy state
    work.beat(edit state, u64(seed))
    expect keeps_rules(before, state)
  }
}

// Runs a player's command as the server would, and returns the reply.
pub fn play(edit state: State, name: Name, line: Str) -> Text {
  match protocol.parse(line) {
    some(:query(query)) => views.answer(state, name, query, 10s)
    some(:appraise(id)) => appraisal.report(appraisal.gather(state, name, id))
    some(:act(action)) => {
      var draft = copy state
      reply = actions.perform(edit draft, name, action)
      expect keeps_rules(state, draft)
      state = draft
      reply
    }
    else => panic("that command needs a connection")
  }
}

// The receipts in a reply to `me`.
pub fn receipts_in(account: Str) -> List<Text> {
  (_, listed) = account.cut_text("Lately:\n")
  (listed else "").lines().filter_map(line => "{try line.strip_prefix("  ")}")
}

pub fn receipts(edit state: State, name: Name) -> List<Text> {
  receipts_in(play(edit state, name, "me"))
}

// All that a reader is sent from this place on, batch after batch.
pub fn heard(news: News, from: Place, reader: Name?) -> Text {
  (lines, reached) = news.next_batch(from, news.end, reader)
  if reached == news.end { lines } else { lines + heard(news, reached, reader) }
}

// ## Long games

pub const crowd: List<Name> = ["ann", "bo", "cy", "dee"]

// Prices are near the market's, so that players often trade with each other.
pub fn random_command(state: State, edit rng: random.Rng) -> Text {
  (id, piece) = rng.choice(state.pieces.all().to_list()) else return "yard"
  price = 1 + (piece.market.best_for(:buy)?.price else 100) * rng.between(80, 120) / 100
  count = rng.between(1, if rng.chance(0.1) { 100 } else { 8 })
  axis = Axis.all[rng.below(3)]
  cells = piece.region.cells()
  match rng.below(18) {
    0..=3 => "buy {id} {count} at {price}"
    4..=6 => "sell {id} {count} at {price}"
    7..=9 => "saw {id} after {axis.name} {axis.label(rng.below(axis.size))}"
    10 => "carve {id}"
    11 => "cancel {id}"
    12 => "lamp {id} {cells[rng.below(cells.size)].label()}"
    13 => "show {id} to {crowd[rng.below(crowd.size)]}"
    14 => "appraise {id}"
    15..=16 => "give {id} {count} to {crowd[rng.below(crowd.size)]}"
    else => "look {id}"
  }
}
