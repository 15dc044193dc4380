// Each step of a long game is played twice: in the real yard, and in a twin that differs in all
// that one reader shouldn't know. The reader must be sent just the same in both.
import random
import ./appraisal
import ./helpers { crowd, heard, play, random_command }
import ./news { Place }
import ./pieces { BoulderId }
import ./players { Name }
import ./protocol { Query }
import ./quarry { Origin }
import ./space { Cell, Region }
import ./state { State }
import ./stone { Boulder, Grain, Interior }
import ./views
import ./work

type Cells = Set<(BoulderId, Cell)>

// What a reader has a right to know, besides what the saw has exposed. Of a piece that's carved for
// others they hear the price, which tells something of its jade, but nothing of its cracks.
data Knowledge { grains: Cells = Set(), jade: Cells = Set() }

fn disguise(boulder: Boulder, id: BoulderId, known: Knowledge, edit rng: random.Rng) -> Boulder {
  var interior = Interior.of_rock()
  for cell, grain in boulder.inspect(space.whole) {
    disguised = if boulder.exposed.has(cell) or known.grains.has((id, cell)) {
      grain
    } else if known.jade.has((id, cell)) {
      match grain {
        :rock => Grain.crack
        :crack => Grain.rock
        else => grain
      }
    } else {
      Grain.all[rng.below(Grain.all.size)]
    }

    interior.set(cell, disguised)
  }

  var twin = Boulder(interior)
  for cell, _ in boulder.exposed { twin.expose(Region { low: cell, high: cell }) }

  twin
}

// The other players have seen all of the twin's stone, except one who is `showing` the reader.
fn twin_of(
  state: State,
  reader: Name?,
  known: Knowledge,
  edit rng: random.Rng,
  showing: Name? = none,
) -> State {
  var twin = copy state
  for (id, boulder) in state.boulders.all().to_list() {
    disguised = disguise(boulder, id, known, edit rng)
    twin.boulders.put(id, disguised)
    for other in crowd {
      if other == reader or other == showing { continue }
      twin.remember(other, id, disguised.inspect(space.whole))
    }
  }

  twin
}

// The reader's news `since` that place, and the reply to everything that they can ask.
fn all_sent(state: State, reader: Name?, since: Place) -> List<Text> {
  var queries: List<Query> = [:help, :rules, :me, :top, :carvers, :yard, :look(pieces.PieceId(0))]
  queries += state.pieces.all().keys().map(id => Query.look(id))
  replies = queries.map(query => views.answer(state, reader, query, 10s) catch e { e.message() })
  replies + [heard(state.news, since, reader)]
}

fn expect_alike(state: State, twin: State, reader: Name?, since: Place) {
  expect all_sent(state, reader, since) == all_sent(twin, reader, since)

  // An appraisal is made from its evidence alone, which is much quicker to compare.
  if reader is some(name) {
    for id in state.pieces.all().keys() {
      expect appraisal.gather(state, name, id) == appraisal.gather(twin, name, id)
    }
  }

  // A secret mustn't be put by where a later step could give it away, as in a price or a receipt.
  expect state.pieces.all().to_list() == twin.pieces.all().to_list()
  expect state.players.all().to_list() == twin.players.all().to_list() and state.books == twin.books
}

fn reply_to(edit state: State, name: Name, line: Str) -> Text {
  play(edit state, name, line) catch e { "! {e.message()}" }
}

fn act_in_both(
  edit state: State,
  reader: Name?,
  edit known: Knowledge,
  actor: Name,
  edit rng: random.Rng,
) {
  line = random_command(state, edit rng)
  before = copy state
  reply = reply_to(edit state, actor, line)
  if actor == reader
      and not reply.starts_with("!")
      and protocol.parse(line) is some(:act(:lamp(id, spot))) {
    piece = state.piece(id)
    for cell, _ in state.boulder(piece.boulder).shine(piece.region, spot) {
      known.grains.add((piece.boulder, cell))
    }
  }

  var showing: Name? = none
  if not reply.starts_with("!")
      and protocol.parse(line) is some(:act(:show(id, partner)))
      and partner == reader {
    showing = actor
    piece = state.piece(id)
    for cell, _ in before.chart_for(actor, piece.boulder) {
      if piece.region.contains(cell) { known.grains.add((piece.boulder, cell)) }
    }
  }

  var twin = twin_of(before, reader, known, edit rng, showing)
  twins_reply = reply_to(edit twin, actor, line)
  if actor == reader { expect reply == twins_reply }
  expect_alike(state, twin, reader, before.news.end)
}

// A seed for another boulder with the same skin.
fn seed_like(seed: u64, edit rng: random.Rng) -> u64 {
  loop {
    other = rng.next()
    var (a, b) = (random.new(seed), random.new(other))
    if a.below(Origin.all.size) == b.below(Origin.all.size) { return other }
  }
}

fn beat_in_both(edit state: State, reader: Name?, edit known: Knowledge, edit rng: random.Rng) {
  seed = rng.next()
  before = copy state
  work.beat(edit state, seed)

  for (id, boulder) in state.boulders.all().to_list() {
    for cell, _ in boulder.exposed { known.grains.add((id, cell)) }
  }

  for (id, piece) in before.pieces.all().to_list() {
    if state.pieces.has(id) or piece.stage is :sawing(_, _) { continue }
    is_holder = reader is some(name) and piece.market.register.held_by(:player(name)) > 0
    for cell in piece.region.cells() {
      known.jade.add((piece.boulder, cell))
      if is_holder { known.grains.add((piece.boulder, cell)) }
    }
  }

  var twin = twin_of(before, reader, known, edit rng)
  work.beat(edit twin, seed_like(seed, edit rng))
  expect_alike(state, twin, reader, before.news.end)
}

test "nothing that a player or a guest is sent depends on stone that they haven't seen" {
  set_time_limit(120s)
  reader: Name? = each(some("ann"), none)
  var rng = random.new(each(0..3)), state = State.new(), known = Knowledge {}
  for name in crowd { state.join(name, players.hash_key(name)) }

  for _ in 0..70 {
    beat_in_both(edit state, reader, edit known, edit rng)
    for actor in crowd { act_in_both(edit state, reader, edit known, actor, edit rng) }
  }

  expect state.books.paid_by_carvers > 0
}
