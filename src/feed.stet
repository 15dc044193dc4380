// Sends a connection its news, with each reply in its place among them.
//
// A reply's place is where the news ended when its command took effect, or was refused. It's read
// from the same State as the reply, with no wait in between. `save` does that for a change, and
// `Reply.now` or `end_of_news` for a command that only reads.
// - A reply is never early, because `send_reply` first sends all of the news before its place.
// - It's never late, because that stops at its place, and the only other news goes out while
//   `read_line` waits for a command. A connection has one task, which takes the two in turn.
import server/listener { Connection }
import server/rules
import ./news { Place }
import ./players { Name }
import ./refusal { Refusal }
import ./state { State, database }

// ## Finding a reply's place

pub data Reply { text: Text, place: Place }

pub fn end_of_news() -> Place { database.state().news.end }

pub fn Reply.now(text: Str) -> Reply { Reply { text, place: end_of_news() } }

// A refusal waits for earlier changes to be saved, so it has to bring its place with it.
pub data RefusedChange { reason: Refusal, place: Place }

// Makes a change, and returns once it's on disk. The reply goes before the change's own news. A
// refusal discards its edits, and fails with a RefusedChange.
pub inline fn save(make_change: fn(edit State) -> Text fails Refusal) -> Reply {
  database.change(rules.no_caller(), (state, _) => {
    place = state.news.end
    text = make_change(edit state) catch reason { fail RefusedChange { reason, place } }
    Reply { text, place }
  })
}

// ## Sending in order

// The news before `place` has been sent. It's none while the news is off.
pub type Feed { place: Place? = none }

pub fn Feed.new() -> Feed { Feed {} }

pub fn Feed.turn_on(edit self, from: Place) {
  if @place is none { @place = from }
}

pub fn Feed.turn_off(edit self) { @place = none }

// Waits for the client's next line, and meanwhile passes on the news. It looks for a line after
// each batch, so that a backlog doesn't put off a command. `reader` is none for a guest.
pub fn Feed.read_line(
  edit self,
  edit connection: Connection,
  reader: Name?,
  max_size: Int,
) -> List<u8> {
  while @send_batch(edit connection, reader, end_of_news()) is some(reached) {
    more = database.watch(state => state.news.end > reached) catch _ {
      fail listener.EndReason.aborted
    }

    connection.mark_idle()
    return connection.read_line_or(max_size, more.key, () => more.is_due()) else continue
  }

  connection.mark_idle()  // A shutdown doesn't wait for a connection that is between requests.
  connection.read_line(max_size)
}

pub fn Feed.send_reply(edit self, edit connection: Connection, reader: Name?, reply: Reply) {
  @catch_up(edit connection, reader, reply.place)
  connection.send("{reply.text}\n")
}

pub fn Feed.catch_up(edit self, edit connection: Connection, reader: Name?, to: Place) {
  while @place is some(place) and place < to { _ = @send_batch(edit connection, reader, to) }
}

// Returns the place that it reaches, which is `to` at most, or none if the news is off.
fn Feed.send_batch(edit self, edit connection: Connection, reader: Name?, to: Place) -> Place? {
  from = try @place
  (lines, reached) = database.state().news.next_batch(from, to, reader)
  @place = reached
  connection.send(lines)
  reached
}
