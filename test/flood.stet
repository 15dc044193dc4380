// Floods the built server with shows while its memory is limited. The game has to go on.
import net
import settings
import tasks
import server/rules
import server/saved_state
import ../src/players { Name }
import ../src/state { database }
import ./client { Server, ensure, lamps_on_top_and_bottom, start_server, visit }

const key = "00112233445566778899aabbccddeeff"

// A saved yard, whose players are ann, bo, dee and a `crowd` from p0 up.
data Yard { folder: Path, port: net.Port, memory: Text, crowd: Int }

// One address may join only 200 times, so this writes the players straight into the store.
fn Yard.found(self) {
  var names: List<Name> = ["ann", "bo", "dee"]
  for i in 0..@crowd { names.push("p{i}") }

  key_hash = players.hash_key(key)
  with saved_state.Store = database.open_in(@folder, saved_state.Options {}) {
    database.change(rules.no_caller(), (state, _) => {
      for name in names { state.join(name, key_hash) }
    })

    database.close()
  }
}

fn Yard.start(self, beat: Str) -> Server { start_server(@port, beat, "{@folder}", @memory) }

// Returns the replies to a player's lines.
fn Yard.play(self, name: Str, lines: Str) -> Text {
  replies = visit(@port, "login {name} {key}\nnews off\n{lines}")
  "{replies.cut_text("The news is off.\n").1 else panic("a player couldn't sign in")}"
}

fn Yard.accepts(self, name: Str, lines: Str) -> Bool {
  not @play(name, lines).lines().any(line => line.starts_with("!"))
}

// A player lights a boulder, and it's passed on to one in a hundred of the crowd. They each show a
// hundred more, whatever is refused. Returns those whose shows were confirmed.
fn Yard.flood(self, lighter: Str, piece: Int) -> List<Text> {
  leaders = @crowd / 100
  lit = @accepts(lighter, "{lamps_on_top_and_bottom(piece)}show {piece} to p0")
  ensure(lit, "the boulder is lit")
  for i in 1..leaders { _ = @play("p{i - 1}", "show {piece} to p{i}") }

  replies = tasks.map_index(leaders, max_tasks: 16, i => {
    @play("p{i}", List.filled_by(100, j => "show {piece} to p{100 * i + j}").join("\n"))
  })

  replies.join("")
    .lines()
    .filter_map(line => "{try (try line.strip_prefix("You show ")).words().first()}")
}

// Waits until a player has receipts for this many payouts.
fn Yard.await_payouts(self, name: Str, count: Int, time: Duration) {
  deadline = Clock.monotonic() + time
  while @play(name, "me").count("pays you") < count {
    ensure(Clock.monotonic() < deadline, "the holders are paid on time")
    _ = tasks.sleep(100ms)
  }
}

// The foreman has carved the first boulder by its 35th beat.
fn play_through_flood(yard: Yard) {
  server = yard.start("1s")
  deadline = Clock.monotonic() + 45s
  ensure(yard.accepts("bo", "buy 1 10 at 500"), "bo buys shares")
  _ = yard.flood("ann", 1)
  ensure(yard.accepts("bo", "buy 1 1 at 1\ncancel 1\ngive 1 1 to ann"), "trade goes on")

  for name in ["ann", "bo"] { yard.await_payouts(name, 4, deadline - Clock.monotonic()) }

  ensure(visit(yard.port, "join cy").contains("Welcome, cy."), "a player can join afterward")
  ensure(yard.accepts("bo", "lamp 9 a1/1\nshow 9 to cy"), "lamps and shows work afterward")
  server.stop()
}

// The yard takes one beat each time that it starts, and here it takes no others until the end.
fn restart_after_floods(yard: Yard) {
  var server = yard.start("1h")
  for (lighter, piece) in [("ann", 1), ("dee", 2)] {
    while not yard.accepts("bo", "buy {piece} 10 at 500") { server.kill_and_restart("1h") }

    shown = yard.flood(lighter, piece)
    server.kill_and_restart("1h")

    // Once this is saved, so is the opening beat.
    ensure(yard.accepts("bo", "buy {piece} 1 at 1\ncancel {piece}"), "trade goes on")
    lit = yard.play(lighter, "look {piece}")
    are_kept = tasks.map(shown, max_tasks: 16, name => yard.play(name, "look {piece}") == lit)
    ensure(not shown.is_empty() and not are_kept.has(false), "every confirmed show is kept")
  }

  server.kill_and_restart("20ms")
  yard.await_payouts("bo", 8, 30s)
  server.stop()
}

// ## A yard that's always short of room

const no_room = "! The yard has no room for that just now."

fn Yard.draw_piece(self) -> Text {
  rows = visit(@port, "yard").lines().filter(line => line.starts_with("#"))
  if rows.is_empty() { "0" } else { rows[Random.below(rows.size)].cut(' ').0 }
}

fn Yard.draw_player(self) -> Text { "p{Random.below(@crowd)}" }

// Sends some of each command that may be refused for lack of room, and returns the replies.
fn Yard.take_room(self) -> Text {
  piece = @draw_piece()
  shows = List.filled_by(90, _ => "show {piece} to {@draw_player()}")
  lamps = List.filled_by(4, layer => "lamp {piece} a1/{layer + 1}")
  @play(@draw_player(), (lamps + shows).join("\n")) + visit(@port, "join n{Random.below(1 << 40)}")
}

// Sends one of each command that never may, and returns the replies. The vote is the foreman's.
fn Yard.trade(self) -> Text {
  piece = @draw_piece()
  @play(@draw_player(), """
    buy {piece} 2 at 1000
    saw {piece} after column d
    give {piece} 1 to ann
    sell {piece} 1 at 1
    buy {piece} 1 at 1
    cancel {piece}
    """)
}

// A crowd takes whatever room there is, all through the first boulder's life and for a while after.
fn play_while_full(yard: Yard) {
  var server = yard.start("1h")
  ensure(yard.accepts("bo", "buy 1 10 at 500"), "bo buys shares")
  _ = yard.flood("ann", 1)
  ensure(yard.accepts("bo", "buy 1 1 at 1\ncancel 1\ngive 1 1 to ann"), "a full yard trades")
  expect_refusals_change_nothing(yard)

  server.kill_and_restart("300ms")
  end = Clock.monotonic() + 15s
  _ = tasks.all(
    () => tasks.map_index(4, _ => {
      while Clock.monotonic() < end {
        ensure(not yard.take_room().contains("can't write"), "the books stay open")
      }
    }),
    () => {
      while Clock.monotonic() < end and tasks.sleep(50ms) is :woke {
        replies = yard.trade()
        ensure(
          not replies.contains("can't write") and not replies.contains(no_room),
          "trade has room",
        )
      }
    },
    () => yard.await_payouts("bo", 4, 30s),
  )

  // The room comes back as the boulders go.
  server.kill_and_restart("20ms")
  deadline = Clock.monotonic() + 20s
  while yard.take_room().contains(no_room) {
    ensure(Clock.monotonic() < deadline and tasks.sleep(1s) is :woke, "there's room again")
  }

  server.stop()
}

fn expect_refusals_change_nothing(yard: Yard) {
  last = "p{yard.crowd - 1}"
  before = yard.play(last, "me\nlook 1\ntop")
  replies = [
    yard.play("p0", "show 1 to {last}"),
    yard.play(last, "lamp 1 a1/1"),
    visit(yard.port, "join cy"),
  ]
  ensure(replies.all(reply => reply.contains(no_room)), "a full yard says that it has no room")
  ensure(yard.play(last, "me\nlook 1\ntop") == before, "a refused show or lamp changes nothing")
  ensure(yard.play("bo", "give 1 1 to cy").contains("no player"), "a refused join adds nobody")
}

fn main() {
  port = settings.port("PORT") else panic("PORT isn't set")
  steady = Yard { folder: "steady", port, memory: "128M", crowd: 20_000 }
  restarted = Yard { ..steady, folder: "restarted", port: port + 1 }
  cramped = Yard { folder: "cramped", port: port + 2, memory: "32M", crowd: 50_000 }
  for yard in [steady, restarted, cramped] { yard.found() }

  _ = tasks.all(
    () => play_through_flood(steady),
    () => restart_after_floods(restarted),
    () => play_while_full(cramped),
  )
}
