// Plays the built server over real sockets, with a new yard and a large crowd for each scenario.
//
// It runs in an empty folder, with the program's path in PROGRAM and a free port in PORT.
import net
import settings
import tasks
import server/listener
import ./client {
  ensure, lamps_on_top_and_bottom, numbers_after, read_through, start_server, visit,
}

const crowd_size = 200  // As many as one address may join at once.

fn main() {
  port = settings.port("PORT") else panic("PORT isn't set")
  buy_in_a_crowd(port)
  appraise_in_a_crowd(port)
  give_in_a_crowd(port)
  reply_to_slow_reader(port)
}

fn login_in(transcript: Str) -> Text {
  (_, rest) = transcript.cut_text("come back with: ")
  (rest else panic("a player couldn't join")).lines()[0]
}

// Joins players from p0 up, and returns their logins.
fn join_crowd(port: net.Port, size: Int) -> List<Text> {
  tasks.map_index(size, i => login_in(visit(port, "join p{i}")))
}

// How long the server takes over these lines. Its replies have to contain the `expected` words.
fn time_visit(port: net.Port, lines: Str, expected: Str) -> Duration {
  began = Clock.monotonic()
  ensure(visit(port, lines).contains(expected), "a timed command is carried out")
  Clock.monotonic() - began
}

// ## Buying

// Waits until a shareholder has been paid for all four quarters, and returns the total.
fn collect(port: net.Port, transcript: Str) -> Int {
  login = login_in(transcript)
  for _ in 0..600 {
    lines = visit(port, "{login}\nme")
    account = lines.lines().filter(line => not line.starts_with("*")).join("\n")
    payouts = numbers_after(account, "pays you")
    if payouts.size == 4 {
      cost = numbers_after(account, "from dealer for").sum()
      ensure(numbers_after(account, " has ") == [10_000 - cost + payouts.sum()], "a purse adds up")
      return payouts.sum()
    }

    _ = tasks.sleep(100ms)
  }

  panic("the boulder was never carved")
}

// A crowd rushes for one boulder, and the server is killed. After a restart, each of the hundred
// who got a share has to be paid the same for it.
fn buy_in_a_crowd(port: net.Port) {
  var server = start_server(port, "1h", "bought")
  transcripts =
    tasks.map_index(crowd_size, i => visit(port, "join p{i}\nnews off\nbuy 1 1 at 10000\nme"))
  holders = transcripts.filter(transcript => transcript.contains("#1: 1 share\n"))
  ensure(holders.size == 100, "exactly 100 shares are sold")
  ensure(visit(port, "look 1").contains("95 more"), "the other 100 bids wait")
  ensure(visit(port, "x".repeat(100_000)).contains("too long"), "a long line is refused")

  server.kill_and_restart("10ms")
  payouts = holders.map(transcript => collect(port, transcript))
  ensure(Set.of(payouts).size == 1, "every share pays the same")
  server.stop()
}

// ## Appraising

// Returns the logins of a crowd who have seen all of the first boulder that a lamp can reach from
// above or below.
fn informed_crowd(port: net.Port) -> List<Text> {
  logins = join_crowd(port, crowd_size)
  _ = visit(port, "{logins[0]}\n{lamps_on_top_and_bottom(1)}")
  for i in 1..crowd_size { _ = visit(port, "{logins[i - 1]}\nshow 1 to p{i}") }

  logins
}

// Times a visit that begins once each of the `busy` has connected to ask for `count` appraisals.
fn time_in_rush(port: net.Port, busy: [Text], count: Int, lines: Str, expected: Str) -> Duration {
  (replies, time) = tasks.all(
    () => tasks.map(busy, login => visit(port, login + "\nappraise 1".repeat(count))),
    () => {
      _ = tasks.sleep(100ms)
      time_visit(port, lines, expected)
    },
  )
  ensure(replies.all(reply => reply.count("Best plan:") == count), "every appraisal is answered")
  time
}

// A crowd appraises a boulder, which mustn't hold up an order.
fn appraise_in_a_crowd(port: net.Port) {
  server = start_server(port, "1h", "appraised")
  logins = informed_crowd(port)
  appraisal = "{logins[1]}\nappraise 1"
  ensure(numbers_after(visit(port, appraisal), "have seen")[0] >= 96, "the lamps were shown onward")
  ensure(
    time_visit(port, appraisal, "Best plan:") < 500ms,
    "an appraisal takes under half a second",
  )

  hog = List.filled(99, logins[2])
  beside_hog = time_in_rush(port, hog, 1, appraisal, "Best plan:")
  ensure(beside_hog < 500ms, "one player's appraisals don't hold up another's")

  order = time_in_rush(port, logins[3..], 3, "{logins[1]}\nbuy 1 1 at 1000", "p1 buys 1 share")
  ensure(order < 1s, "a crowd's appraisals don't hold up an order")
  server.stop()
}

// ## Giving

// A hundred holders give p0 their shares at once, and p0 passes on all 100 in one gift.
fn give_in_a_crowd(port: net.Port) {
  var server = start_server(port, "1h", "given")
  logins = join_crowd(port, crowd_size)
  replies =
    tasks.map(logins[1..=100], login => visit(port, "{login}\nbuy 1 1 at 10000\ngive 1 1 to p0"))
  ensure(replies.all(reply => not reply.contains("\n! ")), "no gift is refused")
  _ = visit(port, "{logins[0]}\ngive 1 100 to p199")

  server.kill_and_restart("1h")
  ensure(visit(port, "look 1").contains("Holders: p199 100\n"), "every gift is kept")
  server.stop()
}

// ## A backlog of news

// Bo stops reading on three connections while he's shown a piece 19,000 times. He then sends a line
// on each, and reads again.
fn reply_to_slow_reader(port: net.Port) {
  server = start_server(port, "1h", "unread")
  logins = join_crowd(port, 190)
  ann = login_in(visit(port, "join ann"))
  bo = login_in(visit(port, "join bo\nbuy 1 1 at 1000"))

  cases: List<(Text, Text)> = [
    ("give 1 1 to ann", "bo gives ann 1 share"),
    ("quit", "Goodbye."),
    ("x".repeat(2_000), "too long"),
  ]
  sockets = cases.map(_ => net.connect("127.0.0.1", port))
  var readers = sockets.map(socket => listener.wrap_outgoing(socket.id(), 60s))
  for edit reader in readers {
    reader.send("{bo}\n")
    _ = read_through(edit reader, "Welcome back")
  }

  _ = tasks.map(logins, login => visit(port, "{login}\nnews off" + "\nshow 1 to bo".repeat(100)))
  for i, (line, _) in cases { readers[i].send("{line}\n") }

  order = time_visit(port, "{ann}\nbuy 1 1 at 1000", "ann buys 1 share")
  ensure(order < 1s, "a slow reader doesn't hold up an order")
  for i, (_, reply) in cases {
    ensure(
      read_through(edit readers[i], reply).count("shows you") == 19_000,
      "older news comes first",
    )
  }

  server.stop()
}
