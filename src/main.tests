// What the scenes share. A scene runs the real main on a simulated network, disk and clock. They're
// in scenes/, with a file for each subject.
import server/scenarios { write_bytes, write_bytes_until }

pub fn with_server(scenario: fn()) {
  scenarios.run(main, settings: ["--listen", "127.0.0.1:8090"], scenario)
}

// ## Connections

// Sends a line on the named connection, which stays open, and returns all that has arrived there.
pub fn send(connection: Str, line: Str) -> Text {
  write_bytes(connection, "{line}\n", 2s).bytes().utf8_lossy()
}

// The same, but it reads on through pauses until the time is up.
pub fn send_and_listen(connection: Str, lines: Str, time: Duration) -> Text {
  write_bytes_until(connection, "{lines}\n", time, _ => false).bytes().utf8_lossy()
}

pub fn is_closed(connection: Str) -> Bool { write_bytes(connection, "", 1s).is_closed() }

// ## Joining

// The line to log in with, if these replies give one.
pub fn login_in(replies: Str) -> Text? {
  (_, rest) = replies.cut_text("come back with: ")
  (try rest).lines()[0]
}

// Joins on a connection that's named after the player. Returns the line to log in with.
pub fn join(name: Str) -> Text {
  login_in(send(name, "join {name}")) else panic("{name} couldn't join")
}

// She buys 10 shares of the first piece. Returns her line to log in with.
pub fn join_ann_with_shares() -> Text {
  login = join("ann")
  expect send("ann", "buy 1 10 at 1000").starts_with("#1 ann buys 10 shares")
  login
}

// ## Reading replies

// The number that comes just before these words.
pub fn number_before(text: Str, words: Str) -> Int {
  (head, _) = text.cut_text(words)
  head.words().last()?.to_int() else panic("no number comes before those words")
}

pub fn holders() -> Text {
  send("guest", "look 1").lines().first_where(line => line.starts_with("Holders: "))
    else panic("the first piece has gone")
}

// What `look` draws of the first piece.
pub fn drawing_for(connection: Str) -> Text {
  send(connection, "look 1")
    .lines()
    .filter(line => line.first_bytes(1).to_int() is not none)
    .join("\n")
}
