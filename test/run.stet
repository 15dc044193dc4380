// Plays the built server over real sockets. A crowd rushes for one boulder, the server is killed,
// and after a restart each of the hundred who got a share has to be paid the same for it.
//
// It runs in an empty folder, with the program's path in PROGRAM and a free port in PORT.
import exec
import net
import settings
import tasks
import server/listener { Connection }

const crowd_size = 200  // As many as one address may join at once.

fn ensure(holds: Bool, what: Literal) {
  if holds { return }
  Log.line("expected that {what}")
  tasks.quit(1)
}

// Reads up to a line that has these words in it, and returns all that was read.
fn read_through(edit client: Connection, words: Str) -> Text {
  var text = ""
  loop {
    line = client.read_line(4_096).utf8_lossy()
    text.add("{line}\n")
    if line.contains(words) { return text }
  }
}

// Sends these lines on a new connection, and returns the replies.
fn visit(port: net.Port, lines: Str) -> Text {
  socket = net.connect("127.0.0.1", port)
  var client = listener.wrap_outgoing(socket.id(), 60s)
  client.send("{lines}\nquit\n")
  read_through(edit client, "Goodbye.")
}

fn numbers_after(text: Str, words: Str) -> List<Int> {
  var numbers = List<Int>()
  for line in text.lines() {
    (_, rest) = line.cut_text(words)
    if rest?.words().first()?.trim_suffix(".").to_int() is some(number) { numbers.push(number) }
  }

  numbers
}

// Waits until a shareholder has been paid for all four quarters, and returns the total.
fn collect(port: net.Port, transcript: Str) -> Int {
  (_, rest) = transcript.cut_text("come back with: ")
  login = (rest else panic("a player couldn't join")).lines()[0]
  for _ in 0..600 {
    lines = visit(port, "{login}\nme")
    account = lines.lines().filter(line => not line.starts_with("*")).join("\n")
    payouts = numbers_after(account, "pays you")
    if payouts.size == 4 {
      cost = numbers_after(account, "from dealer for").sum()
      ensure(numbers_after(account, " has ") == [10_000 - cost + payouts.sum()], "a purse adds up")
      return payouts.sum()
    }

    _ = tasks.sleep(100ms)
  }

  panic("the boulder was never carved")
}

fn start_server(port: net.Port, beat: Str) -> exec.Child {
  program = Env.get("PROGRAM") else panic("PROGRAM isn't set")
  command = exec.any_program(program, ["--listen", "127.0.0.1:{port}", "--beat", beat])
  :started(server) = exec.start(command, exec.Start { output: :pipe, error: :inherit })
    else panic("the server didn't start")
  ensure(Exec.stream(server, :output)?.next() is not none, "the server listens")
  server
}

fn main() {
  port = settings.port("PORT") else panic("PORT isn't set")
  paused = start_server(port, "1h")
  transcripts =
    tasks.map_index(crowd_size, i => visit(port, "join p{i}\nnews off\nbuy 1 1 at 10000\nme"))
  holders = transcripts.filter(transcript => transcript.contains("#1: 1 share\n"))
  ensure(holders.size == 100, "exactly 100 shares are sold")
  ensure(visit(port, "look 1").contains("95 more"), "the other 100 bids wait")
  ensure(visit(port, "x".repeat(100_000)).contains("too long"), "a long line is refused")
  _ = exec.stop(paused, :kill, 10s)

  hurried = start_server(port, "10ms")
  payouts = holders.map(transcript => collect(port, transcript))
  ensure(Set.of(payouts).size == 1, "every share pays the same")
  ensure(exec.stop(hurried, :term, 10s) is :exited(0), "the server stops cleanly")
}
