// What the scripts share: talking to the built server, and starting and stopping it.
import exec
import net
import tasks
import server/listener { Connection }

pub fn ensure(holds: Bool, what: Literal) {
  if holds { return }
  Log.line("expected that {what}")
  tasks.quit(1)
}

// Reads up to a line that has these words in it, and returns all that was read.
pub fn read_through(edit client: Connection, words: Str) -> Text {
  var text = ""
  loop {
    line = client.read_line(4_096).utf8_lossy()
    text.add("{line}\n")
    if line.contains(words) { return text }
  }
}

// Sends these lines on a new connection, and returns the replies.
pub fn visit(port: net.Port, lines: Str) -> Text {
  socket = net.connect("127.0.0.1", port)
  var client = listener.wrap_outgoing(socket.id(), 60s)
  client.send("{lines}\nquit\n")
  read_through(edit client, "Goodbye.")
}

pub fn numbers_after(text: Str, words: Str) -> List<Int> {
  var numbers = List<Int>()
  for line in text.lines() {
    (_, rest) = line.cut_text(words)
    if rest?.words().first()?.trim_suffix(".").to_int() is some(number) { numbers.push(number) }
  }

  numbers
}

// The 96 lamps that light a whole boulder from above and below.
pub fn lamps_on_top_and_bottom(piece: Int) -> Text {
  var lamps = ""
  for column in "abcdefgh".chars {
    for row in 1..=6 {
      lamps.add("lamp {piece} {column}{row}/1\nlamp {piece} {column}{row}/4\n")
    }
  }

  lamps
}

// ## The server's process

// `memory` is its limit, as in "128M".
pub type Server { process: exec.Child, port: net.Port, folder: Text, memory: Text? }

pub fn start_server(port: net.Port, beat: Str, folder: Str, memory: Text? = none) -> Server {
  program = Env.get("PROGRAM") else panic("PROGRAM isn't set")
  command =
    exec.any_program(program, ["--listen", "127.0.0.1:{port}", "--beat", beat, "--data", folder])
  var start = exec.Start { output: :pipe, error: :inherit }
  if memory is some(limit) { start.settings.push(exec.any_env("STET_MEMORY", limit)) }
  :started(process) = exec.start(command, start) else panic("the server didn't start")
  ensure(Exec.stream(process, :output)?.next() is not none, "the server listens")
  Server { process, port, folder, memory }
}

pub fn Server.kill_and_restart(edit self, beat: Str) {
  _ = exec.stop(@process, :kill, 10s)
  self = start_server(@port, beat, @folder, @memory)
}

pub fn Server.stop(self) {
  ensure(exec.stop(@process, :term, 10s) is :exited(0), "the server stops cleanly")
}
