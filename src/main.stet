// The Jade Saw Yard: a trading game that's played over TCP, a line at a time.
import cli
import net
import system
import tasks
import server/listener
import server/rules
import server/saved_state
import ./proofs/privacy
import ./state { database }
import ./talk
import ./work

data Options is cli.Cli {
  listen: net.Address,  // where players connect
  data: cli.File?,      // the folder that the yard is saved in (data by default)
  beat: Beat = 10s,     // how long one stroke of the saw takes, which sets the whole game's pace
}

type Beat = Duration where it > 0s, "has to be longer than 0s"

fn keep_time(beat: Beat) {
  loop {
    seed = Random.bytes(8).load_le64(0)
    database.change(rules.no_caller(), (state, tx) => {
      tx.allow_when_full()  // Only beats can see a boulder out, and so free its notebooks.
      work.beat(edit state, seed)
    }) catch e {
      if not tasks.is_canceled() { Log.line("can't save a beat: {e}") }
    }

    if tasks.sleep(beat) is not :woke { return }
  }
}

// This runs beside the beats, so that none has to wait for it. A failure is followed by a `pause`.
fn keep_sweeping(pause: Duration) {
  while not tasks.is_canceled() {
    sweep_when_due() catch e {
      if not tasks.is_canceled() { Log.line("can't drop old notebooks: {e}") }
      _ = tasks.sleep(pause)
    }
  }
}

fn sweep_when_due() {
  if database.state().unswept_boulder() is none {
    due = database.watch(state => state.unswept_boulder() is not none)
    _ = due.key.wait_until(forever, () => due.is_due())
    return
  }

  database.change(rules.no_caller(), (state, tx) => {
    tx.allow_when_full()
    state.sweep()
  })
}

fn serve(options: Options) {
  has_listened = listener.serve(
    options.listen.host,
    options.listen.port,
    talk.options,
    port => Console.line("listening on {options.listen.line_with_port(port)}"),
    connection => talk.handle_connection(edit connection, options.beat),
    talk.send_goodbye,
    background: () => {
      _ = tasks.all(() => keep_time(options.beat), () => keep_sweeping(options.beat))
    },
  )
  if not has_listened { tasks.quit(1) }
}

fn main() {
  system.private_file_modes()  // The saved data shows what's inside every boulder.
  options = cli.read<Options>("jade-saw-yard")
  folder: Path = options.data?.path() else "data"
  with saved_state.Store = database.open_in(folder, saved_state.Options {}) {
    database.upkeep().run(() => serve(options))
  }
}
