// Handles one connection, a line at a time. feed.stet says how its replies and news stay in order.
import net
import server/listener
import server/saved_state
import ./feed
import ./sessions { Session }
import ./telnet

const max_line_size = 1_024

const greeting = """
  Welcome to the Jade Saw Yard.
  New here? Type: join NAME    Been before? Type: login NAME KEY    Or try: help
  """

pub const options: listener.Options = listener.Options {
  idle_timeout: 10m,
  read_timeout: 2m,
  shutdown_timeout: 4s,
  files_per_connection: 0,
  memory_per_connection: 256 << 10,
  // Or a player who connects would wait behind other players' appraisals.
  queues_new_callers: false,
}

pub fn handle_connection(edit connection: listener.Connection, beat: Duration) {
  // No reply or news is held back while the disk is written, where a crash would lose it.
  claim before saved_state.Database.change {
    after listener.Connection.send returned _ { listener.Connection.flush returned _ }
  }

  var session = Session(beat)
  connection.send("{greeting}\n")
  while not session.is_over {
    // A player may only be watching. TCP keepalive drops one who has gone.
    if session.player is not none { connection.idle_timeout = forever }

    line = next_line(edit connection, edit session)
    command = telnet.skip_option_requests(line, connection.had_crlf)
    connection.flush()       // A read only does this if it has to wait for its line.
    reader = session.player  // The news from before a sign-in is a guest's.
    reply = session.reply_to(command, connection) else continue
    session.feed.send_reply(edit connection, reader, reply)
  }
}

fn next_line(edit connection: listener.Connection, edit session: Session) -> List<u8> {
  session.feed.read_line(edit connection, session.player, max_line_size) catch :too_long {
    // `send_goodbye` will refuse the line. Like any reply, that has to follow the news so far.
    session.feed.catch_up(edit connection, session.player, feed.end_of_news())
    connection.mark_idle()  // Or that news would count as half a reply, and be cut off.
    fail listener.EndReason.too_long
  }
}

pub fn send_goodbye(socket: net.Conn, reason: listener.EndReason) {
  goodbye = match reason {
    :full => "! The yard is too crowded. Try again later.\n"
    :idle => "! You've been quiet too long. Goodbye.\n"
    :draining => "! The yard is closing.\n"
    :too_long => "! That line is too long. Goodbye.\n"
    :stopped(_) | :closed | :aborted => return
  }

  _ = Net.write(socket, goodbye)
}
