// Handles one connection. A change gets its reply only once it's on disk, and each reply is sent in
// its place among the news.
import cores
import error
import net
import server/auth_throttle
import server/listener
import server/rules
import server/saved_state
import server/slots
import ./actions
import ./appraisal
import ./limits
import ./pieces { PieceId }
import ./players { Name }
import ./protocol
import ./refusal { Refusal }
import ./state { database }
import ./telnet
import ./views

const max_line_size = 1_024

const greeting = """
  Welcome to the Jade Saw Yard.
  New here? Type: join NAME    Been before? Type: login NAME KEY    Or try: help
  """

pub const options: listener.Options = listener.Options {
  idle_timeout: 10m,
  read_timeout: 2m,
  shutdown_timeout: 4s,
  files_per_connection: 0,
  memory_per_connection: 256 << 10,
  // Or a player who connects would wait behind other players' appraisals.
  queues_new_callers: false,
}

// `player` is none until the client signs in, and `news_seen` is none while the news is off.
type Session {
  beat: Duration,
  player: Name? = none,
  news_seen: Size? = none,
  is_over: Bool = false,
}

// `news_count` is how many items had been told when the command took effect, or was refused.
data Reply { text: Text, news_count: Size }

// For a command that has just taken effect. If there has been a wait since, later news may have
// come.
fn reply_now(text: Str) -> Reply { Reply { text, news_count: news_count() } }

fn news_count() -> Size { database.state().news.count }

pub fn handle_connection(edit connection: listener.Connection, beat: Duration) {
  // No reply or news is held back while the disk is written, where a crash would lose it.
  claim before saved_state.Database.change {
    after listener.Connection.send returned _ { listener.Connection.flush returned _ }
  }

  var session = Session { beat }
  connection.send("{greeting}\n")
  while not session.is_over {
    // A player may only be watching. TCP keepalive drops one who has gone.
    if session.player is not none { connection.idle_timeout = forever }

    line = session.next_line(edit connection) catch :too_long {
      session.catch_up(edit connection, news_count(), session.player)
      connection.mark_idle()  // Or that news would count as half a reply, and be cut off.
      fail listener.EndReason.too_long
    }

    command = telnet.skip_option_requests(line, connection.had_crlf)
    connection.flush()       // A read only does this if it has to wait for its line.
    reader = session.player  // The news from before a sign-in is a guest's.
    reply = session.reply_to(command, connection) else continue
    session.catch_up(edit connection, reply.news_count, reader)
    connection.send("{reply.text}\n")
  }
}

pub fn send_goodbye(socket: net.Conn, reason: listener.EndReason) {
  goodbye = match reason {
    :full => "! The yard is too crowded. Try again later.\n"
    :idle => "! You've been quiet too long. Goodbye.\n"
    :draining => "! The yard is closing.\n"
    :too_long => "! That line is too long. Goodbye.\n"
    :stopped(_) | :closed | :aborted => return
  }

  _ = Net.write(socket, goodbye)
}

// Waits for the client's next line, and meanwhile passes on the news. It looks for a line after
// each batch, so that a backlog doesn't put off a command.
fn Session.next_line(edit self, edit connection: listener.Connection) -> List<u8> {
  while @news_seen is some(seen) {
    (lines, count) = database.state().news.next_batch(seen, news_count(), @player)
    @news_seen = count
    connection.send(lines)
    more = database.watch(state => state.news.count > count) catch _ {
      fail listener.EndReason.aborted
    }

    connection.mark_idle()
    return connection.read_line_or(max_line_size, more.key, () => more.is_due()) else continue
  }

  connection.mark_idle()  // A shutdown doesn't wait for a connection that is between requests.
  connection.read_line(max_line_size)
}

// Sends what's left of the first `due` items, if the news is on.
fn Session.catch_up(edit self, edit connection: listener.Connection, due: Size, reader: Name?) {
  while @news_seen is some(seen) and seen < due {
    (lines, had) = database.state().news.next_batch(seen, due, reader)
    @news_seen = had
    connection.send(lines)
  }
}

fn Session.follow_news(edit self, from: Size) {
  if @news_seen is none { @news_seen = from }
}

fn Session.sign_in(edit self, name: Name, news_from: Size) {
  @player = name
  @follow_news(news_from)
}

fn Session.reply_to(edit self, line: [u8], connection: listener.Connection) -> Reply? {
  @carry_out(try protocol.parse(line), connection) catch e {
    match e {
      Refusal(reason) => {
        // A stranger may be guessing keys, or speaking another protocol. A player has made a typo.
        @is_over = @player is none and reason is :unknown_command | :wrong_key
        reply_now(refuse(reason))
      }
      error.Error(failure) => reply_now(report_failed_save(failure))
    }
  }
}

fn refuse(reason: Refusal) -> Text { "! {reason.message()}" }

// Logs the cause, and returns the reply.
fn report_failed_save(failure: error.Error) -> Text {
  Log.line("can't save a change: {failure}")
  outcome = if failure.had_no_effect() { "nothing was done" } else { "check what was done" }
  "! The yard can't write in its books, so {outcome}."
}

fn Session.carry_out(
  edit self,
  request: protocol.Request,
  connection: listener.Connection,
) -> Reply {
  match request {
    :join(name) => @join(name, connection)
    :login(name, key) => @login(name, key, connection)
    :query(query) => reply_now(views.answer(database.state(), @player, query, @beat))
    :appraise(id) => appraise(@player else fail Refusal.not_signed_in, id)
    :act(action) => act(@player else fail Refusal.not_signed_in, action)
    :follow_news(is_on) => {
      if is_on { @follow_news(news_count()) } else { @news_seen = none }
      reply_now("The news is {if is_on { "on" } else { "off" }}.")
    }
    :quit => {
      @is_over = true
      reply_now("Goodbye.")
    }
  }
}

// The search runs on a helper thread, so it holds up no beat and no other connection. A player's
// appraisals take turns, so that one with many connections can't keep every helper busy.
fn appraise(name: Name, id: PieceId) -> Reply {
  limits.count_action(name)
  slots.run_when_free("appraise {name}", () => 1, forever, () => {
    evidence = appraisal.gather(database.state(), name, id)
    told = news_count()
    text = cores.compute(() => appraisal.report(evidence)) else fail Refusal.interrupted
    Reply { text, news_count: told }
  }) else fail Refusal.interrupted
}

fn act(name: Name, action: protocol.Action) -> Reply {
  if action.needs_room() { limits.check_room() }
  limits.count_action(name)
  database.change(rules.no_caller(), (state, _) => {
    told = state.news.count
    text = actions.perform(edit state, name, action) catch reason {
      fail Reply { text: refuse(reason), news_count: told }  // Failing discards the edits.
    }

    Reply { text, news_count: told }
  }) catch Reply(refusal) {
    refusal
  }
}

fn Session.join(edit self, name: Name, connection: listener.Connection) -> Reply {
  if @player is not none { fail Refusal.already_signed_in }
  limits.check_room()
  limits.count_join(connection)

  key = players.new_key()
  key_hash = players.hash_key(key)
  told = database.change(rules.no_caller(), (state, _) => {
    state.join(name, key_hash)
    state.news.count
  }) catch error.Error(failure) {
    if failure.had_no_effect() { fail failure }

    // The player may have been saved, and this is the only copy of their key.
    return reply_now("""
      {report_failed_save(failure)}
      ! If you did join, you can come back with: login {name} {key}
      """)
  }

  @sign_in(name, told)
  text = """
    Welcome, {name}. You have {players.starting_coins} coins.
    Keep this line, to come back with: login {name} {key}
    To begin, try: rules, and then: yard
    """
  Reply { text, news_count: told }
}

fn Session.login(edit self, name: Name, key: Str, connection: listener.Connection) -> Reply {
  if @player is not none { fail Refusal.already_signed_in }
  outcome = auth_throttle.attempt(
    auth_throttle.from_conn(connection.socket).unless_long_token_text(key),
    () => if (try database.state().players.get(name)).has_key(key) { some(name) } else { none },
  )

  match outcome {
    :valid(player) => @sign_in(player, news_count())
    :invalid => fail Refusal.wrong_key
    :try_later => fail Refusal.too_fast
  }

  reply_now("Welcome back, {name}.")
}
