// Handles one connection. A change gets its reply only once it's on disk, and each reply is sent in
// its place among the news.
import cores
import error
import net
import server/auth_throttle
import server/listener
import server/saved_state
import server/slots
import ./actions
import ./appraisal
import ./feed { Feed, RefusedChange, Reply }
import ./limits
import ./news { Place }
import ./pieces { PieceId }
import ./players { Name }
import ./protocol
import ./refusal { Refusal }
import ./state { database }
import ./telnet
import ./views

const max_line_size = 1_024

const greeting = """
  Welcome to the Jade Saw Yard.
  New here? Type: join NAME    Been before? Type: login NAME KEY    Or try: help
  """

pub const options: listener.Options = listener.Options {
  idle_timeout: 10m,
  read_timeout: 2m,
  shutdown_timeout: 4s,
  files_per_connection: 0,
  memory_per_connection: 256 << 10,
  // Or a player who connects would wait behind other players' appraisals.
  queues_new_callers: false,
}

// `player` is none until the client signs in.
type Session { beat: Duration, player: Name? = none, feed: Feed = Feed(), is_over: Bool = false }

pub fn handle_connection(edit connection: listener.Connection, beat: Duration) {
  // No reply or news is held back while the disk is written, where a crash would lose it.
  claim before saved_state.Database.change {
    after listener.Connection.send returned _ { listener.Connection.flush returned _ }
  }

  var session = Session { beat }
  connection.send("{greeting}\n")
  while not session.is_over {
    // A player may only be watching. TCP keepalive drops one who has gone.
    if session.player is not none { connection.idle_timeout = forever }

    line = session.next_line(edit connection)
    command = telnet.skip_option_requests(line, connection.had_crlf)
    connection.flush()       // A read only does this if it has to wait for its line.
    reader = session.player  // The news from before a sign-in is a guest's.
    reply = session.reply_to(command, connection) else continue
    session.feed.send_reply(edit connection, reader, reply)
  }
}

pub fn send_goodbye(socket: net.Conn, reason: listener.EndReason) {
  goodbye = match reason {
    :full => "! The yard is too crowded. Try again later.\n"
    :idle => "! You've been quiet too long. Goodbye.\n"
    :draining => "! The yard is closing.\n"
    :too_long => "! That line is too long. Goodbye.\n"
    :stopped(_) | :closed | :aborted => return
  }

  _ = Net.write(socket, goodbye)
}

fn Session.next_line(edit self, edit connection: listener.Connection) -> List<u8> {
  @feed.read_line(edit connection, @player, max_line_size) catch :too_long {
    // `send_goodbye` will refuse the line, and like any reply that comes after the news so far.
    @feed.catch_up(edit connection, @player, feed.end_of_news())
    connection.mark_idle()  // Or that news would count as half a reply, and be cut off.
    fail listener.EndReason.too_long
  }
}

fn Session.sign_in(edit self, name: Name, news_from: Place) {
  @player = name
  @feed.turn_on(news_from)
}

// Returns none for a blank line.
fn Session.reply_to(edit self, line: [u8], connection: listener.Connection) -> Reply? {
  @carry_out(try protocol.parse(line), connection) catch e {
    match e {
      Refusal(reason) => @refuse(reason, feed.end_of_news())
      RefusedChange(refused) => @refuse(refused.reason, refused.place)
      error.Error(failure) => Reply.now(report_failed_save(failure))
    }
  }
}

fn Session.refuse(edit self, reason: Refusal, place: Place) -> Reply {
  // A stranger may be guessing keys, or speaking another protocol. A player has made a typo.
  @is_over = @player is none and reason is :unknown_command | :wrong_key
  Reply { text: "! {reason.message()}", place }
}

// Logs the cause, and returns the reply.
fn report_failed_save(failure: error.Error) -> Text {
  Log.line("can't save a change: {failure}")
  outcome = if failure.had_no_effect() { "nothing was done" } else { "check what was done" }
  "! The yard can't write in its books, so {outcome}."
}

fn Session.carry_out(
  edit self,
  request: protocol.Request,
  connection: listener.Connection,
) -> Reply {
  match request {
    :join(name) => @join(name, connection)
    :login(name, key) => @login(name, key, connection)
    :query(query) => Reply.now(views.answer(database.state(), @player, query, @beat))
    :appraise(id) => appraise(@player else fail Refusal.not_signed_in, id)
    :act(action) => act(@player else fail Refusal.not_signed_in, action)
    :follow_news(is_on) => {
      if is_on { @feed.turn_on(feed.end_of_news()) } else { @feed.turn_off() }
      Reply.now("The news is {if is_on { "on" } else { "off" }}.")
    }
    :quit => {
      @is_over = true
      Reply.now("Goodbye.")
    }
  }
}

// The search runs on a helper thread, so it holds up no beat and no other connection. A player's
// appraisals take turns, so that one with many connections can't keep every helper busy.
fn appraise(name: Name, id: PieceId) -> Reply {
  limits.count_action(name)
  slots.run_when_free("appraise {name}", () => 1, forever, () => {
    evidence = appraisal.gather(database.state(), name, id)
    place = feed.end_of_news()
    text = cores.compute(() => appraisal.report(evidence)) else fail Refusal.interrupted
    Reply { text, place }
  }) else fail Refusal.interrupted
}

fn act(name: Name, action: protocol.Action) -> Reply {
  if action.needs_room() { limits.check_room() }
  limits.count_action(name)
  feed.save(state => actions.perform(edit state, name, action))
}

fn Session.join(edit self, name: Name, connection: listener.Connection) -> Reply {
  if @player is not none { fail Refusal.already_signed_in }
  limits.check_room()
  limits.count_join(connection)

  key = players.new_key()
  key_hash = players.hash_key(key)
  reply = feed.save(state => {
    state.join(name, key_hash)
    welcome(name, key)
  }) catch error.Error(failure) {
    if failure.had_no_effect() { fail failure }

    // The player may have been saved, and this is the only copy of their key.
    return Reply.now("""
      {report_failed_save(failure)}
      ! If you did join, you can come back with: login {name} {key}
      """)
  }

  @sign_in(name, reply.place)
  reply
}

fn welcome(name: Name, key: Str) -> Text {
  """
    Welcome, {name}. You have {players.starting_coins} coins.
    Keep this line, to come back with: login {name} {key}
    To begin, try: rules, and then: yard
    """
}

fn Session.login(edit self, name: Name, key: Str, connection: listener.Connection) -> Reply {
  if @player is not none { fail Refusal.already_signed_in }
  outcome = auth_throttle.attempt(
    auth_throttle.from_conn(connection.socket).unless_long_token_text(key),
    () => if (try database.state().players.get(name)).has_key(key) { some(name) } else { none },
  )

  match outcome {
    :valid(player) => @sign_in(player, feed.end_of_news())
    :invalid => fail Refusal.wrong_key
    :try_later => fail Refusal.too_fast
  }

  Reply.now("Welcome back, {name}.")
}
