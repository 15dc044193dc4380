// Carries out one client's commands, and makes the reply to each.
part signing_in

import cores
import error
import server/auth_throttle
import server/listener
import server/slots
import ./actions
import ./appraisal
import ./feed { Feed, RefusedChange, Reply }
import ./limits
import ./news { Place }
import ./pieces { PieceId }
import ./players { Name }
import ./protocol
import ./refusal { Refusal }
import ./state { database }
import ./views

// `player` is none until the client signs in.
pub type Session {
  beat: Duration,
  pub readonly player: Name? = none,
  pub feed: Feed = Feed(),
  pub readonly is_over: Bool = false,
}

pub fn Session.new(beat: Duration) -> Session { Session { beat } }

// Returns none for a blank line.
pub fn Session.reply_to(edit self, line: [u8], connection: listener.Connection) -> Reply? {
  @carry_out(try protocol.parse(line), connection) catch e {
    match e {
      Refusal(reason) => @refuse(reason, feed.end_of_news())
      RefusedChange(refused) => @refuse(refused.reason, refused.place)
      error.Error(failure) => Reply.now(report_failed_save(failure))
    }
  }
}

fn Session.refuse(edit self, reason: Refusal, place: Place) -> Reply {
  // A stranger may be guessing keys, or speaking another protocol. A player has made a typo.
  @is_over = @player is none and reason is :unknown_command | :wrong_key
  Reply { text: "! {reason.message()}", place }
}

// Logs the cause, and returns the reply.
fn report_failed_save(failure: error.Error) -> Text {
  Log.line("can't save a change: {failure}")
  outcome = if failure.had_no_effect() { "nothing was done" } else { "check what was done" }
  "! The yard can't write in its books, so {outcome}."
}

fn Session.carry_out(
  edit self,
  request: protocol.Request,
  connection: listener.Connection,
) -> Reply {
  match request {
    :join(name) => @join(name, connection)
    :login(name, key) => @login(name, key, connection)
    :query(query) => Reply.now(views.answer(database.state(), @player, query, @beat))
    :appraise(id) => appraise(@player else fail Refusal.not_signed_in, id)
    :act(action) => act(@player else fail Refusal.not_signed_in, action)
    :follow_news(is_on) => {
      if is_on { @feed.turn_on(feed.end_of_news()) } else { @feed.turn_off() }
      Reply.now("The news is {if is_on { "on" } else { "off" }}.")
    }
    :quit => {
      @is_over = true
      Reply.now("Goodbye.")
    }
  }
}

// The search runs on a helper thread, so it holds up no beat and no other connection. A player's
// appraisals take turns, so that one with many connections can't keep every helper busy.
fn appraise(name: Name, id: PieceId) -> Reply {
  limits.count_action(name)
  slots.run_when_free("appraise {name}", () => 1, forever, () => {
    evidence = appraisal.gather(database.state(), name, id)
    place = feed.end_of_news()
    text = cores.compute(() => appraisal.report(evidence)) else fail Refusal.interrupted
    Reply { text, place }
  }) else fail Refusal.interrupted
}

fn act(name: Name, action: protocol.Action) -> Reply {
  if action.needs_room() { limits.check_room() }
  limits.count_action(name)
  feed.save(state => actions.perform(edit state, name, action))
}
