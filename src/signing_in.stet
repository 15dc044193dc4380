// The two ways that a guest becomes a player.
part of sessions

fn Session.join(edit self, name: Name, connection: listener.Connection) -> Reply {
  if @player is not none { fail Refusal.already_signed_in }
  limits.check_room()
  limits.count_join(connection)

  key = players.new_key()
  key_hash = players.hash_key(key)
  reply = feed.save(state => {
    state.join(name, key_hash)
    welcome(name, key)
  }) catch error.Error(failure) {
    if failure.had_no_effect() { fail failure }

    // The player may have been saved, and this is the only copy of their key.
    return Reply.now("""
      {report_failed_save(failure)}
      ! If you did join, you can come back with: login {name} {key}
      """)
  }

  @sign_in(name, reply.place)
  reply
}

fn welcome(name: Name, key: Str) -> Text {
  """
    Welcome, {name}. You have {players.starting_coins} coins.
    Keep this line, to come back with: login {name} {key}
    To begin, try: rules, and then: yard
    """
}

fn Session.login(edit self, name: Name, key: Str, connection: listener.Connection) -> Reply {
  if @player is not none { fail Refusal.already_signed_in }
  outcome = auth_throttle.attempt(
    auth_throttle.from_conn(connection.socket).unless_long_token_text(key),
    () => if (try database.state().players.get(name)).has_key(key) { some(name) } else { none },
  )

  match outcome {
    :valid(player) => @sign_in(player, feed.end_of_news())
    :invalid => fail Refusal.wrong_key
    :try_later => fail Refusal.too_fast
  }

  Reply.now("Welcome back, {name}.")
}

fn Session.sign_in(edit self, name: Name, news_from: Place) {
  @player = name
  @feed.turn_on(news_from)
}
