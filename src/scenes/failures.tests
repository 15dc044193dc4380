// What the yard has confirmed survives crashes, shutdowns and a bad disk.
import server/scenarios { power_loss, send_sigterm, set_disk_fault, start, wait }
import ../main {
  drawing_for, join, join_ann_with_shares, login_in, number_before, send, send_and_listen,
  with_server,
}

with scenarios

// ## Joining

test "a player's key still works after a power failure" {
  with_server(() => {
    login = join("ann")
    power_loss()
    start([])
    expect send("again", login).ends_with("Welcome back, ann.\n")
    expect send("again", "me") == "ann has 10000 coins.\n"
  })
}

test "a new player's key doesn't wait for the commands that were sent after it" {
  with_server(() => {
    set_disk_fault(:slow(1s))
    replies = send_and_listen("ann", "join ann" + "\nlamp 1 a1/1".repeat(20), 8s)
    power_loss()
    set_disk_fault(:ok)
    start([])

    expect send("again", "top").contains("\nann ")
    expect login_in(replies) is some(login) and send("again", login) == "Welcome back, ann.\n"
  })
}

test "a player whose join is saved during a shutdown is given their key" {
  with_server(() => {
    set_disk_fault(:slow(5s))
    _ = send_and_listen("ann", "join ann", 1s)
    send_sigterm()
    reply = send("ann", "")
    set_disk_fault(:ok)
    start([])

    expect send("again", "top").contains("\nann ")
    expect login_in(reply) is some(login) and send("again", login) == "Welcome back, ann.\n"
  })
}

test "whatever the disk does to a join, its reply is true, and the name isn't lost" {
  set_time_limit(120s)
  with_server(() => {
    set_disk_fault(each(:slow(1s), :slow(5s), :slow(20s), :error, :full))
    var reply = send_and_listen("ann", "join ann", each(500ms, 3s, 30s))
    send_sigterm()
    reply += send("ann", "")
    set_disk_fault(:ok)
    start([])

    if send("again", "top").contains("\nann ") {
      expect not reply.contains("nothing was done")
      expect login_in(reply) is some(login) and send("again", login) == "Welcome back, ann.\n"
    } else {
      expect not reply.contains("Welcome, ann.")
      expect send("again", "join ann").starts_with("Welcome, ann.")
    }
  })
}

// ## Playing

test "whatever fails, a purchase happens whole or not at all, and a confirmed one is kept" {
  set_time_limit(120s)
  with_server(() => {
    login = join("ann")
    price = number_before(send("ann", "look 1"), " up\n")
    reply = simulate(() => send("ann", "buy 1 1 at 400"))

    account = send("again", "{login}\nme")
    was_saved = account.contains("ann has {10_000 - price} coins.\n#1: 1 share\n")
    was_dropped = account.contains("ann has 10000 coins.\n") and not account.contains("#1:")
    expect was_saved or (was_dropped and not reply.contains("ann buys"))
  })
}

test "whatever fails, a gift happens whole or not at all, and a confirmed one is kept" {
  set_time_limit(120s)
  with_server(() => {
    logins = [join_ann_with_shares(), join("bo")]
    reply = simulate(() => send("ann", "give 1 4 to bo"))

    line = "#1 ann gives bo 4 shares."
    (ann, bo) = (send("ann-again", "{logins[0]}\nme"), send("bo-again", "{logins[1]}\nme"))
    was_saved = ann.contains(": 6 shares\n") and bo.contains(": 4 shares\n")
    was_dropped = ann.contains(": 10 shares\n") and not bo.contains("share")
    expect was_saved or (was_dropped and not reply.contains(line))
    expect ann.contains("  {line}") == was_saved and bo.contains("  {line}") == was_saved
  })
}

test "what a player is given while they're away survives a power failure" {
  with_server(() => {
    login = join("bo")
    _ = send("bo", "quit")
    _ = join_ann_with_shares()
    expect send("ann", "give 1 1 to BO") == "#1 ann gives bo 1 share.\n"

    power_loss()
    start([])
    _ = send("again", login)
    expect send("again", "me")
      == "bo has 10000 coins.\n#1: 1 share\nLately:\n  #1 ann gives bo 1 share.\n"
  })
}

test "what a player is shown while they're away survives a power failure" {
  with_server(() => {
    login = join("bo")
    _ = send("bo", "quit")
    _ = join("ann")
    _ = send("ann", "lamp 1 a1/1")
    expect send("ann", "show 1 to bo").starts_with("You show bo the ")
    (lit, appraised) = (drawing_for("ann"), send("ann", "appraise 1"))

    power_loss()
    start([])
    _ = send("again", login)
    expect drawing_for("again") == lit and drawing_for("guest") != lit
    expect send("again", "appraise 1") == appraised
  })
}

test "after a power failure in the middle of a cut, the stone is the same and the saw carries on" {
  with_server(() => {
    login = join("ann")
    for line in ["buy 1 3 at 400", "lamp 1 a1/1"] { _ = send("ann", line) }
    wait(110s)
    expect send("ann", "").contains("#1 stroke 2/6")
    before = send("ann", "look 1").lines()

    power_loss()
    start([])  // The yard begins with a beat, which exposes the third row.
    _ = send("again", login)
    after = send("again", "look 1").lines()
    expect after[..5] == before[..5] and after.has("Now: sawing after column d, 3/6")

    wait(5m)
    expect send("again", "").count("for 3 shares.") == 4
  })
}
