// These tests run the real main on a simulated network, disk and clock.
import tasks
import server/scenarios {
  DiskFault, checkpoint, kill, power_loss, send_sigterm, set_disk_fault, start, stored_rows, wait,
  write_bytes, write_bytes_until,
}
import ./helpers
import ./protocol { Verb }

with scenarios

fn with_server(scenario: fn()) {
  scenarios.run(main, settings: ["--listen", "127.0.0.1:8090"], scenario)
}

// Sends a line on the named connection, which stays open, and returns all that has arrived there.
fn send(connection: Str, line: Str) -> Text {
  write_bytes(connection, "{line}\n", 2s).bytes().utf8_lossy()
}

// The same, but it reads on through pauses until the time is up.
fn send_and_listen(connection: Str, lines: Str, time: Duration) -> Text {
  write_bytes_until(connection, "{lines}\n", time, _ => false).bytes().utf8_lossy()
}

// The line to log in with, if these replies give one.
fn login_in(replies: Str) -> Text? {
  (_, rest) = replies.cut_text("come back with: ")
  (try rest).lines()[0]
}

// Joins on a connection that's named after the player. Returns the line to log in with.
fn join(name: Str) -> Text {
  login_in(send(name, "join {name}")) else panic("{name} couldn't join")
}

test "a player's key still works after a power failure" {
  with_server(() => {
    login = join("ann")
    power_loss()
    start([])
    expect send("again", login).ends_with("Welcome back, ann.\n")
    expect send("again", "me") == "ann has 10000 coins.\n"
  })
}

test "another player's key is refused, and ends the connection" {
  with_server(() => {
    _ = join("ann")
    forged = join("bo").replace("login bo", each("login ann", "login nobody"))
    reply = write_bytes("thief", "{forged}\nme\n", 2s)
    expect reply.bytes().ends_with("! That name and key don't match.\n")
    expect reply.is_closed()
  })
}

test "of clients who ask for one name at once, only one gets it" {
  with_server(() => {
    replies = simulate(only: [], () => tasks.map_index(3, i => send("client-{i}", "join ann")))
    expect replies.count(reply => reply.contains("Welcome, ann.")) == 1
    expect replies.count(reply => reply.contains("! That name is taken.")) == 2
  })
}

test "a line that isn't a command ends a stranger's connection, but not a player's" {
  with_server(() => {
    expect write_bytes("stranger", "EHLO there\njoin ann\n", 2s).is_closed()
    _ = join("ann")
    expect send("ann", "mee\nme") == "! That isn't a command. Try: help\nann has 10000 coins.\n"
    expect send("ann", "join bo") == "! You're signed in already.\n"
  })
}

const telnet_requests: List<u8> = [255, 251, 31, 255, 251, 32, 255, 253, 1, 255, 253, 3]

test "a telnet client's option requests are ignored, and never answered" {
  with_server(() => {
    greeting = send("guest", "")
    reply = write_bytes("ann", concat([telnet_requests, "join ann\r\n"]), 2s).bytes()
    expect reply.starts_with("{greeting}Welcome, ann.") and reply.is_ascii()

    for name in ["ann", "guest"] {
      expect write_bytes(name, concat([telnet_requests, "\r\n"]), 2s).bytes().is_empty()
      expect not is_closed(name)
    }

    stray = write_bytes("guest", concat([[255], "join bo\r\n"]), 2s)
    expect stray.bytes().starts_with("! That isn't a command.") and stray.is_closed()
  })
}

test "a line of one option request is blank, whatever its option and its ending" {
  with_server(() => {
    _ = send("guest", each("", "news on"))
    ending = each("\n", "\r\n")
    for code in 0..=255 {
      if code == 10 { continue }
      expect write_bytes("guest", concat([[255, 253, u8(code)], ending]), 10ms).bytes().is_empty()
    }

    expect send("guest", "join ann").starts_with("Welcome, ann.")
  })
}

test "option requests count toward a line's 1,024 bytes" {
  with_server(() => {
    size = each(1_024, 1_025)
    line = concat([telnet_requests, "join ann".pad_end(size - telnet_requests.size), "\r\n"])
    expect write_bytes("ann", line, 2s)
      .bytes()
      .contains(if size == 1_024 { "Welcome, ann." } else { "too long" })
  })
}

test "a shutdown doesn't wait for an idle player" {
  with_server(() => {
    _ = join("ann")
    since = checkpoint()
    send_sigterm()
    expect since.exit_codes() == [0]
    expect checkpoint().at - since.at < 1000
  })
}

test "a guest can see the boulder that arrives as the yard opens" {
  with_server(() => { expect send("guest", "look 1").contains("#1 is 8x6x4") })
}

test "news reaches a silent player, unless they've turned it off" {
  with_server(() => {
    for name in ["ann", "bo"] { _ = join(name) }
    expect send("bo", "news off") == "The news is off.\n"
    wait(150s)
    expect send("ann", "").contains("* #2 arrives")
    expect send("bo", "") == ""
  })
}

test "a guest can't act" {
  with_server(() => {
    _ = join("ann")
    expect send("guest", each("lamp 1 a1/1", "show 1 to ann", "appraise 1", "give 1 1 to ann"))
      .contains("! Sign in first")
  })
}

test "each connection is shown what its own player may see, and no more" {
  with_server(() => {
    for name in ["ann", "bo"] { _ = join(name) }
    _ = send("guest", "news on")
    sealed = send("bo", "look 1")
    _ = send("ann", "lamp 1 a1/1")
    expect send("bo", "look 1") == sealed and send("guest", "look 1") == sealed
    expect send("ann", "look 1").count("?") < sealed.count("?")

    _ = send("ann", "buy 1 1 at 400")
    wait(6m)
    for name in ["ann", "bo", "guest"] {
      news = send(name, "")
      expect news.contains("goes to the carvers") and news.contains("layer 4") == (name == "ann")
    }
  })
}

// The number that comes just before these words.
fn number_before(text: Str, words: Str) -> Int {
  (head, _) = text.cut_text(words)
  head.words().last()?.to_int() else panic("no number comes before those words")
}

test "in a rush for one offer, only one buyer gets the shares" {
  with_server(() => {
    for name in ["ann", "bo", "cy"] { _ = join(name) }
    _ = send("ann", "buy 1 5 at 400")

    // This is between the dealer's prices.
    price = number_before(send("ann", "look 1"), "\nNow:") + 1
    _ = send("ann", "sell 1 5 at {price}")

    replies =
      simulate(only: [], () => tasks.map(["bo", "cy"], name => send(name, "buy 1 5 at {price}")))
    expect replies.count(reply => reply.contains("Your order to buy 5 at {price} waits")) == 1
    expect send("ann", "").count("buys 5 shares from ann") == 1
  })
}

test "a player on two connections can't promise the same coins twice" {
  with_server(() => {
    _ = send("again", join("ann"))
    (bid, lamp) = simulate(
      only: [],
      () => tasks.all(() => send("ann", "buy 1 100 at 100"), () => send("again", "lamp 1 a1/1")),
    )
    expect bid.contains("! You have only") != lamp.contains("! You have only")
  })
}

test "whatever fails, a purchase happens whole or not at all, and a confirmed one is kept" {
  set_time_limit(120s)
  with_server(() => {
    login = join("ann")
    price = number_before(send("ann", "look 1"), " up\n")
    reply = simulate(() => send("ann", "buy 1 1 at 400"))

    account = send("again", "{login}\nme")
    was_saved = account.contains("ann has {10_000 - price} coins.\n#1: 1 share\n")
    was_dropped = account.contains("ann has 10000 coins.\n") and not account.contains("#1:")
    expect was_saved or (was_dropped and not reply.contains("ann buys"))
  })
}

test "after a power failure in the middle of a cut, the stone is the same and the saw carries on" {
  with_server(() => {
    login = join("ann")
    for line in ["buy 1 3 at 400", "lamp 1 a1/1"] { _ = send("ann", line) }
    wait(110s)
    expect send("ann", "").contains("#1 stroke 2/6")
    before = send("ann", "look 1").lines()

    power_loss()
    start([])  // The yard begins with a beat, which exposes the third row.
    _ = send("again", login)
    after = send("again", "look 1").lines()
    expect after[..5] == before[..5] and after.has("Now: sawing after column d, 3/6")

    wait(5m)
    expect send("again", "").count("for 3 shares.") == 4
  })
}

test "a new player's key doesn't wait for the commands that were sent after it" {
  with_server(() => {
    set_disk_fault(:slow(1s))
    replies = send_and_listen("ann", "join ann" + "\nlamp 1 a1/1".repeat(20), 8s)
    power_loss()
    set_disk_fault(:ok)
    start([])

    expect send("again", "top").contains("\nann ")
    expect login_in(replies) is some(login) and send("again", login) == "Welcome back, ann.\n"
  })
}

test "a player whose join is saved during a shutdown is given their key" {
  with_server(() => {
    set_disk_fault(:slow(5s))
    _ = send_and_listen("ann", "join ann", 1s)
    send_sigterm()
    reply = send("ann", "")
    set_disk_fault(:ok)
    start([])

    expect send("again", "top").contains("\nann ")
    expect login_in(reply) is some(login) and send("again", login) == "Welcome back, ann.\n"
  })
}

test "whatever the disk does to a join, its reply is true, and the name isn't lost" {
  set_time_limit(120s)
  with_server(() => {
    set_disk_fault(each(:slow(1s), :slow(5s), :slow(20s), :error, :full))
    var reply = send_and_listen("ann", "join ann", each(500ms, 3s, 30s))
    send_sigterm()
    reply += send("ann", "")
    set_disk_fault(:ok)
    start([])

    if send("again", "top").contains("\nann ") {
      expect not reply.contains("nothing was done")
      expect login_in(reply) is some(login) and send("again", login) == "Welcome back, ann.\n"
    } else {
      expect not reply.contains("Welcome, ann.")
      expect send("again", "join ann").starts_with("Welcome, ann.")
    }
  })
}

// Each bidder makes 100 lines of news. A connection's buffers hold nearly 3,000.
fn rush_of_bids(bidders: Int) {
  for i in 0..bidders {
    _ = send_and_listen(
      "crowd-{i}",
      "join {i.zero_pad(16)}\nnews off" + "\nbuy 1 1 at 5".repeat(100),
      200ms,
    )
  }
}

test "a player who stops reading during a rush gets all of its news afterward" {
  set_time_limit(120s)
  with_server(() => {
    _ = join("ann")
    rush_of_bids(30)
    expect send_and_listen("ann", "", 1s).count("offers to buy") == 3_000
  })
}

test "one boulder is no guide to the next" {
  with_server(() => {
    _ = send("guest", "news on")
    wait(9m)

    // Left to the foreman, each boulder's first cut is in the same place, and takes six strokes.
    strokes = send("guest", "").lines().filter(line => line.contains("/6 "))
    faces = strokes.map(line => "{line.cut_text("/6 ").1 else ""}")
    expect faces.size == 18 and Set.of(faces.chunks(6).map(cut => cut.join("\n"))).size == 3
  })
}

// ## Partners

// What `look` draws of the first piece.
fn drawing_for(connection: Str) -> Text {
  send(connection, "look 1")
    .lines()
    .filter(line => line.first_bytes(1).to_int() is not none)
    .join("\n")
}

test "what a player is shown while they're away survives a power failure" {
  with_server(() => {
    login = join("bo")
    _ = send("bo", "quit")
    _ = join("ann")
    _ = send("ann", "lamp 1 a1/1")
    expect send("ann", "show 1 to bo").starts_with("You show bo the ")
    (lit, appraised) = (drawing_for("ann"), send("ann", "appraise 1"))

    power_loss()
    start([])
    _ = send("again", login)
    expect drawing_for("again") == lit and drawing_for("guest") != lit
    expect send("again", "appraise 1") == appraised
  })
}

test "what was seen of a boulder is dropped once it has gone" {
  with_server(() => {
    for name in ["ann", "bo"] { _ = join(name) }
    _ = send("ann", "lamp 1 a1/1\nshow 1 to bo")
    wait(5m)
    expect stored_rows("notebooks").size == 2
    wait(1m)
    expect stored_rows("notebooks").is_empty()
  })
}

test "a player who lights a lamp while two others show them a piece keeps all three" {
  with_server(() => {
    for name in ["ann", "bo", "cy"] { _ = join(name) }
    _ = send("ann", "lamp 1 a1/1")
    _ = send("bo", "lamp 1 h1/1")
    moves = [("ann", "show 1 to cy"), ("bo", "show 1 to cy"), ("cy", "lamp 1 a6/4")]
    _ = simulate(only: [], () => tasks.map(moves, ((name, line)) => send(name, line)))

    _ = send("ann", "lamp 1 h1/1\nlamp 1 a6/4")
    expect drawing_for("cy") == drawing_for("ann")
  })
}

test "an appraisal is its own player's, is heard by nobody else, and needs no disk" {
  with_server(() => {
    for name in ["ann", "bo"] { _ = join(name) }
    _ = send("ann", "lamp 1 a1/1")
    account = send("ann", "me")
    set_disk_fault(:error, optional: true)  // Nothing should run into it.
    replies = simulate(only: [], () => tasks.map(["ann", "bo"], name => send(name, "appraise 1")))
    expect number_before(replies[0], " of 192") > 0 and number_before(replies[1], " of 192") == 0
    expect send("ann", "me") == account and send("bo", "") == ""
  })
}

// ## Gifts

// Ann joins, and buys 10 shares of the first piece. Returns the line to log in with.
fn join_giver() -> Text {
  login = join("ann")
  expect send("ann", "buy 1 10 at 1000").starts_with("#1 ann buys 10 shares")
  login
}

fn holders() -> Text {
  send("guest", "look 1").lines().first_where(line => line.starts_with("Holders: "))
    else panic("the first piece has gone")
}

test "everyone but the giver hears of a gift, once" {
  with_server(() => {
    _ = join_giver()
    for name in ["bo", "cy"] { _ = join(name) }
    expect send("ann", "give 1 4 to bo") == "#1 ann gives bo 4 shares.\n"
    for name in ["bo", "cy"] { expect send(name, "") == "* #1 ann gives bo 4 shares.\n" }

    expect send("ann", "") == "" and holders() == "Holders: dealer 90, ann 6, bo 4"
  })
}

test "what a player is given while they're away survives a power failure" {
  with_server(() => {
    login = join("bo")
    _ = send("bo", "quit")
    _ = join_giver()
    expect send("ann", "give 1 1 to BO") == "#1 ann gives bo 1 share.\n"

    power_loss()
    start([])
    _ = send("again", login)
    expect send("again", "me")
      == "bo has 10000 coins.\n#1: 1 share\nLately:\n  #1 ann gives bo 1 share.\n"
  })
}

fn receipts(connection: Str) -> List<Text> { helpers.receipts_in(send(connection, "me")) }

test "gifts to a player who's away don't erase his payouts, even after a kill" {
  with_server(() => {
    login = join("bo")
    _ = send("bo", "buy 1 1 at 400")
    wait(6m)
    earlier = receipts("bo")
    expect earlier.size == 5 and earlier.count(line => line.contains("pays you")) == 4
    _ = send("bo", "quit")

    // The third boulder has just come. It takes four purses to be sure of 78 of its shares.
    for name in ["ann", "cy", "dee", "ed"] {
      _ = join(name)
      _ = send(name, "buy 9 20 at 500")
    }

    pooled = ["cy", "dee", "ed"].map(name => "#9 {name} gives ann 20 shares.")
    for name in ["cy", "dee", "ed"] { _ = send(name, "give 9 20 to ann") }

    for count in 1..=12 { _ = send("ann", "give 9 {count} to bo") }

    gifts = List.filled_by(10, i => "#9 ann gives bo {i + 3} shares.")
    _ = send("back", login)
    expect receipts("back") == earlier + gifts
    expect receipts("ann") == pooled + gifts

    kill()
    start([])
    _ = send("again", login)
    expect receipts("again") == earlier + gifts
  })
}

test "a gift that's refused gets its reason, changes nothing, and is heard by nobody" {
  with_server(() => {
    _ = join_giver()
    _ = send("ann", "sell 1 2 at 5000")
    names: List<Text> = ["ann", "bo", "cy", "guest"]
    for name in ["bo", "cy"] { _ = join(name) }
    _ = send("guest", "news on")
    before = names.map(name => send(name, "me\nlook 1"))

    for (name, line, reason) in [
      ("ann", "give 1 11 to bo", "You hold 10 shares of that piece."),
      ("ann", "give 1 0 to bo", "A gift is of 1 to 100 shares."),
      ("ann", "give 1 101 to bo", "A gift is of 1 to 100 shares."),
      (
        "ann",
        "give 99 1 to bo",
        "There's no such piece. It may have been cut or carved. Try: yard",
      ),
      ("ann", "give 1 1 to ann", "That's your own name. Give them to another player."),
      ("ann", "give 1 1 to dealer", "There's no player with that name."),
      ("ann", "give 1 1 to nobody", "There's no player with that name."),
      ("cy", "give 1 1 to bo", "You hold 0 shares of that piece."),
      ("guest", "give 1 1 to bo", "Sign in first, with: join NAME, or: login NAME KEY"),
      ("ann", "give 1 to bo", "Write it as: give PIECE COUNT to NAME"),
      (
        "ann",
        "give 1 9 to bo",
        "Your order to sell sets aside 2 of your shares. Cancel it first, or give fewer.",
      ),
    ] {
      expect send(name, line) == "! {reason}\n"
    }

    expect names.map(name => send(name, "me\nlook 1")) == before
  })
}

test "a player on two connections can't give the same shares twice, or give them and offer them" {
  with_server(() => {
    _ = send("again", join_giver())
    for name in ["bo", "cy"] { _ = join(name) }
    rival = each("give 1 6 to cy", "sell 1 6 at 5000")
    (gift, other) = simulate(
      only: [],
      () => tasks.all(() => send("ann", "give 1 6 to bo"), () => send("again", rival)),
    )
    expect gift.contains("! You") != other.contains("! You")
    expect holders().contains("bo 6") == gift.contains("#1 ann gives bo 6 shares.")
  })
}

test "a purchase and two gifts that cross all count" {
  with_server(() => {
    _ = join_giver()
    for name in ["bo", "cy"] { _ = join(name) }
    _ = send("ann", "give 1 4 to bo")
    moves = [("ann", "give 1 5 to bo"), ("bo", "give 1 2 to ann"), ("cy", "buy 1 1 at 1000")]
    _ = simulate(only: [], () => tasks.map(moves, ((name, line)) => send(name, line)))
    expect holders() == "Holders: dealer 89, bo 7, ann 3, cy 1"
  })
}

test "whatever fails, a gift happens whole or not at all, and a confirmed one is kept" {
  set_time_limit(120s)
  with_server(() => {
    logins = [join_giver(), join("bo")]
    reply = simulate(() => send("ann", "give 1 4 to bo"))

    line = "#1 ann gives bo 4 shares."
    (ann, bo) = (send("ann-again", "{logins[0]}\nme"), send("bo-again", "{logins[1]}\nme"))
    was_saved = ann.contains(": 6 shares\n") and bo.contains(": 4 shares\n")
    was_dropped = ann.contains(": 10 shares\n") and not bo.contains("share")
    expect was_saved or (was_dropped and not reply.contains(line))
    expect ann.contains("  {line}") == was_saved and bo.contains("  {line}") == was_saved
  })
}

// ## The order of replies and news

// Two players each send a line, the second of them `delay` later. Returns what he then reads.
fn race(first: Str, second: Str, delay: Duration) -> Text {
  simulate(
    only: [],
    () => tasks.all(
      () => send_and_listen("ann", first, 5s),
      () => {
        _ = tasks.sleep(delay)
        send_and_listen("bo", second, 5s)
      },
    ),
  ).1
}

test "a bid that's canceled as it's filled is withdrawn, or else its news comes before the refusal" {
  with_server(() => {
    _ = join_giver()
    _ = join("bo")
    price = number_before(send("ann", "look 1"), "\nNow:") + 1  // This is above the dealer's bid.
    _ = send("bo", "buy 1 1 at {price}")
    set_disk_fault(:slow(each(1ms, 1s)))

    heard = race("sell 1 1 at {price}", "cancel 1", each(0s, 100ms))
    expect [
      "Your order to buy 1 at {price} is withdrawn.\n* #1 ann offers to sell 1 at {price}.\n",
      "* #1 bo buys 1 share from ann for {price}.\n! You have no order waiting on that piece.\n",
    ].has(heard)
  })
}

test "when two gifts cross, a player hears of a share before he reads that he gave it back" {
  with_server(() => {
    _ = join_giver()
    _ = join("bo")
    set_disk_fault(:slow(each(1ms, 1s)))

    heard = race("give 1 1 to bo", "give 1 1 to ann", each(0s, 100ms))
    expect [
      "! You hold 0 shares of that piece.\n* #1 ann gives bo 1 share.\n",
      "* #1 ann gives bo 1 share.\n#1 bo gives ann 1 share.\n",
    ].has(heard)
  })
}

test "each reply agrees with just the news that came before it, however commands race" {
  set_time_limit(120s)
  with_server(() => {
    _ = join_giver()
    _ = join("bo")
    set_disk_fault(:slow(each(1ms, 300ms)))
    asked = each("me", "look 1", "give 1 100 to ann", "give 1 1 to ann\nme\ngive 1 100 to ann")
    heard = race("give 1 1 to bo\n".repeat(4), "buy 1 1 at 1\n{asked}\n".repeat(3), 0s)

    // Bo counts his shares as he reads.
    var held = 0
    for line in heard.lines() {
      if line == "* #1 ann gives bo 1 share." { held += 1 }
      if line == "#1 bo gives ann 1 share." { held -= 1 }
      expect held >= 0
      if line.starts_with("! You hold") or (line.starts_with("#1: ") and line.contains("share")) {
        expect number_before(line, " share") == held
      }

      if line.starts_with("Holders: ") { expect line.contains("ann {10 - held}") }
    }

    expect heard.count("* #1 ann gives bo") == 4
  })
}

test "a refusal never rests on another player's change that hasn't been saved and told" {
  (fault, expected) = each(
    (DiskFault.slow(20s), "* #1 ann gives bo 1 share.\n! You hold 1 share of that piece.\n"),
    (DiskFault.full, "! You hold 0 shares of that piece.\n"),
    (DiskFault.error, "! The yard can't write in its books, so check what was done.\n"),
  )
  with_server(() => {
    _ = join_giver()
    _ = join("bo")
    set_disk_fault(fault)
    (_, heard) = tasks.all(
      () => send("ann", "give 1 1 to bo"),
      () => {
        _ = tasks.sleep(1ms)
        send_and_listen("bo", "give 1 5 to ann", 30s)
      },
    )
    expect heard == expected
  })
}

// A line for each command, and how its reply begins.
table example(verb: Verb) -> (Str, Str) {
  :join     => ("join cy", "Welcome, cy.")
  :login    => ("login ann wrong", "! That name and key don't match.")
  :yard     => ("yard", "piece")
  :look     => ("look 1", "#1 is 8x6x4")
  :lamp     => ("lamp 1 a1/1", "You pay")
  :show     => ("show 1 to ann", "You show")
  :appraise => ("appraise 1", "#1")
  :buy      => ("buy 1 0 at 1", "! An order is for")
  :sell     => ("sell 1 1 at 1", "! You hold 0")
  :cancel   => ("cancel 2", "! There's no such piece.")
  :give     => ("give 1 1 to bo", "! That's your own name.")
  :saw      => ("saw 1", "! Write it as")
  :carve    => ("carve 1", "! ")
  :carvers  => ("carvers", "carver")
  :me       => ("me", "bo has")
  :top      => ("top", "player")
  :news     => ("news on", "The news is on.")
  :rules    => ("rules", "Boulders arrive")
  :help     => ("help", "join NAME")
  :quit     => ("quit", "Goodbye.")
}

test "whatever a client that's far behind sends, all of its news comes before the answer" {
  set_time_limit(120s)
  with_server(() => {
    _ = join("ann")
    login = join("bo")
    var cases: List<(Text, Text)> = [
      (login, "Welcome back, bo."),
      ("dance", "! That isn't a command."),
      ("x".repeat(1_025), "! That line is too long."),
    ]
    for verb in Verb.all {
      (line, answer) = example(verb)
      cases.push((line, answer))
    }

    for i, (line, _) in cases {
      is_guest = line.starts_with("join") or line.starts_with("login")
      _ = send("reader-{i}", if is_guest { "news on" } else { login })
    }

    rush_of_bids(40)
    wait(2s)  // The last of the bids are saved.
    for i, (line, answer) in cases {
      lines = send_and_listen("reader-{i}", line, 1s).lines().map(it => "{it}")
      expect lines[..4_000].all(it => it.contains("offers to buy"))
      expect lines[4_000].starts_with(answer)
    }
  })
}

// ## Limits

test "a player's connections share one limit on actions, which doesn't slow anyone else" {
  with_server(() => {
    _ = send("again", join("ann"))
    _ = join("bo")
    expect send("ann", "cancel 1\n".repeat(100)).count("! You have no order") == 100
    expect send("again", "cancel 1").starts_with("! That's too many")
    expect send("bo", "cancel 1").starts_with("! You have no order")
    wait(1s)
    expect send("again", "cancel 1\n".repeat(5)).count("! You have no order") == 5
  })
}

test "appraising and showing count toward the limit on actions" {
  with_server(() => {
    for name in ["ann", "bo"] { _ = join(name) }
    line = each("appraise 1", "show 1 to bo")
    replies = send("ann", "cancel 1\n".repeat(99) + "{line}\ncancel 1\n{line}")
    expect replies.count("! You have no order") == 99 and replies.count("! That's too many") == 2
    expect replies.count("#1") == 1
  })
}

test "giving counts toward the limit on actions" {
  with_server(() => {
    _ = join_giver()
    _ = join("bo")
    wait(1s)  // The purchase no longer counts.
    replies = send("ann", "cancel 1\n".repeat(99) + "give 1 1 to bo\ncancel 1\ngive 1 1 to bo")
    expect replies.count("! You have no order") == 99 and replies.count("! That's too many") == 2
    expect holders() == "Holders: dealer 90, ann 9, bo 1"
  })
}

test "an address may try to join 200 times at once, and then once a minute" {
  with_server(() => {
    _ = join("ann")
    expect send("guest", "join ann\n".repeat(199)).count("! That name is taken.") == 199
    expect send("guest", "join bo").starts_with("! That's too many")
    wait(1m)
    expect send("guest", "join bo").starts_with("Welcome, bo.")
  })
}

fn is_closed(connection: Str) -> Bool { write_bytes(connection, "", 1s).is_closed() }

test "a stalled line or a silent guest is dropped, even with the news on, but not a silent player" {
  with_server(() => {
    for name in ["ann", "bo"] { _ = join(name) }
    _ = send("guest", "news on")
    _ = write_bytes("bo", "buy 1", 1s)
    wait(130s)
    expect is_closed("bo") and not is_closed("guest")
    wait(8m)
    expect is_closed("guest") and not is_closed("ann")
  })
}
