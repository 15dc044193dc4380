// What news a connection is sent, and where its replies come among it.
import tasks
import server/scenarios { DiskFault, set_disk_fault, wait }
import ../main { join, join_ann_with_shares, number_before, send, send_and_listen, with_server }
import ../protocol { Verb }

with scenarios

// Each bidder makes 100 lines of news. A connection's buffers hold nearly 3,000.
fn rush_of_bids(bidders: Int) {
  for i in 0..bidders {
    _ = send_and_listen(
      "crowd-{i}",
      "join {i.zero_pad(16)}\nnews off" + "\nbuy 1 1 at 5".repeat(100),
      200ms,
    )
  }
}

// Ann sends her lines, and bo sends his `delay` later. Returns what bo then reads.
fn race_ann_against_bo(anns_lines: Str, bos_lines: Str, delay: Duration) -> Text {
  simulate(
    only: [],
    () => tasks.all(
      () => send_and_listen("ann", anns_lines, 5s),
      () => {
        _ = tasks.sleep(delay)
        send_and_listen("bo", bos_lines, 5s)
      },
    ),
  ).1
}

// A line for each command, and how its reply begins.
table example(verb: Verb) -> (Str, Str) {
  :join     => ("join cy", "Welcome, cy.")
  :login    => ("login ann wrong", "! That name and key don't match.")
  :yard     => ("yard", "piece")
  :look     => ("look 1", "#1 is 8x6x4")
  :lamp     => ("lamp 1 a1/1", "You pay")
  :show     => ("show 1 to ann", "You show")
  :appraise => ("appraise 1", "#1")
  :buy      => ("buy 1 0 at 1", "! An order is for")
  :sell     => ("sell 1 1 at 1", "! You hold 0")
  :cancel   => ("cancel 2", "! There's no such piece.")
  :give     => ("give 1 1 to bo", "! That's your own name.")
  :saw      => ("saw 1", "! Write it as")
  :carve    => ("carve 1", "! ")
  :carvers  => ("carvers", "carver")
  :me       => ("me", "bo has")
  :top      => ("top", "player")
  :news     => ("news on", "The news is on.")
  :rules    => ("rules", "Boulders arrive")
  :help     => ("help", "join NAME")
  :quit     => ("quit", "Goodbye.")
}

// ## Following the news

test "news reaches a silent player, unless they've turned it off" {
  with_server(() => {
    for name in ["ann", "bo"] { _ = join(name) }
    expect send("bo", "news off") == "The news is off.\n"
    wait(150s)
    expect send("ann", "").contains("* #2 arrives")
    expect send("bo", "") == ""
  })
}

test "news that's turned back on starts from then" {
  with_server(() => {
    for name in ["ann", "bo"] { _ = join(name) }
    expect send("bo", "news off") == "The news is off.\n"
    _ = send("ann", "buy 1 1 at 5")
    expect send("bo", "news on") == "The news is on.\n"
    _ = send("ann", "buy 1 1 at 6")
    expect send("bo", "") == "* #1 ann offers to buy 1 at 6.\n"
  })
}

test "a player who stops reading during a rush gets all of its news afterward" {
  set_time_limit(120s)
  with_server(() => {
    _ = join("ann")
    rush_of_bids(30)
    expect send_and_listen("ann", "", 1s).count("offers to buy") == 3_000
  })
}

// ## The order of replies and news

test "a bid that's canceled as it's filled is withdrawn, or else its news comes before the refusal" {
  with_server(() => {
    _ = join_ann_with_shares()
    _ = join("bo")
    price = number_before(send("ann", "look 1"), "\nNow:") + 1  // This is above the dealer's bid.
    _ = send("bo", "buy 1 1 at {price}")
    set_disk_fault(:slow(each(1ms, 1s)))

    heard = race_ann_against_bo("sell 1 1 at {price}", "cancel 1", each(0s, 100ms))
    expect [
      "Your order to buy 1 at {price} is withdrawn.\n* #1 ann offers to sell 1 at {price}.\n",
      "* #1 bo buys 1 share from ann for {price}.\n! You have no order waiting on that piece.\n",
    ].has(heard)
  })
}

test "when two gifts cross, a player hears of a share before he reads that he gave it back" {
  with_server(() => {
    _ = join_ann_with_shares()
    _ = join("bo")
    set_disk_fault(:slow(each(1ms, 1s)))

    heard = race_ann_against_bo("give 1 1 to bo", "give 1 1 to ann", each(0s, 100ms))
    expect [
      "! You hold 0 shares of that piece.\n* #1 ann gives bo 1 share.\n",
      "* #1 ann gives bo 1 share.\n#1 bo gives ann 1 share.\n",
    ].has(heard)
  })
}

test "each reply agrees with just the news that came before it, however commands race" {
  set_time_limit(120s)
  with_server(() => {
    _ = join_ann_with_shares()
    _ = join("bo")
    set_disk_fault(:slow(each(1ms, 300ms)))
    asked = each("me", "look 1", "give 1 100 to ann", "give 1 1 to ann\nme\ngive 1 100 to ann")
    heard =
      race_ann_against_bo("give 1 1 to bo\n".repeat(4), "buy 1 1 at 1\n{asked}\n".repeat(3), 0s)

    // Bo counts his shares as he reads.
    var held = 0
    for line in heard.lines() {
      if line == "* #1 ann gives bo 1 share." { held += 1 }
      if line == "#1 bo gives ann 1 share." { held -= 1 }
      expect held >= 0
      if line.starts_with("! You hold") or (line.starts_with("#1: ") and line.contains("share")) {
        expect number_before(line, " share") == held
      }

      if line.starts_with("Holders: ") { expect line.contains("ann {10 - held}") }
    }

    expect heard.count("* #1 ann gives bo") == 4
  })
}

test "a join that waits for the disk is refused in its place among the bids around it" {
  with_server(() => {
    for name in ["ann", "bo", "cy"] { _ = join(name) }
    _ = send("guest", "news on")
    set_disk_fault(:slow(1s))

    // The last three arrive while the first is being saved.
    moves = [
      ("ann", "buy 1 1 at 5", 0s),
      ("cy", "buy 1 1 at 6", 50ms),
      ("guest", "join ann", 100ms),
      ("bo", "buy 1 1 at 7", 150ms),
    ]
    heard = simulate(only: [], () => tasks.map(moves, ((name, line, delay)) => {
      _ = tasks.sleep(delay)
      send_and_listen(name, line, 10s)
    }))

    expect heard[2].trim_end() == """
      * #1 ann offers to buy 1 at 5.
      * #1 cy offers to buy 1 at 6.
      ! That name is taken.
      * #1 bo offers to buy 1 at 7.
      """
  })
}

test "a refusal never rests on another player's change that hasn't been saved and told" {
  (fault, expected) = each(
    (DiskFault.slow(20s), "* #1 ann gives bo 1 share.\n! You hold 1 share of that piece.\n"),
    (DiskFault.full, "! You hold 0 shares of that piece.\n"),
    (DiskFault.error, "! The yard can't write in its books, so check what was done.\n"),
  )
  with_server(() => {
    _ = join_ann_with_shares()
    _ = join("bo")
    set_disk_fault(fault)
    (_, heard) = tasks.all(
      () => send("ann", "give 1 1 to bo"),
      () => {
        _ = tasks.sleep(1ms)
        send_and_listen("bo", "give 1 5 to ann", 30s)
      },
    )
    expect heard == expected
  })
}

test "whatever a client that's far behind sends, all of its news comes before the answer" {
  set_time_limit(120s)
  with_server(() => {
    _ = join("ann")
    login = join("bo")
    var cases: List<(Text, Text)> = [
      (login, "Welcome back, bo."),
      ("dance", "! That isn't a command."),
      ("x".repeat(1_025), "! That line is too long."),
    ]
    for verb in Verb.all {
      (line, answer) = example(verb)
      cases.push((line, answer))
    }

    for i, (line, _) in cases {
      is_guest = line.starts_with("join") or line.starts_with("login")
      _ = send("reader-{i}", if is_guest { "news on" } else { login })
    }

    rush_of_bids(40)
    wait(2s)  // The last of the bids are saved.
    for i, (line, answer) in cases {
      lines = send_and_listen("reader-{i}", line, 1s).lines().map(it => "{it}")
      expect lines[..4_000].all(it => it.contains("offers to buy"))
      expect lines[4_000].starts_with(answer)
    }
  })
}
