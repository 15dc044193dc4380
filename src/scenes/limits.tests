// How often a player may act, and an address may join.
import server/scenarios { wait }
import ../main { holders, join, join_ann_with_shares, send, with_server }

with scenarios

test "a player's connections share one limit on actions, which doesn't slow anyone else" {
  with_server(() => {
    _ = send("again", join("ann"))
    _ = join("bo")
    expect send("ann", "cancel 1\n".repeat(100)).count("! You have no order") == 100
    expect send("again", "cancel 1").starts_with("! That's too many")
    expect send("bo", "cancel 1").starts_with("! You have no order")
    wait(1s)
    expect send("again", "cancel 1\n".repeat(5)).count("! You have no order") == 5
  })
}

test "appraising, showing and giving count toward the limit on actions" {
  (line, holdings) =
    each(("appraise 1", "ann 10"), ("show 1 to bo", "ann 10"), ("give 1 1 to bo", "ann 9, bo 1"))
  with_server(() => {
    _ = join_ann_with_shares()
    _ = join("bo")
    wait(1s)  // The purchase no longer counts.
    replies = send("ann", "cancel 1\n".repeat(99) + "{line}\ncancel 1\n{line}")
    expect replies.count("! You have no order") == 99 and replies.count("! That's too many") == 2
    expect replies.count("#1") == 1 and holders() == "Holders: dealer 90, {holdings}"
  })
}

test "an address may try to join 200 times at once, and then once a minute" {
  with_server(() => {
    _ = join("ann")
    expect send("guest", "join ann\n".repeat(199)).count("! That name is taken.") == 199
    expect send("guest", "join bo").starts_with("! That's too many")
    wait(1m)
    expect send("guest", "join bo").starts_with("Welcome, bo.")
  })
}
