// Clients who act at the same moment, in each order that the server could take them.
import tasks
import server/scenarios
import ../main {
  drawing_for, holders, join, join_ann_with_shares, number_before, send, with_server,
}

with scenarios

test "of clients who ask for one name at once, only one gets it" {
  with_server(() => {
    replies = simulate(only: [], () => tasks.map_index(3, i => send("client-{i}", "join ann")))
    expect replies.count(reply => reply.contains("Welcome, ann.")) == 1
    expect replies.count(reply => reply.contains("! That name is taken.")) == 2
  })
}

test "in a rush for one offer, only one buyer gets the shares" {
  with_server(() => {
    for name in ["ann", "bo", "cy"] { _ = join(name) }
    _ = send("ann", "buy 1 5 at 400")

    // This is between the dealer's prices.
    price = number_before(send("ann", "look 1"), "\nNow:") + 1
    _ = send("ann", "sell 1 5 at {price}")

    replies =
      simulate(only: [], () => tasks.map(["bo", "cy"], name => send(name, "buy 1 5 at {price}")))
    expect replies.count(reply => reply.contains("Your order to buy 5 at {price} waits")) == 1
    expect send("ann", "").count("buys 5 shares from ann") == 1
  })
}

test "a player on two connections can't promise the same coins twice" {
  with_server(() => {
    _ = send("again", join("ann"))
    (bid, lamp) = simulate(
      only: [],
      () => tasks.all(() => send("ann", "buy 1 100 at 100"), () => send("again", "lamp 1 a1/1")),
    )
    expect bid.contains("! You have only") != lamp.contains("! You have only")
  })
}

test "a player on two connections can't give the same shares twice, or give them and offer them" {
  with_server(() => {
    _ = send("again", join_ann_with_shares())
    for name in ["bo", "cy"] { _ = join(name) }
    rival = each("give 1 6 to cy", "sell 1 6 at 5000")
    (gift, other) = simulate(
      only: [],
      () => tasks.all(() => send("ann", "give 1 6 to bo"), () => send("again", rival)),
    )
    expect gift.contains("! You") != other.contains("! You")
    expect holders().contains("bo 6") == gift.contains("#1 ann gives bo 6 shares.")
  })
}

test "a purchase and two gifts that cross all count" {
  with_server(() => {
    _ = join_ann_with_shares()
    for name in ["bo", "cy"] { _ = join(name) }
    _ = send("ann", "give 1 4 to bo")
    moves = [("ann", "give 1 5 to bo"), ("bo", "give 1 2 to ann"), ("cy", "buy 1 1 at 1000")]
    _ = simulate(only: [], () => tasks.map(moves, ((name, line)) => send(name, line)))
    expect holders() == "Holders: dealer 89, bo 7, ann 3, cy 1"
  })
}

test "a player who lights a lamp while two others show them a piece keeps all three" {
  with_server(() => {
    for name in ["ann", "bo", "cy"] { _ = join(name) }
    _ = send("ann", "lamp 1 a1/1")
    _ = send("bo", "lamp 1 h1/1")
    moves = [("ann", "show 1 to cy"), ("bo", "show 1 to cy"), ("cy", "lamp 1 a6/4")]
    _ = simulate(only: [], () => tasks.map(moves, ((name, line)) => send(name, line)))

    _ = send("ann", "lamp 1 h1/1\nlamp 1 a6/4")
    expect drawing_for("cy") == drawing_for("ann")
  })
}
