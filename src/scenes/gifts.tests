// What each player is told of a gift.
import server/scenarios { kill, start, wait }
import ../helpers
import ../main { holders, join, join_ann_with_shares, send, with_server }

with scenarios

test "everyone but the giver hears of a gift, once" {
  with_server(() => {
    _ = join_ann_with_shares()
    for name in ["bo", "cy"] { _ = join(name) }
    expect send("ann", "give 1 4 to bo") == "#1 ann gives bo 4 shares.\n"
    for name in ["bo", "cy"] { expect send(name, "") == "* #1 ann gives bo 4 shares.\n" }

    expect send("ann", "") == "" and holders() == "Holders: dealer 90, ann 6, bo 4"
  })
}

test "a gift that's refused gets its reason, changes nothing, and is heard by nobody" {
  with_server(() => {
    _ = join_ann_with_shares()
    _ = send("ann", "sell 1 2 at 5000")
    names: List<Text> = ["ann", "bo", "cy", "guest"]
    for name in ["bo", "cy"] { _ = join(name) }
    _ = send("guest", "news on")
    before = names.map(name => send(name, "me\nlook 1"))

    for (name, line, reason) in [
      ("ann", "give 1 11 to bo", "You hold 10 shares of that piece."),
      ("ann", "give 1 0 to bo", "A gift is of 1 to 100 shares."),
      ("ann", "give 1 101 to bo", "A gift is of 1 to 100 shares."),
      (
        "ann",
        "give 99 1 to bo",
        "There's no such piece. It may have been cut or carved. Try: yard",
      ),
      ("ann", "give 1 1 to ann", "That's your own name. Give them to another player."),
      ("ann", "give 1 1 to dealer", "There's no player with that name."),
      ("ann", "give 1 1 to nobody", "There's no player with that name."),
      ("cy", "give 1 1 to bo", "You hold 0 shares of that piece."),
      ("guest", "give 1 1 to bo", "Sign in first, with: join NAME, or: login NAME KEY"),
      ("ann", "give 1 to bo", "Write it as: give PIECE COUNT to NAME"),
      (
        "ann",
        "give 1 9 to bo",
        "Your order to sell sets aside 2 of your shares. Cancel it first, or give fewer.",
      ),
    ] {
      expect send(name, line) == "! {reason}\n"
    }

    expect names.map(name => send(name, "me\nlook 1")) == before
  })
}

fn receipts(connection: Str) -> List<Text> { helpers.receipts_in(send(connection, "me")) }

test "gifts to a player who's away don't erase his payouts, even after a kill" {
  with_server(() => {
    login = join("bo")
    _ = send("bo", "buy 1 1 at 400")
    wait(6m)
    earlier = receipts("bo")
    expect earlier.size == 5 and earlier.count(line => line.contains("pays you")) == 4
    _ = send("bo", "quit")

    // The third boulder has just come. It takes four purses to be sure of 78 of its shares.
    for name in ["ann", "cy", "dee", "ed"] {
      _ = join(name)
      _ = send(name, "buy 9 20 at 500")
    }

    pooled = ["cy", "dee", "ed"].map(name => "#9 {name} gives ann 20 shares.")
    for name in ["cy", "dee", "ed"] { _ = send(name, "give 9 20 to ann") }

    for count in 1..=12 { _ = send("ann", "give 9 {count} to bo") }

    gifts = List.filled_by(10, i => "#9 ann gives bo {i + 3} shares.")
    _ = send("back", login)
    expect receipts("back") == earlier + gifts
    expect receipts("ann") == pooled + gifts

    kill()
    start([])
    _ = send("again", login)
    expect receipts("again") == earlier + gifts
  })
}
