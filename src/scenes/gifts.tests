// What each player is told of a gift.
import server/scenarios
import ../main { holders, join, join_ann_with_shares, send, with_server }

with scenarios

test "everyone but the giver hears of a gift, once" {
  with_server(() => {
    _ = join_ann_with_shares()
    for name in ["bo", "cy"] { _ = join(name) }
    expect send("ann", "give 1 4 to bo") == "#1 ann gives bo 4 shares.\n"
    for name in ["bo", "cy"] { expect send(name, "") == "* #1 ann gives bo 4 shares.\n" }

    expect send("ann", "") == "" and holders() == "Holders: dealer 90, ann 6, bo 4"
  })
}

test "a gift that's refused gets its reason, changes nothing, and is heard by nobody" {
  with_server(() => {
    _ = join_ann_with_shares()
    _ = send("ann", "sell 1 2 at 5000")
    names: List<Text> = ["ann", "bo", "cy", "guest"]
    for name in ["bo", "cy"] { _ = join(name) }
    _ = send("guest", "news on")
    before = names.map(name => send(name, "me\nlook 1"))

    for (name, line, reason) in [
      ("ann", "give 1 11 to bo", "You hold 10 shares of that piece."),
      ("ann", "give 1 0 to bo", "A gift is of 1 to 100 shares."),
      ("ann", "give 1 101 to bo", "A gift is of 1 to 100 shares."),
      (
        "ann",
        "give 99 1 to bo",
        "There's no such piece. It may have been cut or carved. Try: yard",
      ),
      ("ann", "give 1 1 to ann", "That's your own name. Give them to another player."),
      ("ann", "give 1 1 to dealer", "There's no player with that name."),
      ("ann", "give 1 1 to nobody", "There's no player with that name."),
      ("cy", "give 1 1 to bo", "You hold 0 shares of that piece."),
      ("guest", "give 1 1 to bo", "Sign in first, with: join NAME, or: login NAME KEY"),
      ("ann", "give 1 to bo", "Write it as: give PIECE COUNT to NAME"),
      (
        "ann",
        "give 1 9 to bo",
        "Your order to sell sets aside 2 of your shares. Cancel it first, or give fewer.",
      ),
    ] {
      expect send(name, line) == "! {reason}\n"
    }

    expect names.map(name => send(name, "me\nlook 1")) == before
  })
}
