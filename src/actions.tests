import ./helpers { heard, let_see, pass_beats, play, yard_with, yard_with_find }

test "a lamp costs its fee, and draws what it shows" {
  var state = yard_with([("a1/1-b1/1", :green), ("c1/1", :crack)])
  reply = play(edit state, "ann", "lamp 1 a1/1")
  expect reply.starts_with("You pay 100 for oil. The lamp shows 7 rock, 1 crack, 2 green.")
  expect reply.contains("1 O O / ? ? ? ? ?   1 . . ? ?")
  expect state.player("ann").coins == 9_900
}

test "what a lamp shows is remembered, and only for its owner" {
  var state = yard_with([("a1/1", :imperial)])
  unlit = play(edit state, "bo", "look 1")
  for spot in ["a1/1", "h1/1"] { _ = play(edit state, "ann", "lamp 1 {spot}") }

  expect play(edit state, "ann", "look 1").contains("1 @ . . ? ? ? . .")
  expect play(edit state, "bo", "look 1") == unlit
  expect heard(state.news, 0, "bo") == ""
}

test "a lamp can't be held inside a piece, or lit without coins" {
  var state = yard_with([])
  expect play(edit state, "ann", "lamp 1 c3/2") fails :not_on_surface

  state.pay(:player("ann"), :dealer, 9_900)
  _ = play(edit state, "ann", "lamp 1 c3/1")
  expect play(edit state, "ann", "lamp 1 c3/1") fails :too_few_coins(0)
}

test "a trade moves coins one way and shares the other, and both sides hear of it" {
  var state = yard_with([])
  expect play(edit state, "ann", "buy 1 2 at 300") == "#1 ann buys 2 shares from dealer for 427."
  expect play(edit state, "ann", "sell 1 2 at 200") == "Your order to sell 2 at 200 waits on #1."
  expect play(edit state, "bo", "buy 1 1 at 250") == "#1 bo buys 1 share from ann for 200."
  expect state.player("bo").coins == 9_800
  expect heard(state.news, 0, "ann") == "* #1 bo buys 1 share from ann for 200.\n"
  expect play(edit state, "ann", "me") == """
    ann has 9773 coins.
    #1: 1 share
    #1: waiting to sell 1 at 200
    Lately:
      #1 ann buys 2 shares from dealer for 427.
      #1 bo buys 1 share from ann for 200.
    """
  expect play(edit state, "cy", "look 1").contains("""
    Holders: dealer 98, ann 1, bo 1
    For sale: ann 1 at 200, dealer 98 from 214 up
    Wanted: dealer any at 177
    """)
}

test "coins behind a bid can't be spent until it's replaced or withdrawn" {
  var state = yard_with([])
  _ = play(edit state, "ann", "buy 1 100 at 100")
  expect play(edit state, "ann", "lamp 1 a1/1") fails :too_few_coins(0)
  expect play(edit state, "ann", "buy 1 100 at 101") fails :too_few_coins(10_000)

  _ = play(edit state, "ann", each("buy 1 99 at 100", "cancel 1"))
  _ = play(edit state, "ann", "lamp 1 a1/1")
  expect play(edit state, "bo", "cancel 1") fails :no_order
}

test "whoever has the lowest of too many bids is told that it's dropped" {
  var state = yard_with([])
  for i in 0..100 {
    state.join("p{i}", [0; 32])
    _ = play(edit state, "p{i}", "buy 1 1 at 5")
  }

  notice = "#1 has too many bids, so your order to buy 1 at 5 is dropped."
  expect play(edit state, "ann", "buy 1 1 at 5") == notice
  _ = play(edit state, "ann", "buy 1 1 at 6")
  expect state.player("p99").receipts == [notice]
}

test "a player keeps their last 10 receipts" {
  var state = yard_with([])
  var replies = List<Text>()
  for _ in 0..12 { replies.push(play(edit state, "ann", "buy 1 2 at 300")) }

  expect state.player("ann").receipts == replies[2..]
}

// ## Showing

fn looks_alike(edit state: State, name: Name, other: Name) -> Bool {
  play(edit state, name, "look 1") == play(edit state, other, "look 1")
}

test "a partner sees what they're shown, and only they hear of it" {
  var state = yard_with_find()
  before = copy state
  sealed = play(edit state, "cy", "look 1")
  expect play(edit state, "ann", "show 1 to bo")
    == "You show bo the 12 cells that you've seen of #1."
  expect looks_alike(edit state, "ann", "bo") and play(edit state, "cy", "look 1") == sealed
  expect heard(state.news, 0, "bo") == "* #1 ann shows you what they've seen. Try: look 1\n"
  expect heard(state.news, 0, each(some("ann"), some("cy"), none)) == ""

  // It's free, leaves no receipt, and moves no price.
  expect state.players.all().to_list() == before.players.all().to_list()
  expect state.pieces.all().to_list() == before.pieces.all().to_list()
}

test "the reply to a show counts my cells, whatever my partner knew" {
  var state = yard_with_find()
  let_see(edit state, "bo", each("h6/4", "c3/1-c4/2", "a1/1-h6/4"))
  for _ in 0..2 {
    expect play(edit state, "ann", "show 1 to bo").starts_with("You show bo the 12 cells that")
  }

  expect play(edit state, "cy", "show 1 to bo") == "You show bo the 0 cells that you've seen of #1."
  expect heard(state.news, 0, "bo").count("shows you") == 3

  let_see(edit state, "cy", "a1/1")
  expect play(edit state, "cy", "show 1 to bo") == "You show bo the 1 cell that you've seen of #1."
}

test "what I'm shown joins what I'd seen, and can be shown onward, but later lamps aren't in it" {
  var state = yard_with_find()
  let_see(edit state, "bo", "a1/1")
  for line in ["show 1 to bo", "lamp 1 h6/4"] { _ = play(edit state, "ann", line) }

  expect play(edit state, "bo", "show 1 to cy").starts_with("You show cy the 13 cells")
  expect looks_alike(edit state, "bo", "cy")
  expect not state.chart_for("bo", pieces.BoulderId(1)).has(helpers.cell("h6/4"))
  expect not state.chart_for("ann", pieces.BoulderId(1)).has(helpers.cell("a1/1"))
}

test "a show needs a piece that's in the yard, and another player" {
  var state = yard_with_find()
  expect play(edit state, "ann", "show 1 to {each("ann", "ANN")}") fails :own_name
  expect play(edit state, "ann", "show 1 to {each("nobody", "dealer", "b*")}") fails :no_such_player
  expect play(edit state, "ann", "show 99 to bo") fails :no_such_piece
  expect play(edit state, "ann", "show 1 bo") fails :usage("show PIECE to NAME")
}

test "showing one half gives away nothing of the other" {
  var state = yard_with([("a1/1", :imperial), ("h6/4", :green)])
  for spot in ["a1/1", "h6/4"] { _ = play(edit state, "ann", "lamp 1 {spot}") }

  pass_beats(edit state, 16)
  far_half = play(edit state, "bo", "look 3")
  _ = play(edit state, "ann", "show 2 to bo")
  expect play(edit state, "bo", "look 2").contains("\n1 @ . . . ")
  expect play(edit state, "bo", "look 3") == far_half and far_half.contains("6 . ? ? ?\n")
}

test "a show during a cut counts the blade's cells too, and is still drawn in both halves" {
  var state = yard_with_find()
  pass_beats(edit state, 9 + 1)
  expect play(edit state, "ann", "show 1 to bo").starts_with("You show bo the 20 cells")

  pass_beats(edit state, 6)
  for line in ["look 2", "look 3"] {
    expect play(edit state, "bo", line) == play(edit state, "ann", line)
  }

  expect play(edit state, "bo", "look 2").contains("\n3 ? ? O O ")
}
