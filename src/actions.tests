import ./helpers { heard, let_see, pass_beats, play, receipts, yard_with, yard_with_find }
import ./stone

// ## Lamps

test "a lamp costs its fee, and draws what it shows" {
  var state = yard_with([("a1/1-b1/1", :green), ("c1/1", :crack)])
  reply = play(edit state, "ann", "lamp 1 a1/1")
  expect reply.starts_with("You pay 100 for oil. The lamp shows 7 rock, 1 crack, 2 green.")
  expect reply.contains("1 O O / ? ? ? ? ?   1 . . ? ?")
  expect state.player("ann").coins == 9_900
}

test "what a lamp shows is remembered, and only for its owner" {
  var state = yard_with([("a1/1", :imperial)])
  unlit = play(edit state, "bo", "look 1")
  for spot in ["a1/1", "h1/1"] { _ = play(edit state, "ann", "lamp 1 {spot}") }

  expect play(edit state, "ann", "look 1").contains("1 @ . . ? ? ? . .")
  expect play(edit state, "bo", "look 1") == unlit
  expect heard(state.news, 0, "bo") == ""
}

test "a lamp can't be held inside a piece, or lit without coins" {
  var state = yard_with([])
  expect play(edit state, "ann", "lamp 1 c3/2") fails :not_on_surface

  state.pay(:player("ann"), :dealer, 9_900)
  _ = play(edit state, "ann", "lamp 1 c3/1")
  expect play(edit state, "ann", "lamp 1 c3/1") fails :too_few_coins(0)
}

// ## Trading

test "a trade moves coins one way and shares the other, and both sides hear of it" {
  var state = yard_with([])
  expect play(edit state, "ann", "buy 1 2 at 300") == "#1 ann buys 2 shares from dealer for 427."
  expect play(edit state, "ann", "sell 1 2 at 200") == "Your order to sell 2 at 200 waits on #1."
  expect play(edit state, "bo", "buy 1 1 at 250") == "#1 bo buys 1 share from ann for 200."
  expect state.player("bo").coins == 9_800
  expect heard(state.news, 0, "ann") == "* #1 bo buys 1 share from ann for 200.\n"
  expect play(edit state, "ann", "me") == """
    ann has 9773 coins.
    #1: 1 share
    #1: waiting to sell 1 at 200
    Lately:
      #1 ann buys 2 shares from dealer for 427.
      #1 bo buys 1 share from ann for 200.
    """
  expect play(edit state, "cy", "look 1").contains("""
    Holders: dealer 98, ann 1, bo 1
    For sale: ann 1 at 200, dealer 98 from 214 up
    Wanted: dealer any at 177
    """)
}

test "a sale to several buyers has a line and a receipt for each, best price first" {
  var state = yard_with([])
  _ = play(edit state, "bo", "buy 1 2 at 190")
  _ = play(edit state, "cy", "buy 1 1 at 200")
  _ = play(edit state, "ann", "buy 1 4 at 400")

  sales: List<Text> = [
    "#1 cy buys 1 share from ann for 200.",
    "#1 bo buys 2 shares from ann for 380.",
    "#1 dealer buys 1 share from ann for 177.",
  ]
  expect play(edit state, "ann", "sell 1 4 at 1") == sales.join("\n")
  expect receipts(edit state, "ann").last_items(3) == sales
}

test "a new order withdraws the last, and others hear of an offer but never of its withdrawal" {
  var state = yard_with([])
  expect play(edit state, "ann", "buy 1 5 at 100") == "Your order to buy 5 at 100 waits on #1."
  since = state.news.end

  expect play(edit state, "ann", "buy 1 3 at 120") == """
    Your order to buy 5 at 100 is withdrawn.
    Your order to buy 3 at 120 waits on #1.
    """
  expect play(edit state, "ann", "me") == """
    ann has 10000 coins.
    360 of them are set aside for bids.
    #1: waiting to buy 3 at 120
    """
  expect play(edit state, "ann", "cancel 1") == "Your order to buy 3 at 120 is withdrawn."
  expect heard(state.news, since, "bo") == "* #1 ann offers to buy 3 at 120.\n"
}

test "coins behind a bid can't be spent until it's replaced or withdrawn" {
  var state = yard_with([])
  _ = play(edit state, "ann", "buy 1 100 at 100")
  expect play(edit state, "ann", "lamp 1 a1/1") fails :too_few_coins(0)
  expect play(edit state, "ann", "buy 1 100 at 101") fails :too_few_coins(10_000)

  _ = play(edit state, "ann", each("buy 1 99 at 100", "cancel 1"))
  _ = play(edit state, "ann", "lamp 1 a1/1")
  expect play(edit state, "bo", "cancel 1") fails :no_order
}

test "whoever has the lowest of too many bids is told that it's dropped" {
  var state = yard_with([])
  for i in 0..100 {
    state.join("p{i}", [0; 32])
    _ = play(edit state, "p{i}", "buy 1 1 at 5")
  }

  notice = "#1 has too many bids, so your order to buy 1 at 5 is dropped."
  expect play(edit state, "ann", "buy 1 1 at 5") == notice
  _ = play(edit state, "ann", "buy 1 1 at 6")
  expect receipts(edit state, "p99") == [notice]
}

// ## Voting

test "a vote that's cast again is news again, and loses a tie that it would have won" {
  var state = yard_with([])
  for name in ["ann", "bo"] { _ = play(edit state, name, "buy 1 2 at 400") }
  _ = play(edit state, "ann", "saw 1 after row 2")
  _ = play(edit state, "bo", "saw 1 after layer 2")
  expect play(edit state, "cy", "look 1").ends_with("As it stands: saw after row 2")

  since = state.news.end
  expect play(edit state, "ann", "saw 1 after row 2") == "You vote to saw after row 2."
  expect play(edit state, "cy", "look 1").ends_with("As it stands: saw after layer 2")
  expect heard(state.news, since, "bo") == "* #1 ann votes to saw after row 2.\n"
  expect heard(state.news, since, "ann") == ""
}

// ## Showing

fn looks_alike(edit state: State, name: Name, other: Name) -> Bool {
  play(edit state, name, "look 1") == play(edit state, other, "look 1")
}

test "a partner sees what they're shown, and only they hear of it" {
  var state = yard_with_find()
  before = copy state
  sealed = play(edit state, "cy", "look 1")
  expect play(edit state, "ann", "show 1 to bo")
    == "You show bo the 12 cells that you've seen of #1."
  expect looks_alike(edit state, "ann", "bo") and play(edit state, "cy", "look 1") == sealed
  expect heard(state.news, 0, "bo") == "* #1 ann shows you what they've seen. Try: look 1\n"
  expect heard(state.news, 0, each(some("ann"), some("cy"), none)) == ""

  // It's free, leaves no receipt, and moves no price.
  expect state.players.all().to_list() == before.players.all().to_list()
  expect state.pieces.all().to_list() == before.pieces.all().to_list()
}

test "the reply to a show counts my cells, whatever my partner knew" {
  var state = yard_with_find()
  let_see(edit state, "bo", each("h6/4", "c3/1-c4/2", "a1/1-h6/4"))
  for _ in 0..2 {
    expect play(edit state, "ann", "show 1 to bo").starts_with("You show bo the 12 cells that")
  }

  expect play(edit state, "cy", "show 1 to bo") == "You show bo the 0 cells that you've seen of #1."
  expect heard(state.news, 0, "bo").count("shows you") == 3

  let_see(edit state, "cy", "a1/1")
  expect play(edit state, "cy", "show 1 to bo") == "You show bo the 1 cell that you've seen of #1."
}

test "what I'm shown joins what I'd seen, and can be shown onward, but later lamps aren't in it" {
  var state = yard_with_find()
  let_see(edit state, "bo", "a1/1")
  for line in ["show 1 to bo", "lamp 1 h6/4"] { _ = play(edit state, "ann", line) }

  expect play(edit state, "bo", "show 1 to cy").starts_with("You show cy the 13 cells")
  expect looks_alike(edit state, "bo", "cy")
  expect not state.chart_for("bo", pieces.BoulderId(1)).has(helpers.cell("h6/4"))
  expect not state.chart_for("ann", pieces.BoulderId(1)).has(helpers.cell("a1/1"))
}

test "a show needs a piece that's in the yard, and another player" {
  var state = yard_with_find()
  expect play(edit state, "ann", "show 1 to {each("ann", "ANN")}") fails :show_to_self
  expect play(edit state, "ann", "show 1 to {each("nobody", "dealer", "b*")}") fails :no_such_player
  expect play(edit state, "ann", "show 99 to bo") fails :no_such_piece
  expect play(edit state, "ann", "show 1 bo") fails :usage("show PIECE to NAME")
}

test "showing one half gives away nothing of the other" {
  var state = yard_with([("a1/1", :imperial), ("h6/4", :green)])
  for spot in ["a1/1", "h6/4"] { _ = play(edit state, "ann", "lamp 1 {spot}") }

  pass_beats(edit state, 16)
  upper_half = play(edit state, "bo", "look 3")
  _ = play(edit state, "ann", "show 2 to bo")
  expect play(edit state, "bo", "look 2").contains("\n1 @ . . . ")
  expect play(edit state, "bo", "look 3") == upper_half and upper_half.contains("6 . ? ? ?\n")
}

test "a show during a cut counts the blade's cells too, and is still drawn in both halves" {
  var state = yard_with_find()
  pass_beats(edit state, 9 + 1)
  expect play(edit state, "ann", "show 1 to bo").starts_with("You show bo the 20 cells")

  pass_beats(edit state, 6)
  for line in ["look 2", "look 3"] {
    expect play(edit state, "bo", line) == play(edit state, "ann", line)
  }

  expect play(edit state, "bo", "look 2").contains("\n3 ? ? O O ")
}

// ## Giving

// Ann holds 10 shares of the first piece, and the dealer has the rest.
fn yard_with_giver(patches: [(Str, stone.Grain)]) -> State {
  var state = yard_with(patches)
  _ = play(edit state, "ann", "buy 1 10 at 400")
  state
}

fn balances(state: State) -> List<Int> {
  state.players.all().values().map(player => Int(player.coins)) + [state.books.dealer_profit]
}

test "a gift moves shares and no coins, is news to everyone else, and leaves two receipts" {
  var state = yard_with_giver([])
  before = copy state
  drawn = play(edit state, "cy", "look 1")
  line = "#1 ann gives bo 4 shares."
  expect play(edit state, "ann", "give 1 4 to bo") == line
  expect heard(state.news, before.news.end, each(some("bo"), some("cy"), none)) == "* {line}\n"
  expect heard(state.news, before.news.end, "ann") == ""

  // The dealer's prices are among what stays the same.
  expect drawn.contains("Holders: dealer 90, ann 10\n")
  expect play(edit state, "cy", "look 1") == drawn.replace("ann 10", "ann 6, bo 4")
  expect balances(state) == balances(before)
  for name in ["ann", "bo"] { expect play(edit state, name, "me").ends_with("\n  {line}") }

  expect play(edit state, "cy", "me") == "cy has 10000 coins."
}

test "given shares weigh in their new holder's vote" {
  var state = yard_with_giver([])
  for line in ["buy 1 6 at 400", "saw 1 after row 2"] { _ = play(edit state, "bo", line) }
  _ = play(edit state, "ann", "saw 1 after column b")
  expect play(edit state, "cy", "look 1").ends_with("""
    Votes: 6 to saw after row 2, 10 to saw after column b
    As it stands: saw after column b
    """)

  _ = play(edit state, "ann", "give 1 3 to bo")
  expect play(edit state, "cy", "look 1").ends_with("""
    Votes: 9 to saw after row 2, 7 to saw after column b
    As it stands: saw after row 2
    """)
}

test "a player who gives away their last share loses their vote, and a gift back doesn't restore it" {
  var state = yard_with_giver([])
  no_votes = "Votes: none\nAs it stands: saw after column d"
  for line in ["saw 1 after column b", "give 1 10 to bo"] { _ = play(edit state, "ann", line) }
  drawn = play(edit state, "cy", "look 1")
  expect drawn.contains("Holders: dealer 90, bo 10\n") and drawn.ends_with(no_votes)

  expect play(edit state, "bo", "give 1 1 to ann") == "#1 bo gives ann 1 share."
  expect play(edit state, "cy", "look 1").ends_with(no_votes)
}

test "shares that are given during a cut carry over to both halves, and collect the payout" {
  var state = yard_with_giver([("a1/1-b2/2", :green)])
  pass_beats(edit state, 9 + 2)
  var undisturbed = copy state
  _ = play(edit state, "ann", "give 1 4 to bo")
  (since, before) = (state.news.end, balances(state))

  pass_beats(edit state, 5)
  pass_beats(edit undisturbed, 5)
  expect heard(state.news, since, none) == heard(undisturbed.news, since - 1, none)
  for line in ["look 2", "look 3"] {
    expect play(edit state, "cy", line).contains("Holders: dealer 90, ann 6, bo 4\n")
  }

  pass_beats(edit state, 17)
  expect state.books.paid_by_carvers == 4_800
  expect balances(state) == [before[0] + 288, before[1] + 192, before[2], before[3] + 4_320]
}

test "what I've seen doesn't go with a gift, which can be given onward or sold" {
  var state = yard_with_giver([("a1/1", :imperial)])
  for line in ["lamp 1 a1/1", "give 1 4 to bo"] { _ = play(edit state, "ann", line) }
  expect play(edit state, "ann", "look 1").contains("\n1 @ ")
  expect play(edit state, "bo", "look 1").contains("\n1 ? ") and looks_alike(edit state, "bo", "cy")

  expect play(edit state, "bo", "give 1 1 to cy") == "#1 bo gives cy 1 share."
  expect play(edit state, "bo", "sell 1 3 at 1") == "#1 dealer buys 3 shares from bo for 531."
  expect play(edit state, "bo", "look 1").contains("Holders: dealer 93, ann 6, cy 1\n")
}

test "all 100 shares can be given at once" {
  var state = yard_with([])
  state.pay(:dealer, :player("ann"), 30_000)
  for line in ["buy 1 100 at 400", "give #1 100 to bo"] { _ = play(edit state, "ann", line) }

  expect play(edit state, "ann", "look 1").contains("Holders: bo 100\n")
}

test "a gift needs a piece that's in the yard, shares that I hold, and another player" {
  var state = yard_with_giver([])
  expect play(edit state, "ann", "give 1 11 to bo") fails :too_few_shares(10)
  expect play(edit state, "cy", "give 1 1 to bo") fails :too_few_shares(0)
  expect play(edit state, "ann", "give 1 {each(-1, 0, 101)} to bo") fails :bad_gift_count
  expect play(edit state, "ann", "give 99 1 to bo") fails :no_such_piece
  expect play(edit state, "ann", "give 1 1 to {each("ann", "ANN")}") fails :gift_to_self
  expect play(edit state, "ann", "give 1 1 to {each("dealer", "nobody")}") fails :no_such_player
  expect play(edit state, "ann", "give 1 to bo") fails :usage("give PIECE COUNT to NAME")
}

test "shares that are on offer can be given once the order is withdrawn" {
  var state = yard_with_giver([])
  _ = play(edit state, "ann", "sell 1 7 at 500")
  expect play(edit state, "ann", "give 1 4 to bo") fails :shares_on_offer(7)

  _ = play(edit state, "ann", each("sell 1 6 at 500", "cancel 1"))
  expect play(edit state, "ann", "give 1 4 to bo") == "#1 ann gives bo 4 shares."
}
