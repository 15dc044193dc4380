import ./helpers { first, play, yard_with }

test "a new boulder shows nothing, and then only what has been exposed" {
  var state = yard_with([("a1/1-b1/1", :green), ("h6/4", :crack)])
  _ = state.boulders.update(
    state.piece(first).boulder,
    it => it.expose(helpers.region("b1/1-c1/1")),
  )
  expect answer(state, none, :look(first), 10s).contains("""
      layer 1             layer 2             layer 3             layer 4
      a b c d e f g h     a b c d e f g h     a b c d e f g h     a b c d e f g h
    1 ? O . ? ? ? ? ?   1 ? ? ? ? ? ? ? ?   1 ? ? ? ? ? ? ? ?   1 ? ? ? ? ? ? ? ?
    2 ? ? ? ? ? ? ? ?   2 ? ? ? ? ? ? ? ?   2 ? ? ? ? ? ? ? ?   2 ? ? ? ? ? ? ? ?
    3 ? ? ? ? ? ? ? ?   3 ? ? ? ? ? ? ? ?   3 ? ? ? ? ? ? ? ?   3 ? ? ? ? ? ? ? ?
    4 ? ? ? ? ? ? ? ?   4 ? ? ? ? ? ? ? ?   4 ? ? ? ? ? ? ? ?   4 ? ? ? ? ? ? ? ?
    5 ? ? ? ? ? ? ? ?   5 ? ? ? ? ? ? ? ?   5 ? ? ? ? ? ? ? ?   5 ? ? ? ? ? ? ? ?
    6 ? ? ? ? ? ? ? ?   6 ? ? ? ? ? ? ? ?   6 ? ? ? ? ? ? ? ?   6 ? ? ? ? ? ? ? ?
    """)
  expect answer(state, none, :look(PieceId(2)), 10s) fails :no_such_piece
}

test "`look` lists the five best bids, older first at a tie, and counts the rest" {
  var state = yard_with([])
  for i, price in [10, 30, 20, 30, 5, 25, 1] {
    name: Name = "p{i + 1}"
    state.join(name, players.hash_key(name))
    _ = play(edit state, name, "buy 1 1 at {price}")
  }

  bids = "p2 1 at 30, p4 1 at 30, p6 1 at 25, p3 1 at 20, p1 1 at 10, 2 more, dealer any at 177"
  expect answer(state, none, :look(first), 10s).contains("\nWanted: {bids}\n")
}

test "the fullest purse is listed first" {
  var state = yard_with([])
  state.pay(:player("ann"), :player("bo"), 5)
  expect answer(state, none, :top, 10s)
    == "player  coins\nbo      10005\ncy      10000\nann     9995"
}

test "`top` lists just ten purses, with equal ones in reverse order of name" {
  var state = State.new()
  helpers.pass_beats(edit state, 1)
  for letter in "abcdefghijkl".chars { state.join("{letter}", players.hash_key("key")) }
  _ = play(edit state, "l", "lamp 1 a1/1")

  rows = "kjihgfedcb".char_list().map(letter => "{letter}       10000")
  expect answer(state, none, :top, 10s) == "player  coins\n{rows.join("\n")}"
}

test "`carvers` gives a guest each carver's block, and their price for a cell of each jade" {
  reply = answer(yard_with([]), none, :carvers, 10s)
  rows = reply.lines()
  expect rows[0] == "carver      makes    block  o pale  O green  @ imperial"
  expect rows[1] == "Master Lu   statue   3x2x2  300     900      2400"
  expect rows[6] == "Little Bao  bead     1x1x1  100     300      800"
  expect rows[7].starts_with("Prices are for each cell.")
}

test "help and rules explain gifts" {
  state = yard_with([])
  expect answer(state, none, :help, 10s).contains("\ngive PIECE COUNT to NAME ")
  expect answer(state, none, :rules, 10s).contains("give shares to another player")
}
