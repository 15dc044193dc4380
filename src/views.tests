import ./helpers { first, yard_with }

test "a new boulder shows nothing, and then only what has been exposed" {
  var state = yard_with([("a1/1-b1/1", :green), ("h6/4", :crack)])
  _ = state.boulders.update(
    state.piece(first).boulder,
    it => it.expose(helpers.region("b1/1-c1/1")),
  )
  expect answer(state, none, :look(first), 10s).contains("""
      layer 1             layer 2             layer 3             layer 4
      a b c d e f g h     a b c d e f g h     a b c d e f g h     a b c d e f g h
    1 ? O . ? ? ? ? ?   1 ? ? ? ? ? ? ? ?   1 ? ? ? ? ? ? ? ?   1 ? ? ? ? ? ? ? ?
    2 ? ? ? ? ? ? ? ?   2 ? ? ? ? ? ? ? ?   2 ? ? ? ? ? ? ? ?   2 ? ? ? ? ? ? ? ?
    3 ? ? ? ? ? ? ? ?   3 ? ? ? ? ? ? ? ?   3 ? ? ? ? ? ? ? ?   3 ? ? ? ? ? ? ? ?
    4 ? ? ? ? ? ? ? ?   4 ? ? ? ? ? ? ? ?   4 ? ? ? ? ? ? ? ?   4 ? ? ? ? ? ? ? ?
    5 ? ? ? ? ? ? ? ?   5 ? ? ? ? ? ? ? ?   5 ? ? ? ? ? ? ? ?   5 ? ? ? ? ? ? ? ?
    6 ? ? ? ? ? ? ? ?   6 ? ? ? ? ? ? ? ?   6 ? ? ? ? ? ? ? ?   6 ? ? ? ? ? ? ? ?
    """)
  expect answer(state, none, :look(PieceId(2)), 10s) fails :no_such_piece
}

test "the fullest purse is listed first" {
  var state = yard_with([])
  state.pay(:player("ann"), :player("bo"), 5)
  expect answer(state, none, :top, 10s)
    == "player  coins\nbo      10005\ncy      10000\nann     9995"
}

test "help and rules explain gifts" {
  state = yard_with([])
  expect answer(state, none, :help, 10s).contains("\ngive PIECE COUNT to NAME ")
  expect answer(state, none, :rules, 10s).contains("give shares to another player")
}
