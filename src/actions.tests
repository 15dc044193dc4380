import ./helpers { play, yard_with }

test "a lamp costs its fee, and draws what it shows" {
  var state = yard_with([("a1/1-b1/1", :green), ("c1/1", :crack)])
  reply = play(edit state, "ann", "lamp 1 a1/1")
  expect reply.starts_with("You pay 100 for oil. The lamp shows 7 rock, 1 crack, 2 green.")
  expect reply.contains("1 O O / ? ? ? ? ?   1 . . ? ?")
  expect state.player("ann").coins == 9_900
}

test "what a lamp shows is remembered, and only for its owner" {
  var state = yard_with([("a1/1", :imperial)])
  unlit = play(edit state, "bo", "look 1")
  for spot in ["a1/1", "h1/1"] { _ = play(edit state, "ann", "lamp 1 {spot}") }

  expect play(edit state, "ann", "look 1").contains("1 @ . . ? ? ? . .")
  expect play(edit state, "bo", "look 1") == unlit
  expect state.news.since(0, "bo") == ""
}

test "a lamp can't be held inside a piece, or lit without coins" {
  var state = yard_with([])
  expect play(edit state, "ann", "lamp 1 c3/2") fails :not_on_surface

  state.pay(:player("ann"), :dealer, 9_900)
  _ = play(edit state, "ann", "lamp 1 c3/1")
  expect play(edit state, "ann", "lamp 1 c3/1") fails :too_few_coins(0)
}
