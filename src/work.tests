import ./helpers { pass_beats, play, yard_with }

test "a boulder arrives at once, and another every 15 beats" {
  var state = State.new()
  pass_beats(edit state, 15)
  expect state.boulders.size() == 1
  pass_beats(edit state, 1)
  expect state.boulders.size() == 2
}

test "the saw follows the vote, and exposes its cut a stroke at a time" {
  var state = yard_with([("b2/1-c2/2", :green), ("c3/4", :imperial), ("a4/1-h4/4", :crack)])
  for line in ["buy 1 1 at 300", "saw 1 after column b"] { _ = play(edit state, "ann", line) }

  pass_beats(edit state, 9 + 2)
  drawn = play(edit state, "bo", "look 1")
  expect drawn.contains("\n2 ? O O ? ? ? ? ?") and drawn.contains("\n3 ? ? ? ? ? ? ? ?")
  expect play(edit state, "ann", "saw 1 after row 3") fails :voting_closed

  pass_beats(edit state, 5)
  expect state.news.since(0, "ann").trim_end() == """
    * #1 goes to the saw, for a cut after column b.
    * #1 stroke 1/6   .... | ....
    * #1 stroke 2/6   OO.. | OO..   A streak of green!
    * #1 stroke 3/6   .... | ...@   IMPERIAL GREEN!
    * #1 stroke 4/6   //// | ////   The blade grates on a crack.
    * #1 stroke 5/6   .... | ....
    * #1 stroke 6/6   .... | ....
    * #1 falls open into #2 (a1/1-b6/4) and #3 (c1/1-h6/4).
    """
}

test "shares bought up to the last stroke carry over to both halves, and orders lapse" {
  var state = yard_with([("d1/1-d3/4", :green)])
  _ = play(edit state, "ann", "buy 1 3 at 300")
  pass_beats(edit state, 9 + 6)
  _ = play(edit state, "ann", "buy 1 4 at 300")
  _ = play(edit state, "bo", "buy 1 100 at 100")

  pass_beats(edit state, 1)
  expect play(edit state, "ann", "yard") == """
    piece  skin   size   bid  ask  yours  now
    #2     river  4x6x4  152  187  7      vote closes within 60s
    #3     river  4x6x4  44   55   7      vote closes within 60s
    """
  expect state.promised_by("bo") == 0
  expect state.player("bo").receipts == ["#1 is gone, so your order to buy 100 at 100 has lapsed."]
  expect play(edit state, "ann", "sell 1 1 at 1") fails :no_such_piece
}

test "a player who sells out loses their vote" {
  var state = yard_with([])
  for line in ["buy 1 1 at 300", "saw 1 after row 2"] { _ = play(edit state, "ann", line) }
  expect play(edit state, "bo", "look 1").ends_with("As it stands: saw after row 2")

  _ = play(edit state, "ann", "sell 1 1 at 1")
  expect play(edit state, "bo", "look 1").ends_with("Votes: none\nAs it stands: saw after column d")
}
