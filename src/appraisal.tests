import random
import ./quarry
import ./work
import ./helpers { let_see, pass_beats, play, yard_with, yard_with_find }

// The table of choices, without its heading.
fn rows_in(reply: Str) -> List<Text> {
  reply.cut_text("Left to").0.lines()[2..].map(line => line.words().list().join(" "))
}

test "an appraisal ranks every choice, and spells out the best plan" {
  var state = yard_with_find()
  expect play(edit state, "ann", "appraise 1") == """
    #1: you have seen 12 of 192 cells. Unseen stone counts as rock.
    choice              a share  cuts
    saw after column b  108      2
    saw after column e  108      2
    saw after column f  108      2
    saw after row 2     108      2
    saw after row 4     108      2
    saw after layer 2   108      3
    saw after column c  72       2
    saw after column d  72       3     (as it stands)
    saw after row 3     54       3
    Left to the foreman: 54 a share.
    Best plan:
      a1/1-h6/4: saw after column b
      a1/1-b6/4: carve for 0
      c1/1-h6/4: saw after column e
      c1/1-e6/4: carve for 10800
        Master Lu takes c3/1-e4/2 for a statue at 10800.
      f1/1-h6/4: carve for 0
    """
  expect play(edit state, "ann", "appraise 99") fails :no_such_piece
}

test "whoever has seen nothing gets the same appraisal, whatever is in the boulder" {
  var state = yard_with([(each("c3/1-e4/2", "a1/1-h6/4"), each(stone.Grain.all))])
  let_see(edit state, "ann", "a1/1-h6/4")
  expect play(edit state, "bo", "appraise 1") == """
    #1: you have seen 0 of 192 cells. Unseen stone counts as rock.
    choice              a share  cuts
    saw after column b  0        2
    saw after column c  0        2
    saw after column e  0        2
    saw after column f  0        2
    saw after row 2     0        2
    saw after row 4     0        2
    saw after column d  0        3     (as it stands)
    saw after row 3     0        3
    saw after layer 2   0        3
    Left to the foreman: 0 a share.
    Best plan:
      a1/1-h6/4: saw after column b
      a1/1-b6/4: carve for 0
      c1/1-h6/4: saw after column e
      c1/1-e6/4: carve for 0
      f1/1-h6/4: carve for 0
    """
}

test "a block with one unseen cell isn't counted on" {
  var state = yard_with([("c3/1-e4/2", :green)])
  for label in ["c3/1-e4/1", "c3/2-e3/2", "c4/2-d4/2"] { let_see(edit state, "ann", label) }

  reply = play(edit state, "ann", "appraise 1")
  expect reply.starts_with("#1: you have seen 11 of") and not reply.contains("statue")
  expect rows_in(reply)[0] == "saw after column b 54 2"
  expect rows_in(reply)[6..]
    == ["saw after column c 51 2", "saw after row 2 51 2", "saw after row 4 51 2"]
}

test "a cut that's on the saw is the only choice" {
  var state = yard_with_find()
  pass_beats(edit state, 9)
  expect play(edit state, "ann", "appraise 1") == """
    #1: you have seen 12 of 192 cells. Unseen stone counts as rock.
    choice              a share  cuts
    saw after column d  72       3     (on the saw)
    Left to the foreman: 54 a share.
    Best plan:
      a1/1-h6/4: saw after column d
      a1/1-d6/4: saw after column b
      a1/1-b6/4: carve for 0
      c1/1-d6/4: carve for 4800
        Old Tan takes c3/1-d4/2 for a cup at 4800.
      e1/1-h6/4: saw after column f
      e1/1-f6/4: carve for 2400
        Sister Mei takes e3/1-e4/2 for a pendant at 2400.
      g1/1-h6/4: carve for 0
    """
}

test "each stroke's cells count at once, up to the last" {
  var state = yard_with_find()
  pass_beats(edit state, 9)
  for stroke, worth in [0, 0, 6, 48, 48, 48] {
    pass_beats(edit state, 1)
    reply = play(edit state, "bo", "appraise 1")
    expect reply.starts_with("#1: you have seen {8 * (stroke + 1)} of 192")
    expect rows_in(reply) == ["saw after column d {worth} 3 (on the saw)"]
  }
}

test "a vote moves the mark, but the foreman's figure heeds it only once it's on the saw" {
  var state = yard_with([("a3/1-c4/2", :green)])
  let_see(edit state, "ann", "a3/1-c4/2")
  for line in ["buy 1 1 at 300", "saw 1 after column c"] { _ = play(edit state, "bo", line) }

  voting = play(edit state, "ann", "appraise 1")
  expect rows_in(voting).filter(row => row.contains("("))
    == ["saw after column c 108 2 (as it stands)"]
  expect voting.contains("Left to the foreman: 54 a share.")

  pass_beats(edit state, 9)
  sawing = play(edit state, "ann", "appraise 1")
  expect rows_in(sawing) == ["saw after column c 108 2 (on the saw)"]
  expect sawing.contains("Left to the foreman: 108 a share.")
}

test "a piece that could be carved may be worth more cut, and only its own cells count" {
  var state = yard_with([("a1/1", :imperial), ("d1/1", :imperial), ("h6/4", :imperial)])
  for label in ["a1/1", "h6/4"] { let_see(edit state, "ann", label) }

  pass_beats(edit state, 27)
  reply = play(edit state, "ann", "appraise 4")
  expect reply.starts_with("#4: you have seen 25 of 48 cells.")
  expect rows_in(reply)
    == ["saw after column b 16 1", "saw after layer 2 16 2", "carve 8 0 (as it stands)"]
  expect reply.contains(
    "Left to the foreman: 8 a share.\nBest plan:\n  a1/1-d3/4: saw after column b"
  )
}

test "a boulder that's imperial throughout is best cut in sixteen" {
  var state = yard_with([("a1/1-h6/4", :imperial)])
  let_see(edit state, "ann", "a1/1-h6/4")
  reply = play(edit state, "ann", "appraise 1")
  expect rows_in(reply)[0] == "saw after column b 4608 15"
  expect rows_in(reply)[7..] == ["saw after row 2 4512 14", "saw after row 4 4512 14"]
  expect reply.contains("Left to the foreman: 2912 a share.")
}

test "a partner who has been shown a piece gets the same appraisal" {
  var state = yard_with_find()
  _ = play(edit state, "ann", "show 1 to bo")
  expect play(edit state, "bo", "appraise 1") == play(edit state, "ann", "appraise 1")
}

// ## Following the plan

// Ann buys 10 shares, and votes by the steps of her first appraisal until the boulder is gone.
// Returns what she's paid.
fn follow_plan(edit state: State) -> Int {
  _ = play(edit state, "ann", "buy 1 10 at 1000")
  (reply, coins) = (play(edit state, "ann", "appraise 1"), state.player("ann").coins)
  while state.pieces.size() > 0 {
    for (id, piece) in state.pieces.all().to_list() {
      if piece.stage is :sawing(_, _) { continue }
      step =
        reply.cut_text("\n  {piece.region.label()}: ").1?.lines()[0] else panic("it has no step")
      vote = if step.strip_prefix("saw ") is some(cut) { "saw {id} {cut}" } else { "carve {id}" }
      _ = play(edit state, "ann", vote)
    }

    pass_beats(edit state, 1)
  }

  state.player("ann").coins - coins
}

test "a holder who votes by the plan is paid its figure" {
  var state = yard_with_find()
  expect follow_plan(edit state) == 1_080
}

test "a quarried boulder that's fully seen pays just the best figure, or just the foreman's" {
  set_time_limit(120s)
  var rng = random.new(each(0..4)), state = State.new()
  state.beats_to_arrival = 1_000_000
  state.join("ann", players.hash_key("ann"))
  origin = each(quarry.Origin.all)
  work.receive_boulder(edit state, origin, quarry.dig(origin, edit rng))
  let_see(edit state, "ann", "a1/1-h6/4")
  reply = play(edit state, "ann", "appraise 1")

  var unattended = copy state
  pass_beats(edit unattended, 33)
  expect reply.contains("Left to the foreman: {unattended.books.paid_by_carvers / 100} a share.")

  figure = rows_in(reply)[0].words().get(4)?.to_int() else panic("a row has a figure")
  expect follow_plan(edit state) == 10 * figure
}
