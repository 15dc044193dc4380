// Which receipts a player keeps: the last 10 for gifts to them, and the last 10 others.
import server/scenarios { kill, start, wait }
import ./helpers { heard, pass_beats, play, receipts, receipts_in, yard_with }
import ./main { join, send, with_server }
import ./players { Name, Receipt }

test "of a dozen purchases, `me` lists the last 10" {
  var state = yard_with([])
  var replies = List<Text>()
  for _ in 0..12 { replies.push(play(edit state, "ann", "buy 1 2 at 300")) }

  expect receipts(edit state, "ann") == replies[2..]
}

test "purchases don't erase the receipt for a gift" {
  var state = yard_with([])
  _ = play(edit state, "ann", "buy 1 10 at 400")
  var lines: List<Text> = [play(edit state, "ann", "give 1 1 to bo")]
  for _ in 0..11 { lines.push(play(edit state, "bo", "buy 1 1 at 400")) }

  _ = lines.remove(1)
  expect receipts(edit state, "bo") == lines
}

// ## Drawn histories

// Each way that bo can come by a receipt, apart from a dropped bid.
type Event = gets_gift | gives | buys | sells | is_bought_from | bids | sees_beat

fn Event.commands(self, id: Int) -> List<(Name, Text)> {
  match self {
    :gets_gift => [("ann", "buy {id} 1 at 1000"), ("ann", "give {id} 1 to bo")]
    :gives => [("bo", "give {id} 1 to cy")]
    :buys => [("bo", "buy {id} 1 at 1000")]
    :sells => [("bo", "sell {id} 1 at 1")]
    :is_bought_from => [("bo", "sell {id} 1 at 200"), ("cy", "buy {id} 1 at 200")]
    :bids => [("bo", "buy {id} 1 at 1")]
    :sees_beat => []
  }
}

// Of all that bo has read, the lines that he should find in `me`.
fn expected_receipts(read_so_far: Str) -> List<Text> {
  marks = [" bo buys ", " from bo ", " gives bo ", " bo gives ", " pays you ", " has lapsed"]
  var kept = List<Text>(), gifts = 0, others = 0
  for line in read_so_far.lines().reversed() {
    if not marks.any(mark => line.contains(mark)) { continue }
    edit count = if line.contains(" gives bo ") { gifts } else { others }
    count += 1
    if count <= 10 { kept.insert(0, line.trim_prefix("* ")) }
  }

  kept
}

type RunLength = Int where 1 <= it <= 12
type Runs = List<(Event, RunLength)> where it.size <= 10

test "`me` lists the last 10 gifts received and the last 10 other receipts, in order" (runs: Runs) {
  set_time_limit(120s)
  var state = yard_with([]), read_so_far = ""
  for (event, length) in runs {
    for _ in 0..length {
      id = state.pieces.all().keys().first() else return
      since = state.news.end
      if event is :sees_beat { pass_beats(edit state, 3) }
      for (name, line) in event.commands(Int(id)) {
        reply = play(edit state, name, line) catch _ { continue }
        if name == "bo" { read_so_far.add("{reply}\n") }
      }

      read_so_far.add(heard(state.news, since, "bo"))
    }

    expect receipts(edit state, "bo") == expected_receipts(read_so_far)
  }
}

// ## Saved receipts

fn receipts_on(connection: Str) -> List<Text> { receipts_in(send(connection, "me")) }

test "gifts to a player who's away don't erase his payouts, even after a kill" with scenarios {
  with_server(() => {
    login = join("bo")
    _ = send("bo", "buy 1 1 at 400")
    wait(6m)
    earlier = receipts_on("bo")
    expect earlier.size == 5 and earlier.count(line => line.contains("pays you")) == 4
    _ = send("bo", "quit")

    // The third boulder has just come. It takes four purses to be sure of 78 of its shares.
    for name in ["ann", "cy", "dee", "ed"] {
      _ = join(name)
      _ = send(name, "buy 9 20 at 500")
    }

    pooled = ["cy", "dee", "ed"].map(name => "#9 {name} gives ann 20 shares.")
    for name in ["cy", "dee", "ed"] { _ = send(name, "give 9 20 to ann") }

    for count in 1..=12 { _ = send("ann", "give 9 {count} to bo") }

    gifts = List.filled_by(10, i => "#9 ann gives bo {i + 3} shares.")
    _ = send("back", login)
    expect receipts_on("back") == earlier + gifts
    expect receipts_on("ann") == pooled + gifts

    kill()
    start([])
    _ = send("again", login)
    expect receipts_on("again") == earlier + gifts
  })
}

test "a receipt that was saved as plain text is kept, and doesn't count as a gift" (text: Text) {
  expect Receipt.upgrade(text) == Receipt { kind: :other, text }
}
