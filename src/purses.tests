import ./helpers { heard, pass_beats, play, receipts, yard_with }

// Each way that bo can come by a receipt, apart from a dropped bid.
type Event = gets_gift | gives | buys | sells | is_bought_from | bids | sees_beat

fn Event.commands(self, id: Int) -> List<(Name, Text)> {
  match self {
    :gets_gift => [("ann", "buy {id} 1 at 1000"), ("ann", "give {id} 1 to bo")]
    :gives => [("bo", "give {id} 1 to cy")]
    :buys => [("bo", "buy {id} 1 at 1000")]
    :sells => [("bo", "sell {id} 1 at 1")]
    :is_bought_from => [("bo", "sell {id} 1 at 200"), ("cy", "buy {id} 1 at 200")]
    :bids => [("bo", "buy {id} 1 at 1")]
    :sees_beat => []
  }
}

// Of all that bo has read, the lines that he should find in `me`.
fn expected_receipts(read_so_far: Str) -> List<Text> {
  marks = [" bo buys ", " from bo ", " gives bo ", " bo gives ", " pays you ", " has lapsed"]
  var kept = List<Text>(), gifts = 0, others = 0
  for line in read_so_far.lines().reversed() {
    if not marks.any(mark => line.contains(mark)) { continue }
    edit count = if line.contains(" gives bo ") { gifts } else { others }
    count += 1
    if count <= 10 { kept.insert(0, line.trim_prefix("* ")) }
  }

  kept
}

type RunLength = Int where 1 <= it <= 12
type Runs = List<(Event, RunLength)> where it.size <= 10

test "`me` lists the last 10 gifts received and the last 10 other receipts, in order" (runs: Runs) {
  set_time_limit(120s)
  var state = yard_with([]), read_so_far = ""
  for (event, length) in runs {
    for _ in 0..length {
      id = state.pieces.all().keys().first() else return
      seen = state.news.count
      if event is :sees_beat { pass_beats(edit state, 3) }
      for (name, line) in event.commands(Int(id)) {
        reply = play(edit state, name, line) catch _ { continue }
        if name == "bo" { read_so_far.add("{reply}\n") }
      }

      read_so_far.add(heard(state.news, seen, "bo"))
    }

    expect receipts(edit state, "bo") == expected_receipts(read_so_far)
  }
}
