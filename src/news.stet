// The yard's latest news. It's saved with the change that caused it, and each connection follows it
// at its own pace, so a slow client holds nobody up.
import server/store
import ./players { Name }

// Nobody can read a change's news until all of it is saved, and the busiest beat tells nearly
// 29,000 items: an auction, 100 holders' two each and 200 lapsed orders, for each of 72 pieces.
const max_items = 35_000

// A connection holds one batch at a time, however far behind it is.
const batch_bytes = 32 << 10

pub type Audience = everyone | only(Name) | all_but(Name)

fn Audience.includes(self, reader: Name?) -> Bool {
  match self {
    :everyone => true
    :only(name) => reader == name
    :all_but(name) => reader != name
  }
}

data Item { audience: Audience, text: Text }

// A place in the news is the number of items before it, including any that have been dropped.
pub type Place = Size

// Each item is kept under its place, and the next will go at the `end`.
pub type News { items: store.Table<Int, Item> = store.Table(), pub readonly end: Place = 0 }

pub News is store.Tables { end as "count" }

pub fn News.new() -> News { News {} }

pub fn News.tell(edit self, audience: Audience, text: Str) {
  @items.insert(@end, Item { audience, text })
  @items.remove(@end - max_items)
  @end += 1
}

// A reader's first batch of lines between two places, and the place that it reaches. `reader` is
// none for a guest.
pub fn News.next_batch(self, from: Place, to: Place, reader: Name?) -> (Text, Place) {
  require from <= to <= @end

  var lines = "", reached = to
  if @end - from > max_items { lines.add("* You fell behind, and missed some news.\n") }
  @items.scan_from(from, (place, item) => {
    if place >= to { return false }
    if lines.size >= batch_bytes {
      reached = place
      return false
    }

    if item.audience.includes(reader) {
      for line in item.text.lines() { lines.add("* {line}\n") }
    }

    true
  })

  (lines, reached)
}
