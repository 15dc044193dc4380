// The yard's latest news. It's saved with the change that caused it, and each connection follows it
// at its own pace, so a slow client holds nobody up.
import server/store
import ./players { Name }

// Nobody can read a change's news until all of it is saved, and the busiest beat tells nearly
// 29,000 items: an auction, 100 holders' two each and 200 lapsed orders, for each of 72 pieces.
const max_items = 35_000

// A connection holds one batch at a time, however far behind it is.
const batch_bytes = 32 << 10

pub type Audience = everyone | only(Name) | all_but(Name)

fn Audience.includes(self, reader: Name?) -> Bool {
  match self {
    :everyone => true
    :only(name) => reader == name
    :all_but(name) => reader != name
  }
}

data Item { audience: Audience, text: Text }

// Items are numbered from 0, and `count` includes those that have been dropped.
pub type News { items: store.Table<Int, Item> = store.Table(), pub readonly count: Size = 0 }

pub News is store.Tables

pub fn News.new() -> News { News {} }

pub fn News.tell(edit self, audience: Audience, text: Str) {
  @items.insert(@count, Item { audience, text })
  @items.remove(@count - max_items)
  @count += 1
}

// The next lines for a reader who has had the first `seen` items and is due the first `due`, and
// how many they've had after those. `reader` is none for a guest.
pub fn News.next_batch(self, seen: Size, due: Size, reader: Name?) -> (Text, Size) {
  require seen <= due <= @count

  var lines = "", had = due
  if @count - seen > max_items { lines.add("* You fell behind, and missed some news.\n") }
  @items.scan_from(seen, (number, item) => {
    if number >= due { return false }
    if lines.size >= batch_bytes {
      had = number
      return false
    }

    if item.audience.includes(reader) {
      for line in item.text.lines() { lines.add("* {line}\n") }
    }

    true
  })

  (lines, had)
}
