// The yard's latest news. It's saved with the change that caused it, and each connection follows it
// at its own pace, so a slow client holds nobody up.
import server/store
import ./players { Name }

const max_items = 5_000

pub type Audience = everyone | only(Name) | all_but(Name)

data Item { audience: Audience, text: Text }

// Items are numbered from 0, and `count` includes those that have been dropped.
pub type News { items: store.Table<Int, Item> = store.Table(), pub readonly count: Size = 0 }

pub News is store.Tables

pub fn News.new() -> News { News {} }

pub fn News.tell(edit self, audience: Audience, text: Str) {
  @items.insert(@count, Item { audience, text })
  @items.remove(@count - max_items)
  @count += 1
}

// The lines for a reader who has had the first `seen` items. `reader` is none for a guest.
pub fn News.since(self, seen: Size, reader: Name?) -> Text {
  var lines = ""
  if @count - seen > max_items { lines.add("* You fell behind, and missed some news.\n") }
  for item in @items.all().from(seen).values() {
    is_for_reader = match item.audience {
      :everyone => true
      :only(name) => reader == name
      :all_but(name) => reader != name
    }

    if not is_for_reader { continue }
    for line in item.text.lines() { lines.add("* {line}\n") }
  }

  lines
}
