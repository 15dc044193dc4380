import ./helpers { heard }

test "an item reaches only its audience" {
  var news = News()
  news.tell(:everyone, "all")
  news.tell(:only("ann"), "private")
  news.tell(:all_but("ann"), "gossip")
  expect heard(news, 0, "ann") == "* all\n* private\n"
  expect heard(news, 0, none) == "* all\n* gossip\n"
  expect heard(news, 1, "bo") == "* gossip\n"
}

test "a reader is told when news was dropped before they read it" {
  var news = News()
  for i in 0..=max_items { news.tell(:everyone, "{i}") }

  expect news.items.size() == max_items
  expect heard(news, 1, none).starts_with("* 1\n")
  expect heard(news, 0, none).starts_with("* You fell behind, and missed some news.\n* 1\n")
}

test "a batch stops short of news that isn't due, even if all that was due has been dropped" {
  var news = News()
  for i in 0..max_items + 5 { news.tell(:everyone, "{i}") }

  missed = "* You fell behind, and missed some news.\n"
  expect news.next_batch(5, 7, none) == ("* 5\n* 6\n", 7)
  expect news.next_batch(0, 6, none) == ("{missed}* 5\n", 6)
  expect news.next_batch(0, 3, none) == (missed, 3)
}

test "a backlog comes in small batches, with each item once and in order" {
  var news = News(), expected = ""
  for i in 0..max_items {
    news.tell(if i % 3 == 0 { :only("bo") } else { :everyone }, "{i}")
    if i % 3 != 0 { expected.add("* {i}\n") }
  }

  expect news.next_batch(0, news.end, "ann").0.size < batch_bytes + 10 < expected.size
  expect heard(news, 0, "ann") == expected
}
