test "an item reaches only its audience" {
  var news = News()
  news.tell(:everyone, "all")
  news.tell(:only("ann"), "private")
  news.tell(:all_but("ann"), "gossip")
  expect news.since(0, "ann") == "* all\n* private\n"
  expect news.since(0, none) == "* all\n* gossip\n"
  expect news.since(1, "bo") == "* gossip\n"
}

test "a reader is told when news was dropped before they read it" {
  var news = News()
  for i in 0..=max_items { news.tell(:everyone, "{i}") }

  expect news.items.size() == max_items
  expect news.since(1, none).starts_with("* 1\n")
  expect news.since(0, none).starts_with("* You fell behind, and missed some news.\n* 1\n")
}
