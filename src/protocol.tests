test "case and spacing don't matter" {
  expect parse("  JOIN   Ann ") == :join("ann")
  expect parse(" ") is none
}

test "a command with the wrong arguments is answered with its form" {
  expect parse("login ann") fails :usage("login NAME KEY")
  expect parse("buy") fails :usage("buy PIECE COUNT at PRICE, as in: buy 1 10 at 300")
  expect parse("dance") fails :unknown_command
}

test "a name can't pass for the dealer, or carry control characters" {
  name = each("dealer", "DEALER", "a\u{1b}b", "*", "é", "a".repeat(17))
  expect parse("join {name}") fails :bad_name
}

test "no line makes the parser panic" (verb: Verb, arguments: List<List<u8>>) {
  _ = parse(concat([verb.name, " ", arguments.join(" ")])) catch _ { none }
}

test "an order's numbers have to be in range" {
  expect parse("sell #7 100 at 1000000") == :act(:order(PieceId(7), :sell, 100, 1_000_000))
  expect parse("buy 1 {each(-1, 0, 101)} at 5") fails :bad_order_count
  expect parse("buy 1 5 at {each(-1, 0, 1_000_001)}") fails :bad_price
}
