test "case and spacing don't matter" {
  expect parse("  JOIN   Ann ") == :join("ann")
  expect parse(" ") is none
}

test "a command with the wrong arguments is answered with its form" {
  expect parse("login ann") fails :usage("login NAME KEY")
  expect parse("dance") fails :unknown_command
}

test "a name can't pass for the dealer, or carry control characters" {
  name = each("dealer", "DEALER", "a\u{1b}b", "*", "é", "a".repeat(17))
  expect parse("join {name}") fails :bad_name
}

test "no line makes the parser panic" (verb: Verb, arguments: List<List<u8>>) {
  _ = parse(concat([verb.name, " ", arguments.join(" ")])) catch _ { none }
}
