import ./protocol { Request, Verb }
import ./refusal { Refusal }

type OptionVerb = u8 where 251 <= it <= 254
type OptionCode = u8 where it != 10

// As a connection parses a line.
fn parse(line: [u8], had_crlf: Bool) -> Request? {
  protocol.parse(skip_option_requests(line, had_crlf))
}

fn outcome(line: [u8], had_crlf: Bool) -> (Request?, Refusal?) {
  (parse(line, had_crlf) catch reason { return (none, reason) }, none)
}

test "option requests at the start of a line change nothing" (
  requests: List<(OptionVerb, OptionCode)>,
  verb: Verb?,
  rest: List<u8>,
  had_crlf: Bool,
) {
  line = concat([verb?.name else "", rest])
  start = requests.flat_map(((option_verb, code)) => concat([[255, option_verb, code]]))
  expect outcome(start + line, had_crlf) == outcome(line, had_crlf)
}

test "other odd bytes aren't ignored, and nor is a request that's cut short or comes later" {
  had_crlf = each(false, true)
  starts: List<List<u8>> = [
    [255],
    [255, 255],
    [255, 250, 1],
    [255, 255, 1],
    [254, 251, 1],
    [32, 255, 251, 1],
  ]
  for start in starts {
    expect parse(concat([start, "quit"]), had_crlf) fails :unknown_command
  }

  expect parse([255, 251], had_crlf: false) fails :unknown_command
  expect parse(concat(["quit", [255, 251, 1]]), had_crlf) fails :unknown_command
}

test "a request whose option was taken for the CR at the end of its line is whole" {
  expect skip_option_requests([255, 251, 1, 255, 253], had_crlf: true).is_empty()
}
