// A telnet client may begin a line with some WILL, WON'T, DO or DON'T requests. Each is three
// bytes, of which the last names an option. They need no answer.

// `line` has lost its ending, which was a CR and an LF if it `had_crlf`.
pub fn skip_option_requests(line: [u8], had_crlf: Bool) -> [u8] {
  var rest = line
  while rest is [255, 251..=254, _, ..] { rest = rest[3..] }

  // Option 13 is the same byte as a CR, so just before an LF it's taken for part of the ending.
  if had_crlf and rest is [255, 251..=254] { rest[2..] } else { rest }
}
