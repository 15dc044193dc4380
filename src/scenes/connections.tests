// How a connection reads its lines, and when it ends.
import server/scenarios { checkpoint, send_sigterm, wait, write_bytes }
import ../main { is_closed, join, send, with_server }

with scenarios

// ## Telnet

const telnet_requests: List<u8> = [255, 251, 31, 255, 251, 32, 255, 253, 1, 255, 253, 3]

test "a telnet client's option requests are ignored, and never answered" {
  with_server(() => {
    greeting = send("guest", "")
    reply = write_bytes("ann", concat([telnet_requests, "join ann\r\n"]), 2s).bytes()
    expect reply.starts_with("{greeting}Welcome, ann.") and reply.is_ascii()

    for name in ["ann", "guest"] {
      expect write_bytes(name, concat([telnet_requests, "\r\n"]), 2s).bytes().is_empty()
      expect not is_closed(name)
    }

    stray = write_bytes("guest", concat([[255], "join bo\r\n"]), 2s)
    expect stray.bytes().starts_with("! That isn't a command.") and stray.is_closed()
  })
}

test "a line of one option request is blank, whatever its option and its ending" {
  with_server(() => {
    _ = send("guest", each("", "news on"))
    ending = each("\n", "\r\n")
    for code in 0..=255 {
      if code == 10 { continue }
      expect write_bytes("guest", concat([[255, 253, u8(code)], ending]), 10ms).bytes().is_empty()
    }

    expect send("guest", "join ann").starts_with("Welcome, ann.")
  })
}

test "option requests count toward a line's 1,024 bytes" {
  with_server(() => {
    size = each(1_024, 1_025)
    line = concat([telnet_requests, "join ann".pad_end(size - telnet_requests.size), "\r\n"])
    expect write_bytes("ann", line, 2s)
      .bytes()
      .contains(if size == 1_024 { "Welcome, ann." } else { "too long" })
  })
}

// ## Endings

test "a stalled line or a silent guest is dropped, even with the news on, but not a silent player" {
  with_server(() => {
    for name in ["ann", "bo"] { _ = join(name) }
    _ = send("guest", "news on")
    _ = write_bytes("bo", "buy 1", 1s)
    wait(130s)
    expect is_closed("bo") and not is_closed("guest")
    wait(8m)
    expect is_closed("guest") and not is_closed("ann")
  })
}

test "a shutdown tells an idle player, and doesn't wait for them" {
  with_server(() => {
    _ = join("ann")
    since = checkpoint()
    send_sigterm()
    expect since.exit_codes() == [0]
    expect checkpoint().at - since.at < 1000

    goodbye = write_bytes("ann", "", 1s)
    expect goodbye.bytes().utf8_lossy() == "! The yard is closing.\n" and goodbye.is_closed()
  })
}
