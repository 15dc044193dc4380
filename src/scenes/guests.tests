// What a client can do before it has signed in, and how it's turned away.
import server/scenarios { write_bytes }
import ../main { join, send, with_server }

with scenarios

test "a guest can see the boulder that arrives as the yard opens" {
  with_server(() => { expect send("guest", "look 1").contains("#1 is 8x6x4") })
}

test "a guest can't act" {
  with_server(() => {
    _ = join("ann")
    expect send("guest", each("lamp 1 a1/1", "show 1 to ann", "appraise 1", "give 1 1 to ann"))
      .contains("! Sign in first")
  })
}

test "another player's key is refused, and ends the connection" {
  with_server(() => {
    _ = join("ann")
    forged = join("bo").replace("login bo", each("login ann", "login nobody"))
    reply = write_bytes("thief", "{forged}\nme\n", 2s)
    expect reply.bytes().ends_with("! That name and key don't match.\n")
    expect reply.is_closed()
  })
}

test "a line that isn't a command ends a stranger's connection, but not a player's" {
  with_server(() => {
    expect write_bytes("stranger", "EHLO there\njoin ann\n", 2s).is_closed()
    _ = join("ann")
    expect send("ann", "mee\nme") == "! That isn't a command. Try: help\nann has 10000 coins.\n"
    expect send("ann", "join bo") == "! You're signed in already.\n"
  })
}
