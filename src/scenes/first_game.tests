// The game that README.md walks a newcomer through.
import server/scenarios { wait }
import ../main { join, send, with_server }

with scenarios

test "README.md's commands take a boulder to its payout, in a new yard or an older one" {
  (age, id) = each((0s, 1), (160s, 2), (310s, 9))
  with_server(() => {
    wait(age)
    _ = join("ann")
    expect send("ann", "yard").lines().any(row => {
      row.starts_with("#{id} ") and row.contains("8x6x4") and row.contains("vote closes")
    })

    expect send("ann", "lamp {id} c4/1").starts_with("You pay 100 for oil.")
    expect send("ann", "buy {id} 10 at 500").starts_with("#{id} ann buys 10 shares from dealer")
    expect send("ann", "saw {id} after column d") == "You vote to saw after column d.\n"

    wait(330s)
    expect send("ann", "").count("pays you") == 4
    expect send("ann", "me").count("for 10 shares.") == 4
  })
}
