// Who gets to see a boulder's stone, and for how long that's kept.
import tasks
import server/scenarios { set_disk_fault, stored_rows, wait }
import ../main { join, number_before, send, with_server }

with scenarios

test "each connection is shown what its own player may see, and no more" {
  with_server(() => {
    for name in ["ann", "bo"] { _ = join(name) }
    _ = send("guest", "news on")
    sealed = send("bo", "look 1")
    _ = send("ann", "lamp 1 a1/1")
    expect send("bo", "look 1") == sealed and send("guest", "look 1") == sealed
    expect send("ann", "look 1").count("?") < sealed.count("?")

    _ = send("ann", "buy 1 1 at 400")
    wait(6m)
    for name in ["ann", "bo", "guest"] {
      news = send(name, "")
      expect news.contains("goes to the carvers") and news.contains("layer 4") == (name == "ann")
    }
  })
}

test "an appraisal is its own player's, is heard by nobody else, and needs no disk" {
  with_server(() => {
    for name in ["ann", "bo"] { _ = join(name) }
    _ = send("ann", "lamp 1 a1/1")
    account = send("ann", "me")
    set_disk_fault(:error, optional: true)  // Nothing should run into it.
    replies = simulate(only: [], () => tasks.map(["ann", "bo"], name => send(name, "appraise 1")))
    expect number_before(replies[0], " of 192") > 0 and number_before(replies[1], " of 192") == 0
    expect send("ann", "me") == account and send("bo", "") == ""
  })
}

test "one boulder is no guide to the next" {
  with_server(() => {
    _ = send("guest", "news on")
    wait(9m)

    // Left to the foreman, each boulder's first cut is in the same place, and takes six strokes.
    strokes = send("guest", "").lines().filter(line => line.contains("/6 "))
    faces = strokes.map(line => "{line.cut_text("/6 ").1 else ""}")
    expect faces.size == 18 and Set.of(faces.chunks(6).map(cut => cut.join("\n"))).size == 3
  })
}

test "what was seen of a boulder is dropped once it has gone" {
  with_server(() => {
    for name in ["ann", "bo"] { _ = join(name) }
    _ = send("ann", "lamp 1 a1/1\nshow 1 to bo")
    wait(5m)
    expect stored_rows("notebooks").size == 2
    wait(1m)
    expect stored_rows("notebooks").is_empty()
  })
}
