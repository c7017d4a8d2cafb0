// These tests run the real main on a simulated network, disk and clock.
import tasks
import server/scenarios { power_loss, start, write_bytes }

with scenarios

fn with_server(scenario: fn()) {
  scenarios.run(main, settings: ["--listen", "127.0.0.1:8090"], scenario)
}

// Sends a request on the named connection, which stays open. Returns the reply, which is empty if
// there wasn't one.
fn send(connection: Str, request: Str) -> Text {
  write_bytes(connection, "{request}\n", 10s).bytes().utf8_lossy().trim_end()
}

// Returns the value that follows `key=` in a reply.
fn field(reply: Str, key: Str) -> Text {
  word = reply.words().first_where(word => word.starts_with("{key}=")) else return "(no {key})"
  word.trim_prefix("{key}=")
}

test "a recipe survives a power failure" {
  with_server(() => {
    expect send("before", "NEW a heat=900").starts_with("OK")
    power_loss()
    start([])
    expect field(send("after", "RECIPE a"), "heat") == "900"
    expect send("after", "RECIPE b") == "ERR missing there's no such vessel"
  })
}

test "when two clients ask for the same name at once, only one gets it" {
  with_server(() => {
    replies = simulate(only: [], () => tasks.map_index(2, i => send("client-{i}", "NEW a")))
    expect replies.map(reply => reply.starts_with("ERR exists")).sorted() == [false, true]
  })
}

test "a blank line is skipped, and one that isn't a command closes the connection" {
  with_server(() => {
    reply = write_bytes("stranger", "\r\nHELLO\nNEW a\n", 1s)
    expect reply.bytes() == "ERR unknown there's no such command\n"
    expect reply.is_closed()
    expect send("client", "RECIPE a").starts_with("ERR missing")
  })
}

test "a line that's too long is refused" {
  with_server(() => {
    expect send("client", "NEW a{" ".repeat(1_020)}") == "ERR long a line may have 1024 bytes"
  })
}
