// Making, listing and dropping vessels.
import tasks
import server/scenarios
import ../main { field, restart_after_power_loss, send, send_all, with_server }

with scenarios

test "vessels are listed, run apart, and can be dropped" {
  with_server(() => {
    expect send("client", "LIST") == "OK"
    _ = send_all("client", ["NEW b", "NEW a", "RUN b FOR 5"])
    expect send("client", "LIST") == "OK a b"
    expect field(send("client", "STATUS a"), "time") == "0"

    expect send("client", "DROP b") == "OK"
    expect send("client", "DROP b").starts_with("ERR missing")
    expect field(send("client", "NEW b"), "time") == "0"
    expect send("client", "HELP").starts_with("OK NEW name")
  })
}

test "when two clients ask for the same name at once, only one gets it" {
  with_server(() => {
    replies = simulate(only: [], () => tasks.map_index(2, i => send("client-{i}", "NEW a")))
    expect replies.map(reply => reply.starts_with("ERR exists")).sorted() == [false, true]
  })
}

test "a recipe survives a power failure" {
  with_server(() => {
    expect send("before", "NEW a heat=900").starts_with("OK")
    restart_after_power_loss()
    expect field(send("after", "RECIPE a"), "heat") == "900"
    expect send("after", "RECIPE b") == "ERR missing there's no such vessel"
  })
}
