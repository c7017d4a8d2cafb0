// What's confirmed is on disk, through restarts and disk faults.
import server/scenarios { kill, power_loss, send_sigterm, set_disk_fault, start, wait, write_bytes }
import ../main {
  expect_fields, field, restart_after_power_loss, send, send_all, snapshot, with_server,
}

with scenarios

// ## Restarts

// This passes through slowed feed, a layer, a cooling failure and a quench.
const experiment: List<Text> = [
  "STIR # 100",
  "FEED # 50.001",
  "RUN # FOR 380",
  "STIR # 0",
  "RUN # FOR 60",
  "STIR # 100",
  "JACKET # OFF",
  "RUN # FOR 60",
  "JACKET # 90",
  "RUN # FOR 600",
  "INSIDE #",
  "SUMMARY #",
]

test "an experiment that's restarted after every command matches one that never was" {
  with_server(() => {
    _ = send_all("client", ["NEW steady start=0", "NEW shaken start=0"])
    expected = experiment.map(request => send("client", request.replace("#", "steady")))
    expect expected[5].starts_with("ERR layer") and field(expected[10], "quenched") != "0.000"

    for i, request in experiment {
      expect send("client-{i}", request.replace("#", "shaken")) == expected[i]
      match i % 3 {
        0 => power_loss()
        1 => kill()
        else => send_sigterm()
      }

      wait(1m)  // No simulated time passes while the server is down.
      start([])
    }
  })
}

// ## Any fault

// This runs many times, each with a different fault: a crash, a power loss, a full disk or a failed
// sync, at each write and sync in turn.
test "whatever fails, a run is saved whole or not at all, and repeating it feeds nothing twice" {
  with_server(() => {
    before = send_all("writer", ["NEW a", "STIR a 100", "FEED a 1.001"])
    after = send_all("writer", ["NEW twin", "STIR twin 100", "FEED twin 1.001", "RUN twin TO 60"])
    reply = simulate(() => send("writer", "RUN a TO 60"))

    status = send("reader", "STATUS a")
    expect status == after or (status == before and not reply.starts_with("OK"))
    expect send("reader", "RUN a TO 60") == after
    expect field(after, "fed") == "60.060"
  })
}

// This tests the store, and isn't a way to recover. A real client can't know that its request has
// ended, so it needs AFTER (see repeated_portions.tests).
test "whatever fails, a portion that a later command finds missing doesn't return at a restart" {
  with_server(() => {
    _ = send_all("writer", ["NEW a", "STIR a 100"])
    after = send_all("writer", ["NEW twin", "STIR twin 100", "PORTION twin 1.001"])
    reply = simulate(() => send("writer", "PORTION a 1.001"))

    // Either way the vessel should then hold one portion, as its twin does.
    if field(send("reader", "RUN a FOR 0"), "fed") == "0.000" {
      expect not reply.starts_with("OK")
      _ = send_all("reader", ["PORTION a 1.001"])
    }

    restart_after_power_loss()
    expect send("later", "STATUS a") == after
  })
}

fn start_feeding() {
  _ = send_all("writer", ["NEW a", "STIR a 100", "FEED a 50", "RUN a FOR 9"])
}

test "whatever fails, any other change is saved whole or not at all, and is if it was confirmed" {
  request = each(
    "FEED a 0",
    "STIR a 0",
    "JACKET a OFF",
    "QUENCH a",
    "AUTO a ON",
    "PORTION a 5",
    "DROP a",
    "NEW b",
  )
  with_server(() => {
    // A rehearsal shows what the request does when nothing fails.
    start_feeding()
    before = snapshot("writer")
    _ = send_all("writer", [request])
    after = snapshot("writer")
    expect after != before
    _ = ["DROP a", "DROP b"].map(drop => send("writer", drop))

    start_feeding()
    reply = simulate(() => send("writer", request))
    restart_after_power_loss()
    seen = snapshot("reader")
    expect seen == after or (seen == before and not reply.starts_with("OK"))
  })
}

// ## A full or slow disk

test "a command that can't be saved isn't seen, and those sent after it don't run" {
  with_server(() => {
    before = send_all("writer", ["NEW a", "STIR a 100", "FEED a 10"])
    set_disk_fault(:full)
    reply = write_bytes("writer", "FEED a 0\nRUN a FOR 60\n", 10s)
    expect reply.bytes() == "ERR down the command may or may not have been saved\n"
    expect reply.is_closed()
    expect send("reader", "STATUS a") == before

    set_disk_fault(:ok)
    expect field(send("reader", "FEED a 0"), "feed") == "closed"
  })
}

test "of commands that are sent together, each is confirmed without waiting for the next" {
  with_server(() => {
    _ = send_all("writer", ["NEW a"])
    set_disk_fault(:slow(2s))
    first = write_bytes("writer", "RUN a FOR 1\nRUN a FOR 1\nRUN a FOR 1\n", 3s)
    expect first.bytes().utf8_lossy().lines().map(reply => field(reply, "time")) == ["1"]

    // So after a failure, only the command that was being saved is in doubt.
    power_loss()
    set_disk_fault(:ok)
    start([])
    expect field(send("reader", "STATUS a"), "time") is "1" | "2"
  })
}

// The second RUN TO has nothing of its own to save, but its OK rests on the first one's save.
test "nobody is shown a run, even by repeating it, until it's on disk" {
  request = each("RUN a TO 60", "STATUS a")
  with_server(() => {
    _ = send_all("writer", ["NEW a", "STIR a 100", "FEED a 10"])
    set_disk_fault(:slow(5s))
    _ = write_bytes("writer", "RUN a TO 60\n", 1s)
    early = write_bytes("other", "{request}\n", 1s).bytes().utf8_lossy()
    expect field(early, "time") == if request == "STATUS a" { "0" } else { "(no time)" }
  })
}

test "a portion that's still being saved isn't in STATUS, but a run of no seconds waits for it" {
  with_server(() => {
    _ = send_all("writer", ["NEW a"])
    set_disk_fault(:slow(2s))
    expect write_bytes("writer", "PORTION a 5\n", 1s).bytes().is_empty()
    expect_fields(send("reader", "STATUS a"), "fed=0.000")
    expect_fields(send("reader", "RUN a FOR 0"), "time=0 fed=5.000")
  })
}
