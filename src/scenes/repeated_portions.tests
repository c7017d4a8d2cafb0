// A portion with AFTER goes in once, however often it's sent.
import tasks
import server/scenarios { kill, power_loss, set_disk_fault, start, wait, write_bytes }
import ../main { Few, expect_fields, restart_after_power_loss, send, send_all, with_server }

with scenarios

test "ERR fed comes before a portion's other refusals" {
  with_server(() => {
    _ = send_all("client", ["NEW v charge=1000"])
    for (request, reply) in [
      ("PORTION v 1001 AFTER 0", "ERR stock "),
      ("PORTION v 1001 AFTER 0.001", "ERR fed "),
    ] {
      expect send("client", request).starts_with(reply)
    }

    expect_fields(send("client", "PORTION v 1000 AFTER 0"), "stock=0.000")
    for (request, reply) in [
      ("PORTION v 1000 AFTER 0", "ERR fed "),
      ("PORTION v 1 AFTER 1000", "ERR complete "),
      ("QUENCH v", "OK "),
      ("PORTION v 1 AFTER 1000", "ERR quenched "),
      ("PORTION v 1 AFTER 0", "ERR fed "),
      ("PORTION v 1 AFTER", "ERR args "),
      ("PORTION v 1 BEFORE 0", "ERR args "),
      ("PORTION v 1 AFTER -1", "ERR bad "),
      ("PORTION v 1 AFTER 0.0001", "ERR bad "),
      ("PORTION nobody 1 AFTER 0", "ERR missing "),
      ("NEW w", "OK "),
      ("PORTION w 8001 AFTER 0", "ERR limit "),
      ("PORTION w 8001 AFTER 1", "ERR fed "),
    ] {
      expect send("client", request).starts_with(reply)
    }
  })
}

test "AFTER counts the feed, and a new batch starts again" {
  with_server(() => {
    _ = send_all("client", ["NEW f", "STIR f 100", "FEED f 1.001", "RUN f TO 10"])
    expect send("client", "PORTION f 5 AFTER 0").starts_with("ERR fed ")
    expect_fields(send("client", "PORTION f 5 AFTER 10.01"), "fed=15.010 feed=open rate=1.001")
    expect_fields(send_all("client", ["DROP f", "NEW f", "PORTION f 5 AFTER 0"]), "fed=5.000")
  })
}

test "a portion with AFTER that's abandoned and sent again goes in once" {
  with_server(() => {
    _ = send_all("owner", ["NEW a", "STIR a 100"])
    set_disk_fault(:slow(2s))
    _ = write_bytes("abandoned", "RUN a TO 86400\nPORTION a 500 AFTER 0\n", 1s)
    scenarios.close("abandoned")
    again = send("again", "PORTION a 500 AFTER 0")
    expect again.starts_with("OK ") or again.starts_with("ERR fed ")

    wait(10s)
    set_disk_fault(:ok)
    expect_fields(send("owner", "STATUS a"), "time=86400 fed=500.000")

    restart_after_power_loss()
    expect send("later", "PORTION a 500 AFTER 0").starts_with("ERR fed ")
    expect_fields(send("later", "portion a 500 after 5e2"), "fed=1000.000")
    expect_fields(send("later", "PORTION a 500"), "fed=1500.000")
  })
}

test "ERR fed isn't given for a portion that's still being saved" {
  with_server(() => {
    _ = send_all("writer", ["NEW a"])
    set_disk_fault(:slow(5s))
    for client in ["writer", "other"] {
      expect write_bytes(client, "PORTION a 5 AFTER 0\n", 1s).bytes().is_empty()
    }

    expect write_bytes("other", "", 10s).bytes().starts_with("ERR fed ")
  })
}

// A client that gets `ERR fed` stops repeating, so that mustn't rest on a save that then fails.
test "whatever fails, a portion with AFTER is in once if either copy got OK or ERR fed" {
  with_server(() => {
    _ = send_all("owner", ["NEW a", "STIR a 100"])
    request = "PORTION a 1.001 AFTER 0"
    replies = simulate(() => tasks.map_index(2, i => send("client-{i}", request)))
    expect replies.count(reply => reply.starts_with("OK ")) <= 1

    restart_after_power_loss()
    again = send("later", request)
    if replies.any(reply => reply.starts_with("OK ") or reply.starts_with("ERR fed ")) {
      expect again.starts_with("ERR fed ")
    }

    expect_fields(send("later", "STATUS a"), "fed=1.001")
  })
}

// ## Any mishaps

// What can become of a request before the client learns how it ended.
type Mishap =
  | abandoned(requests_ahead: Few)
  | sent_twice_at_once
  | disk_full
  | sync_fails
  | power_fails
  | killed

type Mishaps = List<Mishap> where it.size <= 5

// Sends a request through a mishap, on new connections whose names begin with `client`.
fn send_through(mishap: Mishap, client: Str, request: Str) {
  match mishap {
    :abandoned(ahead) => {
      set_disk_fault(:slow(1s), optional: true)
      _ = write_bytes(client, "{"RUN a FOR 1\n".repeat(ahead)}{request}\n", 200ms)
      scenarios.close(client)
    }
    :sent_twice_at_once => _ = tasks.map_index(2, i => send("{client}-{i}", request))
    :disk_full | :sync_fails => {
      set_disk_fault(if mishap is :disk_full { :full } else { :error }, optional: true)
      _ = send(client, request)
    }
    :power_fails | :killed => {
      set_disk_fault(:slow(1s), optional: true)
      _ = write_bytes(client, "{request}\n", 200ms)
      if mishap is :killed { kill() } else { power_loss() }
      set_disk_fault(:ok)
      start([])
    }
  }

  set_disk_fault(:ok)
}

test "however often and from wherever portions with AFTER are repeated, each goes in once" (
  first: Mishaps,
  second: Mishaps,
) {
  with_server(() => {
    _ = send_all("owner", ["NEW a", "STIR a 100"])
    requests = ["PORTION a 1.001 AFTER 0", "PORTION a 20 AFTER 1.001"]
    for n, mishaps in [first, second] {
      for i, mishap in mishaps { send_through(mishap, "client-{n}-{i}", requests[n]) }
      reply = send("last-{n}", requests[n])
      expect reply.starts_with("OK ") or reply.starts_with("ERR fed ")
    }

    wait(30s)  // Whatever was abandoned has its turn.
    restart_after_power_loss()
    for request in requests { expect send("later", request).starts_with("ERR fed ") }
    expect_fields(send("later", "STATUS a"), "fed=21.001")
  })
}
