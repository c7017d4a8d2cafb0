// Tipping in a weighed portion. repeated_portions.tests has those that are sent again.
import tasks
import server/scenarios
import ../main {
  expect_fields, field, restart_after_power_loss, send, send_all, snapshot, with_server,
}

with scenarios

test "a test portion lands on top, survives a restart, and reacts only as time passes" {
  with_server(() => {
    status = send_all("before", ["NEW t start=20", "STIR t 100", "PORTION t 500"])
    expect status
      == "OK time=0 temp=20.000 forecast=22.500 limit=100.000 unreacted=500.000 "
        + "possible_layer=500.000 fed=500.000 stock=39500.000 removed=0.000 stirrer=100 "
        + "jacket=20.000 quenched_at=none auto=off feed=closed cause=command since=0"

    restart_after_power_loss()
    expect send("after", "STATUS t") == status
    expect_fields(send("after", "INSIDE t"), "layer=500.000 mixed=0.000 reacted=0.000")
    expect_fields(
      send("after", "RUN t TO 600"),
      "temp=20.135 unreacted=430.298 possible_layer=0.000 fed=500.000",
    )
  })
}

test "an open feed carries on beside a portion, with AUTO on or off" {
  is_auto = each(false, true)
  with_server(() => {
    _ = send_all("client", ["NEW u"])
    if is_auto { _ = send_all("client", ["AUTO u ON"]) }
    _ = send_all("client", ["STIR u 100", "FEED u 20", "RUN u TO 50"])
    expect_fields(
      send("client", "PORTION u 250.5"),
      "time=50 temp=60.866 forecast=66.195 unreacted=1065.615 fed=1250.500 feed=open rate=20.000",
    )
    expect_fields(send("client", "RUN u FOR 10"), "temp=61.308 unreacted=1168.930 fed=1450.500")
  })
}

test "the last of the drum completes the feed, and a milligram more is refused" {
  with_server(() => {
    _ = send_all("client", ["NEW v charge=1000", "STIR v 100", "FEED v 10", "RUN v TO 10"])
    expect send("client", "PORTION v 900.001").starts_with("ERR stock ")
    expect_fields(send("client", "STATUS v"), "fed=100.000 feed=open")
    expect_fields(
      send("client", "PORTION v 900"),
      "time=10 forecast=65.000 fed=1000.000 stock=0.000 feed=closed cause=complete since=10",
    )
    expect send("client", "PORTION v 0.001").starts_with("ERR complete ")
  })
}

test "a small charge goes in all at once, and the closed feed keeps its cause" {
  with_server(() => {
    expect_fields(
      send_all("client", ["NEW w charge=1000", "STIR w 100", "PORTION w 1e3"]),
      "stock=0.000 feed=closed cause=command since=0",
    )
    expect_fields(send("client", "RUN w FOR 3600 UNTIL 10"), "time=490 temp=61.256 unreacted=9.862")
  })
}

test "a quench destroys a portion, and no other goes in after it" {
  with_server(() => {
    _ = send_all("client", ["NEW x", "STIR x 100", "PORTION x 100", "QUENCH x"])
    expect_fields(send("client", "INSIDE x"), "layer=0.000 quenched=100.000")
    expect send("client", "PORTION x 1").starts_with("ERR quenched ")
    expect send("client", "PORTION x 50000").starts_with("ERR quenched ")
  })
}

test "bad requests for a portion change nothing, nor does one that would pass the limit" {
  with_server(() => {
    _ = send_all("client", ["NEW a start=20", "STIR a 100", "PORTION a 500", "RUN a TO 600"])
    before = snapshot("client")
    for request in ["PORTION a", "PORTION a 5 5"] {
      expect send("client", request).starts_with("ERR args ")
    }

    for grams in ["0", "-1", "0.0001", "10000000.001"] {
      expect send("client", "PORTION a {grams}").starts_with("ERR bad ")
    }

    expect send("client", "PORTION nobody 5").starts_with("ERR missing ")
    expect send("client", "PORTION a 39500").starts_with("ERR limit ")
    expect snapshot("client") == before
    expect_fields(send("client", "portion a 0.001"), "fed=500.001")
  })
}

// ## Clients acting at once

test "of portions that are sent at once, only as many go in as the stock and the limit allow" {
  (charge, refusal) = each((8_000, "ERR stock "), (40_000, "ERR limit "))
  with_server(() => {
    _ = send_all("owner", ["NEW a charge={charge}"])
    replies =
      simulate(only: [], () => tasks.map_index(3, i => send("client-{i}", "PORTION a 3000")))
    expect replies.count(reply => reply.starts_with(refusal)) == 1
    expect replies.map(reply => field(reply, "fed")).sorted()
      == ["(no fed)", "3000.000", "6000.000"]
    expect_fields(send("owner", "STATUS a"), "fed=6000.000")
  })
}

test "when one client tips in the last of the drum as another feeds, the charge isn't exceeded" {
  with_server(() => {
    _ = send_all("owner", ["NEW a charge=1000", "STIR a 100", "FEED a 10"])
    (portion, _) = simulate(
      only: [],
      () => tasks.all(() => send("x", "PORTION a 1000"), () => send("y", "RUN a FOR 1")),
    )
    expect portion.starts_with("OK ") or portion.starts_with("ERR stock ")
    expect_fields(
      send("owner", "STATUS a"),
      if portion.starts_with("OK ") { "fed=1000.000 cause=complete" } else { "fed=10.000" },
    )
  })
}
