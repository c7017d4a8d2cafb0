// Feeding and running a batch by hand, with AUTO off.
import tasks
import server/scenarios
import ../main { field, send, send_all, with_server }

with scenarios

test "a client feeds a vessel, and compares the estimate with what's inside" {
  with_server(() => {
    expect send("client", "NEW a")
      == "OK time=0 temp=60.000 forecast=60.000 limit=100.000 unreacted=0.000 possible_layer=0.000 "
        + "fed=0.000 stock=40000.000 removed=0.000 stirrer=0 jacket=60.000 quenched_at=none "
        + "auto=off feed=closed cause=command since=0"

    // Of the first second's 10 g, 79 mg react. Their 158 J don't yet move the thermometer.
    expect send_all("client", ["STIR a 100", "FEED a 10", "RUN a FOR 1"])
      == "OK time=1 temp=60.000 forecast=60.050 limit=100.000 unreacted=10.000 possible_layer=0.000 "
        + "fed=10.000 stock=39990.000 removed=0.000 stirrer=100 jacket=60.000 quenched_at=none "
        + "auto=off feed=open rate=10.000"
    expect send("client", "INSIDE a") == "OK layer=0.000 mixed=9.921 reacted=0.079 quenched=0.000"
  })
}

test "a client sees a cold batch's feed slow and stop, and is refused more" {
  with_server(() => {
    slowed = send_all("client", ["NEW a start=0", "STIR a 100", "FEED a 50", "RUN a FOR 380"])
    expect field(slowed, "feed") == "slowed"

    stopped = send("client", "RUN a FOR 600")
    expect (field(stopped, "feed"), field(stopped, "cause")) == ("closed", "limit")
    expect send("client", "FEED a 10000").starts_with("ERR limit")
    expect send("client", "STATUS a") == stopped
  })
}

test "a quench closes the feed for good, and accounts for the layer" {
  with_server(() => {
    _ = send_all("client", ["NEW a", "STIR a 1", "FEED a 10", "RUN a FOR 1"])
    status = send("client", "QUENCH a")
    expect status.ends_with("quenched_at=1 auto=off feed=closed cause=quench since=1")
    expect send("client", "INSIDE a") == "OK layer=0.000 mixed=0.000 reacted=0.000 quenched=10.000"
    expect send("client", "FEED a 1").starts_with("ERR quenched")

    again = send_all("client", ["STIR a 0", "RUN a FOR 9", "STIR a 100", "QUENCH a"])
    expect field(again, "quenched_at") == "1"
  })
}

test "RUN TO is safe to repeat, and never goes back" {
  with_server(() => {
    first = send_all("client", ["NEW a", "STIR a 100", "FEED a 10", "RUN a TO 60"])
    expect field(first, "fed") == "600.000"
    expect send("client", "RUN a TO 60") == first
    expect send("client", "RUN a TO 59").starts_with("ERR past")
    expect send("client", "RUN a TO 86461").starts_with("ERR bad")
    expect field(send("client", "RUN a TO 86460"), "time") == "86460"
  })
}

// ## Clients acting at once

test "when clients run one vessel at once, each second's feed is counted once" {
  with_server(() => {
    _ = send_all("owner", ["NEW a", "STIR a 100", "FEED a 1.001"])
    replies = simulate(only: [], () => tasks.map_index(3, i => send("client-{i}", "RUN a FOR 10")))
    expect replies.map(reply => field(reply, "fed")).sorted() == ["10.010", "20.020", "30.030"]
  })
}

test "when one client opens the feed as another stops the stirrer, the feed ends up closed" {
  with_server(() => {
    _ = send_all("owner", ["NEW a", "STIR a 100"])
    _ = simulate(
      only: [],
      () => tasks.all(() => send("x", "FEED a 10"), () => send("y", "STIR a 0")),
    )
    status = send("owner", "RUN a FOR 60")
    expect (field(status, "feed"), field(status, "fed")) == ("closed", "0.000")
  })
}
