// The reaction follows its half-life, however small the amount.
import server/scenarios
import ../main { expect_fields, field, restart_after_power_loss, send, send_all, with_server }
import ../units

with scenarios

// Returns a reply's amount of grams, in mg.
fn milligrams(reply: Str, key: Str) -> Int {
  units.read_thousandths(field(reply, key)) else panic("the reply has no such amount")
}

test "half of a 1 g portion reacts in a half-life, however that's run, and all of it in the end" {
  with_server(() => {
    for name in ["t", "u"] {
      _ = send_all("before", ["NEW {name} start=25", "STIR {name} 100", "PORTION {name} 1"])
    }

    inside = send_all("before", ["RUN t FOR 1800", "INSIDE t"])
    expect (milligrams(inside, "reacted") - 500).abs() <= 2

    for _ in 0..900 { _ = send_all("before", ["RUN u FOR 1"]) }
    restart_after_power_loss()
    for _ in 0..900 { _ = send_all("after", ["RUN u FOR 1"]) }
    expect send("after", "INSIDE u") == inside

    expect_fields(send_all("after", ["RUN t FOR 86400", "INSIDE t"]), "mixed=0.000 reacted=1.000")
  })
}

test "a very cold portion hardly reacts" {
  with_server(() => {
    _ = send_all("client", ["NEW c start=-50", "STIR c 100", "PORTION c 50", "RUN c FOR 50000"])
    expect (milligrams(send("client", "INSIDE c"), "reacted") - 1_429).abs() <= 2
  })
}

test "a cold batch on the bench builds up until its feed is stopped" {
  with_server(() => {
    _ = send_all("client", ["NEW s start=5 charge=40 capacity=400 cooling=2 mixing=0.1"])
    status = send_all("client", ["STIR s 100", "FEED s 0.02", "RUN s TO 7200"])
    expect_fields(status, "feed=closed cause=limit")
    expect (milligrams(status, "fed") - 20_031).abs() <= 5
  })
}

test "a milligram that's partly reacted outlasts a restart and a portion" {
  with_server(() => {
    _ = send_all("before", ["NEW m start=25", "STIR m 100", "PORTION m 0.001", "RUN m TO 2000"])
    restart_after_power_loss()
    _ = send_all("after", ["PORTION m 0.001"])
    expect_fields(send_all("after", ["RUN m TO 2298", "INSIDE m"]), "mixed=0.002 reacted=0.000")
    expect_fields(send_all("after", ["RUN m TO 2299", "INSIDE m"]), "mixed=0.001 reacted=0.001")
  })
}

test "the estimate keeps a portion whose heat is too little for the thermometer to show" {
  with_server(() => {
    _ = send_all("client", ["NEW z capacity=100000000 heat=100", "STIR z 100", "PORTION z 500"])
    expect_fields(
      send("client", "RUN z FOR 86400 UNTIL 1"),
      "time=86400 forecast=60.001 unreacted=500.000",
    )
    expect_fields(send("client", "INSIDE z"), "mixed=0.000 reacted=500.000")
  })
}
