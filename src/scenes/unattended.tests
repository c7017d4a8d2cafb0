// Unattended runs, with AUTO, UNTIL and SUMMARY.
import tasks
import server/scenarios
import ../main {
  expect_fields, field, restart_after_power_loss, send, send_all, snapshot, with_server,
}

with scenarios

test "UNTIL lets no time pass if it's met, and isn't met while the feed is open" {
  with_server(() => {
    expect_fields(send_all("client", ["NEW q", "RUN q FOR 50 UNTIL 0"]), "time=0")
    expect_fields(
      send("client", "SUMMARY q"),
      "max_temp=60.000 max_temp_at=0 max_unreacted=0.000 max_unreacted_at=0",
    )
    expect send("client", "RUN q TO 86401 UNTIL 0").starts_with("ERR bad")

    fed = send_all("client", ["STIR q 100", "FEED q 20", "RUN q FOR 50 UNTIL 40000"])
    expect_fields(fed, "time=50 unreacted=815.115 feed=open rate=20.000")
    expect send("client", "RUN q TO 10 UNTIL 5").starts_with("ERR past")

    _ = send_all("client", ["FEED q 0"])
    expect send("client", "RUN q TO 10 UNTIL 40000").starts_with("ERR past")
  })
}

test "bad requests for AUTO, a run's end or a summary change nothing" {
  with_server(() => {
    _ = send_all("client", ["NEW a", "STIR a 100", "FEED a 20", "RUN a FOR 50"])
    before = snapshot("client")
    for request in ["AUTO a MAYBE", "AUTO a", "RUN a FOR 5 UNTIL"] {
      expect send("client", request).starts_with("ERR args")
    }

    for request in ["RUN a FOR 5 UNTIL -1", "RUN a FOR 5 UNTIL 0.0001", "RUN a FOR 86401 UNTIL 5"] {
      expect send("client", request).starts_with("ERR bad")
    }

    for request in ["AUTO nobody ON", "SUMMARY nobody"] {
      expect send("client", request).starts_with("ERR missing")
    }

    expect snapshot("client") == before
    expect_fields(send("client", "auto a on"), "auto=on")
  })
}

// ## A cold start

// Makes a cold vessel that's warmed and fed at once. No time has passed yet.
fn set_up_cold_start(name: Str, rate: Int = 100, is_auto: Bool = true) {
  _ = send_all("client", ["NEW {name} start=20"])
  if is_auto { _ = send_all("client", ["AUTO {name} ON"]) }
  _ = send_all("client", ["STIR {name} 100", "JACKET {name} 60", "FEED {name} {rate}"])
}

test "a cold start runs from end to end, through a restart" {
  with_server(() => {
    set_up_cold_start("d")
    waiting = send("client", "RUN d TO 200")
    expect waiting
      == "OK time=200 temp=46.866 forecast=100.000 limit=100.000 unreacted=10626.800 "
        + "possible_layer=0.000 fed=12677.960 stock=27322.040 removed=-6644080.000 stirrer=100 "
        + "jacket=60.000 quenched_at=none auto=on feed=waiting"

    restart_after_power_loss()
    expect send("after", "STATUS d") == waiting

    ended = send("after", "RUN d TO 20000 UNTIL 100")
    expect_fields(ended, "time=1314 temp=96.500 unreacted=84.886 fed=40000.000")
    expect_fields(ended, "removed=49230228.500 quenched_at=none")
    expect ended.ends_with(" feed=closed cause=complete since=1312")
    expect send("after", "RUN d TO 20000 UNTIL 100") == ended
    expect send("after", "SUMMARY d")
      == "OK from=0 max_temp=97.325 max_temp_at=338 max_forecast=100.000 max_forecast_at=150 "
        + "max_unreacted=11811.230 max_unreacted_at=138 waited=133 held_back=116"
  })
}

test "with AUTO off, the same start is quenched, which ends its run" {
  with_server(() => {
    set_up_cold_start("e", is_auto: false)
    expect_fields(
      send("client", "RUN e TO 20000 UNTIL 100"),
      "time=150 unreacted=0.000 quenched_at=150 auto=off feed=closed cause=quench since=150",
    )
    expect send("client", "SUMMARY e")
      == "OK from=0 max_temp=41.309 max_temp_at=150 max_forecast=99.886 max_forecast_at=149 "
        + "max_unreacted=11811.230 max_unreacted_at=138 waited=0 held_back=0"
  })
}

test "AUTO OFF under a held-back jacket quenches a second later, which the summary doesn't show" {
  with_server(() => {
    set_up_cold_start("d")
    expect_fields(
      send_all("client", ["RUN d TO 200", "AUTO d OFF"]),
      "quenched_at=none feed=closed cause=limit since=200",
    )
    expect_fields(
      send("client", "RUN d FOR 1"),
      "temp=47.051 quenched_at=201 cause=limit since=200",
    )
    expect_fields(
      send("client", "SUMMARY d"),
      "max_forecast=100.000 max_forecast_at=150 waited=50 held_back=51",
    )
  })
}

// This passes through a held-back jacket, a feed that waits and goes on, and a run that stops
// early.
test "an unattended run that's split up by restarts matches one that never was" {
  with_server(() => {
    for name in ["steady", "shaken"] { set_up_cold_start(name) }

    expected = ["RUN steady TO 20000 UNTIL 100", "SUMMARY steady"].map(line => send("client", line))
    var connection = "client"
    for time in [149, 150, 151, 200, 283, 1_312, 1_313] {
      expect_fields(send(connection, "RUN shaken TO {time} UNTIL 100"), "time={time}")
      restart_after_power_loss()
      connection = "after-{time}"
    }

    expect ["RUN shaken FOR 9 UNTIL 100", "SUMMARY shaken"].map(line => send(connection, line))
      == expected
  })
}

// ## A feed that waits

// Makes a cold vessel, and feeds it until the second when its feed starts to wait.
fn start_waiting(name: Str) {
  _ = send_all("client", ["NEW {name} start=5", "AUTO {name} ON", "STIR {name} 100"])
  status = send_all("client", ["FEED {name} 20", "RUN {name} TO 1469"])
  expect_fields(status, "forecast=99.992 fed=20019.558")
  expect status.ends_with(" auto=on feed=waiting")
}

test "a feed waits, and goes on" {
  with_server(() => {
    start_waiting("c")
    expect send("client", "FEED c 500").starts_with("ERR limit")
    expect_fields(send("client", "STATUS c"), "feed=waiting")

    expect_fields(
      send("client", "RUN c FOR 1"),
      "forecast=99.985 fed=20019.558 feed=slowed rate=2.000",
    )
    expect_fields(send("client", "RUN c FOR 1"), "fed=20021.558")
    expect_fields(
      send("client", "RUN c TO 80000 UNTIL 1000"),
      "time=55540 unreacted=999.955 feed=closed cause=complete since=14764",
    )
    expect_fields(
      send("client", "SUMMARY c"),
      "max_temp=7.000 max_temp_at=3524 waited=3304 held_back=0",
    )
  })
}

test "a stopped stirrer, AUTO OFF, a cooling failure and a rate that fits each end a wait" {
  with_server(() => {
    for name in ["f", "g", "h", "i"] { start_waiting(name) }

    expect_fields(send("client", "STIR f 0"), "feed=closed cause=stirrer since=1469")
    expect_fields(
      send_all("client", ["STIR f 30", "RUN f FOR 600"]),
      "fed=20019.558 feed=closed cause=stirrer since=1469",
    )

    expect_fields(send("client", "AUTO g OFF"), "auto=off feed=closed cause=limit since=1469")
    expect_fields(
      send_all("client", ["AUTO g ON", "RUN g FOR 600"]),
      "forecast=95.672 fed=20019.558 feed=closed cause=limit since=1469",
    )

    expect_fields(send("client", "JACKET h OFF"), "feed=closed cause=cooling since=1469")
    expect_fields(send("client", "RUN h FOR 3600"), "temp=99.991 forecast=99.992 quenched_at=none")

    expect_fields(send("client", "FEED i 10"), "feed=slowed rate=1.000")
  })
}

test "a waiting feed can be turned down, and goes on at its new rate" {
  with_server(() => {
    set_up_cold_start("d")
    waiting = send("client", "RUN d TO 200")
    expect_fields(waiting, "forecast=100.000 feed=waiting")
    expect send("client", "FEED d 100.001").starts_with("ERR limit ")
    for rate in [100, 1] { expect send("client", "FEED d {rate}") == waiting }
    expect send("client", "FEED d 1.001").starts_with("ERR limit ")
    expect_fields(send("client", "RUN d TO 600"), "feed=open rate=1.000")
  })
}

test "when one client runs a waiting feed as another turns AUTO off, one of them is first" {
  with_server(() => {
    start_waiting("c")
    _ = simulate(
      only: [],
      () => tasks.all(() => send("x", "RUN c FOR 1"), () => send("y", "AUTO c OFF")),
    )
    status = send("client", "STATUS c")
    expect status.ends_with("auto=off feed=closed cause=limit since=1469")
      or status.ends_with("auto=off feed=slowed rate=2.000")
  })
}

// ## A dose that's cut

test "a feed that's too fast to fit goes in as fast as is safe, and finishes" {
  with_server(() => {
    set_up_cold_start("g", rate: 10_000)
    expect_fields(
      send("client", "RUN g TO 1"),
      "forecast=70.150 fed=10000.000 feed=slowed rate=5970.000",
    )
    expect_fields(send("client", "RUN g TO 2"), "forecast=100.000 fed=15970.000 feed=waiting")

    ended = send("client", "RUN g TO 86400 UNTIL 100")
    expect_fields(ended, "stock=0.000 quenched_at=none feed=closed cause=complete")
    expect field(ended, "time").to_int() is some(time) and time < 1_700
  })
}

test "a dose is cut only with AUTO on, and with a tenth of the margin to spare" {
  with_server(() => {
    _ = send_all("client", ["NEW h", "STIR h 100"])
    expect send("client", "FEED h 9000").starts_with("ERR limit ")
    expect_fields(send_all("client", ["AUTO h ON", "FEED h 9000"]), "feed=slowed rate=8000.000")
    expect_fields(send("client", "AUTO h OFF"), "feed=closed cause=limit since=0")

    _ = send_all("client", ["AUTO h ON", "FEED h 9000"])
    expect_fields(send("client", "PORTION h 7800"), "forecast=99.000 feed=slowed rate=200.000")
    expect_fields(send("client", "PORTION h 0.001"), "forecast=99.001 feed=waiting")
  })
}

test "a fast feed finishes under a hot jacket" {
  with_server(() => {
    _ = send_all("client", ["NEW w", "AUTO w ON", "STIR w 100", "JACKET w 89", "FEED w 3000"])
    expect_fields(
      send("client", "RUN w FOR 86400 UNTIL 1"),
      "time=4246 unreacted=0.902 fed=40000.000 feed=closed cause=complete since=4225",
    )
    expect_fields(
      send("client", "SUMMARY w"),
      "max_temp=99.531 max_temp_at=4231 waited=4063 held_back=86",
    )
  })
}

test "a feed that's turned down until it fits is no longer cut, and doesn't need AUTO" {
  with_server(() => {
    _ = send_all("client", ["NEW h", "AUTO h ON", "STIR h 100"])
    expect_fields(send("client", "FEED h 9000"), "feed=slowed rate=8000.000")
    expect_fields(send("client", "FEED h 8000"), "feed=open rate=8000.000")
    expect_fields(send("client", "AUTO h OFF"), "feed=open rate=8000.000")
    expect send("client", "FEED h 8000.001").starts_with("ERR limit ")
    expect_fields(send("client", "RUN h FOR 1"), "fed=8000.000 feed=closed cause=limit since=1")
  })
}
