// These tests run the real main on a simulated network, disk and clock.
import net
import tasks
import server/scenarios { kill, power_loss, send_sigterm, set_disk_fault, start, wait, write_bytes }
import ./protocol
import ./refusal { Refusal }
import ./report
import ./units

with scenarios

fn with_server(scenario: fn()) {
  scenarios.run(main, settings: ["--listen", "127.0.0.1:8090"], scenario)
}

// Sends a request on the named connection, which stays open. Returns the reply, which is empty if
// there wasn't one.
fn send(connection: Str, request: Str) -> Text {
  write_bytes(connection, "{request}\n", 10s).bytes().utf8_lossy().trim_end()
}

// Returns the value that follows `key=` in a reply.
fn field(reply: Str, key: Str) -> Text {
  word = reply.words().first_where(word => word.starts_with("{key}=")) else return "(no {key})"
  word.trim_prefix("{key}=")
}

// Expects a reply to be OK, and to have each of the `key=value` words in `fields`.
fn expect_fields(reply: Str, fields: Str) {
  expect reply.starts_with("OK ")
  for word in fields.words() {
    (key, _) = word.cut('=')
    expect "{key}={field(reply, key)}" == word
  }
}

// Sends requests that have to succeed, and returns the last reply.
fn send_all(connection: Str, requests: [Str]) -> Text {
  var reply = ""
  for request in requests {
    reply = send(connection, request)
    expect reply.starts_with("OK")
  }

  reply
}

test "a client feeds a vessel, and compares the estimate with what's inside" {
  with_server(() => {
    expect send("client", "NEW a")
      == "OK time=0 temp=60.000 forecast=60.000 limit=100.000 unreacted=0.000 possible_layer=0.000 "
        + "fed=0.000 stock=40000.000 removed=0.000 stirrer=0 jacket=60.000 quenched_at=none "
        + "auto=off feed=closed cause=command since=0"

    // Of the first second's 10 g, 79 mg react. Their 158 J don't yet move the thermometer.
    expect send_all("client", ["STIR a 100", "FEED a 10", "RUN a FOR 1"])
      == "OK time=1 temp=60.000 forecast=60.050 limit=100.000 unreacted=10.000 possible_layer=0.000 "
        + "fed=10.000 stock=39990.000 removed=0.000 stirrer=100 jacket=60.000 quenched_at=none "
        + "auto=off feed=open rate=10.000"
    expect send("client", "INSIDE a") == "OK layer=0.000 mixed=9.921 reacted=0.079 quenched=0.000"
  })
}

test "RUN TO is safe to repeat, and never goes back" {
  with_server(() => {
    first = send_all("client", ["NEW a", "STIR a 100", "FEED a 10", "RUN a TO 60"])
    expect field(first, "fed") == "600.000"
    expect send("client", "RUN a TO 60") == first
    expect send("client", "RUN a TO 59").starts_with("ERR past")
    expect send("client", "RUN a TO 86461").starts_with("ERR bad")
    expect field(send("client", "RUN a TO 86460"), "time") == "86460"
  })
}

test "when clients run one vessel at once, each second's feed is counted once" {
  with_server(() => {
    _ = send_all("owner", ["NEW a", "STIR a 100", "FEED a 1.001"])
    replies = simulate(only: [], () => tasks.map_index(3, i => send("client-{i}", "RUN a FOR 10")))
    expect replies.map(reply => field(reply, "fed")).sorted() == ["10.010", "20.020", "30.030"]
  })
}

test "a recipe survives a power failure" {
  with_server(() => {
    expect send("before", "NEW a heat=900").starts_with("OK")
    power_loss()
    start([])
    expect field(send("after", "RECIPE a"), "heat") == "900"
    expect send("after", "RECIPE b") == "ERR missing there's no such vessel"
  })
}

test "when two clients ask for the same name at once, only one gets it" {
  with_server(() => {
    replies = simulate(only: [], () => tasks.map_index(2, i => send("client-{i}", "NEW a")))
    expect replies.map(reply => reply.starts_with("ERR exists")).sorted() == [false, true]
  })
}

test "a blank line is skipped, and one that isn't a command closes the connection" {
  with_server(() => {
    reply = write_bytes("stranger", "\r\nHELLO\nNEW a\n", 1s)
    expect reply.bytes() == "ERR unknown there's no such command\n"
    expect reply.is_closed()
    expect send("client", "RECIPE a").starts_with("ERR missing")
  })
}

test "a line that's too long is refused" {
  with_server(() => {
    expect send("client", "NEW a{" ".repeat(1_020)}") == "ERR long a line may have 1024 bytes"
  })
}

test "a line may have 1,024 bytes, with either ending" {
  with_server(() => {
    expect send("client", "LIST{" ".repeat(1_020)}{each("", "\r")}") == "OK"
  })
}

test "a line that's cut off by a dropped connection doesn't run" {
  with_server(() => {
    before = send_all("owner", ["NEW a", "STIR a 100"])
    _ = write_bytes("dropped", "FEED a 10", 1s)  // The client meant 10.5, or 100.
    scenarios.close("dropped")
    wait(1s)
    expect send("owner", "STATUS a") == before
  })
}

// How a connection comes to an end while the client is still listening.
type Ending = sending_closed | silence | shutdown

// Sends a script, and returns the replies once the server has closed the connection.
fn pipe_in(script: [u8], ending: Ending = :sending_closed) -> List<Text> {
  socket = net.connect("127.0.0.1", scenarios.port)
  expect Net.write(socket, script) is :sent
  match ending {
    :sending_closed => Net.shutdown(socket)
    :silence => wait(31m)
    :shutdown => {
      wait(1s)
      send_sigterm()
      start([])
    }
  }

  var received = List<u8>()
  while Net.read(socket, edit received, 4_096) is :ok(_) {}
  received.utf8_lossy().lines().map(line => copy line)
}

const cut_reply = "ERR cut the last line had no newline, so it didn't run"

test "a script's unfinished last line gets ERR cut, and doesn't run" {
  with_server(() => {
    replies = pipe_in("NEW b\nQUENCH b")
    expect replies.size == 2 and replies[0].starts_with("OK ") and replies[1] == cut_reply
    expect_fields(send("client", "STATUS b"), "quenched_at=none")
    expect pipe_in("LIST\n{each("", "   ", " \t\r")}") == ["OK b"]
  })
}

type ScriptLine = run(has_cr: Bool) | refused | blank(spaces: Few)
type Script = List<ScriptLine> where it.size <= 6

test "wherever and however a script ends, each line that isn't blank gets one reply" (
  script: Script,
  lost_bytes: u8,
  ending: Ending,
) {
  whole = script
    .map(line => match line {
      :run(has_cr) => "RUN a FOR 10{if has_cr { "\r" } else { "" }}\n"
      :refused => "STIR a 101\n"
      :blank(spaces) => "{" ".repeat(spaces)}\n"
    })
    .join("")
  sent = whole.first_bytes(max(whole.size - Int(lost_bytes) % 16, 0))
  lines = sent.split('\n').list()

  with_server(() => {
    _ = send_all("owner", ["NEW a"])
    var expected = List<Text>(), time = 0
    for i, line in lines {
      if line.is_blank() { continue }
      if i == lines.size - 1 {
        expected.push(cut_reply)
      } else if line.starts_with("RUN") {
        time += 10
        expected.push("OK time={time} ")
      } else {
        expected.push("ERR bad ")
      }
    }

    replies = pipe_in(sent, ending)
    expect replies.size == expected.size
    for i, reply in replies { expect reply.starts_with(expected[i]) }
    expect_fields(send("later", "STATUS a"), "time={time}")
  })
}

test "an unfinished line gets ERR cut if it takes too long or the server stops, too" {
  with_server(() => {
    expect pipe_in("LIST\nNEW b", each(Ending.silence, Ending.shutdown)) == ["OK", cut_reply]
    expect send("later", "LIST") == "OK"
  })
}

test "a line may take 30 s to arrive, and no longer" {
  with_server(() => {
    _ = write_bytes("slow", "NEW ", 29s)
    expect send("slow", "a").starts_with("OK")

    _ = write_bytes("slow", "NEW ", 20s)
    expect write_bytes("slow", "b", 11s).is_closed()
    expect send("other", "LIST") == "OK a"
  })
}

test "a connection may be silent for 30 minutes, and no longer" {
  with_server(() => {
    expect send("quiet", "LIST") == "OK"
    wait(29m + 50s)
    expect not write_bytes("quiet", "", 1s).is_closed()
    expect write_bytes("quiet", "", 20s).is_closed()
  })
}

test "README.md's example runs as it's shown" {
  with_server(() => {
    _ = send_all("client", ["NEW a start=5", "STIR a 100", "FEED a 20"])
    slowed = send("client", "RUN a TO 900")
    expect slowed.starts_with("OK time=900 temp=6.226 forecast=92.842 ")
    expect slowed.ends_with(" feed=slowed rate=14.316")

    stopped = send("client", "RUN a TO 1500")
    expect stopped.starts_with("OK time=1500 temp=6.869 forecast=99.774 limit=100.000 ")
    expect field(stopped, "unreacted") == "18580.967"
    expect stopped.ends_with(" feed=closed cause=limit since=1469")
    expect send("client", "FEED a 500").starts_with("ERR limit")

    failed = send_all("client", ["JACKET a OFF", "RUN a FOR 3600"])
    expect failed.starts_with("OK time=5100 temp=99.773 forecast=99.774 ")
  })
}

test "a client sees a cold batch's feed slow and stop, and is refused more" {
  with_server(() => {
    slowed = send_all("client", ["NEW a start=0", "STIR a 100", "FEED a 50", "RUN a FOR 380"])
    expect field(slowed, "feed") == "slowed"

    stopped = send("client", "RUN a FOR 600")
    expect (field(stopped, "feed"), field(stopped, "cause")) == ("closed", "limit")
    expect send("client", "FEED a 10000").starts_with("ERR limit")
    expect send("client", "STATUS a") == stopped
  })
}

test "when one client opens the feed as another stops the stirrer, the feed ends up closed" {
  with_server(() => {
    _ = send_all("owner", ["NEW a", "STIR a 100"])
    _ = simulate(
      only: [],
      () => tasks.all(() => send("x", "FEED a 10"), () => send("y", "STIR a 0")),
    )
    status = send("owner", "RUN a FOR 60")
    expect (field(status, "feed"), field(status, "fed")) == ("closed", "0.000")
  })
}

test "a quench closes the feed for good, and accounts for the layer" {
  with_server(() => {
    _ = send_all("client", ["NEW a", "STIR a 1", "FEED a 10", "RUN a FOR 1"])
    status = send("client", "QUENCH a")
    expect status.ends_with("quenched_at=1 auto=off feed=closed cause=quench since=1")
    expect send("client", "INSIDE a") == "OK layer=0.000 mixed=0.000 reacted=0.000 quenched=10.000"
    expect send("client", "FEED a 1").starts_with("ERR quenched")

    again = send_all("client", ["STIR a 0", "RUN a FOR 9", "STIR a 100", "QUENCH a"])
    expect field(again, "quenched_at") == "1"
  })
}

test "vessels are listed, run apart, and can be dropped" {
  with_server(() => {
    expect send("client", "LIST") == "OK"
    _ = send_all("client", ["NEW b", "NEW a", "RUN b FOR 5"])
    expect send("client", "LIST") == "OK a b"
    expect field(send("client", "STATUS a"), "time") == "0"

    expect send("client", "DROP b") == "OK"
    expect send("client", "DROP b").starts_with("ERR missing")
    expect field(send("client", "NEW b"), "time") == "0"
    expect send("client", "HELP").starts_with("OK NEW name")
  })
}

// ## Unattended runs

test "UNTIL lets no time pass if it's met, and isn't met while the feed is open" {
  with_server(() => {
    expect_fields(send_all("client", ["NEW q", "RUN q FOR 50 UNTIL 0"]), "time=0")
    expect_fields(
      send("client", "SUMMARY q"),
      "max_temp=60.000 max_temp_at=0 max_unreacted=0.000 max_unreacted_at=0",
    )
    expect send("client", "RUN q TO 86401 UNTIL 0").starts_with("ERR bad")

    fed = send_all("client", ["STIR q 100", "FEED q 20", "RUN q FOR 50 UNTIL 40000"])
    expect_fields(fed, "time=50 unreacted=815.115 feed=open rate=20.000")
    expect send("client", "RUN q TO 10 UNTIL 5").starts_with("ERR past")

    _ = send_all("client", ["FEED q 0"])
    expect send("client", "RUN q TO 10 UNTIL 40000").starts_with("ERR past")
  })
}

test "a cold start runs from end to end, through a restart" {
  with_server(() => {
    _ = send_all("before", ["NEW d start=20", "AUTO d ON", "STIR d 100", "JACKET d 60"])
    waiting = send_all("before", ["FEED d 100", "RUN d TO 200"])
    expect waiting
      == "OK time=200 temp=46.866 forecast=100.000 limit=100.000 unreacted=10626.800 "
        + "possible_layer=0.000 fed=12677.960 stock=27322.040 removed=-6644080.000 stirrer=100 "
        + "jacket=60.000 quenched_at=none auto=on feed=waiting"

    power_loss()
    start([])
    expect send("after", "STATUS d") == waiting

    ended = send("after", "RUN d TO 20000 UNTIL 100")
    expect_fields(ended, "time=1314 temp=96.500 unreacted=84.886 fed=40000.000")
    expect_fields(ended, "removed=49230228.500 quenched_at=none")
    expect ended.ends_with(" feed=closed cause=complete since=1312")
    expect send("after", "RUN d TO 20000 UNTIL 100") == ended
    expect send("after", "SUMMARY d")
      == "OK from=0 max_temp=97.325 max_temp_at=338 max_forecast=100.000 max_forecast_at=150 "
        + "max_unreacted=11811.230 max_unreacted_at=138 waited=133 held_back=116"
  })
}

test "with the mode off, the same start is quenched, which ends its run" {
  with_server(() => {
    _ = send_all("client", ["NEW e start=20", "STIR e 100", "JACKET e 60", "FEED e 100"])
    expect_fields(
      send("client", "RUN e TO 20000 UNTIL 100"),
      "time=150 unreacted=0.000 quenched_at=150 auto=off feed=closed cause=quench since=150",
    )
    expect send("client", "SUMMARY e")
      == "OK from=0 max_temp=41.309 max_temp_at=150 max_forecast=99.886 max_forecast_at=149 "
        + "max_unreacted=11811.230 max_unreacted_at=138 waited=0 held_back=0"
  })
}

// Makes a cold vessel, and feeds it until the second when its feed starts to wait.
fn start_waiting(name: Str) {
  _ = send_all("client", ["NEW {name} start=5", "AUTO {name} ON", "STIR {name} 100"])
  status = send_all("client", ["FEED {name} 20", "RUN {name} TO 1469"])
  expect_fields(status, "forecast=99.992 fed=20019.558")
  expect status.ends_with(" auto=on feed=waiting")
}

test "a feed waits, and goes on" {
  with_server(() => {
    start_waiting("c")
    expect send("client", "FEED c 500").starts_with("ERR limit")
    expect_fields(send("client", "STATUS c"), "feed=waiting")

    expect_fields(
      send("client", "RUN c FOR 1"),
      "forecast=99.985 fed=20019.558 feed=slowed rate=2.000",
    )
    expect_fields(send("client", "RUN c FOR 1"), "fed=20021.558")
    expect_fields(
      send("client", "RUN c TO 80000 UNTIL 1000"),
      "time=55540 unreacted=999.955 feed=closed cause=complete since=14764",
    )
    expect_fields(
      send("client", "SUMMARY c"),
      "max_temp=7.000 max_temp_at=3524 waited=3304 held_back=0",
    )
  })
}

test "a stopped stirrer, AUTO OFF, a cooling failure and a rate that fits each end a wait" {
  with_server(() => {
    for name in ["f", "g", "h", "i"] { start_waiting(name) }

    expect_fields(send("client", "STIR f 0"), "feed=closed cause=stirrer since=1469")
    expect_fields(
      send_all("client", ["STIR f 30", "RUN f FOR 600"]),
      "fed=20019.558 feed=closed cause=stirrer since=1469",
    )

    expect_fields(send("client", "AUTO g OFF"), "auto=off feed=closed cause=limit since=1469")
    expect_fields(
      send_all("client", ["AUTO g ON", "RUN g FOR 600"]),
      "forecast=95.672 fed=20019.558 feed=closed cause=limit since=1469",
    )

    expect_fields(send("client", "JACKET h OFF"), "feed=closed cause=cooling since=1469")
    expect_fields(send("client", "RUN h FOR 3600"), "temp=99.991 forecast=99.992 quenched_at=none")

    expect_fields(send("client", "FEED i 10"), "feed=slowed rate=1.000")
  })
}

test "a waiting feed can be turned down, and goes on at its new rate" {
  with_server(() => {
    _ = send_all("client", ["NEW d start=20", "AUTO d ON", "STIR d 100", "JACKET d 60"])
    waiting = send_all("client", ["FEED d 100", "RUN d TO 200"])
    expect_fields(waiting, "forecast=100.000 feed=waiting")
    expect send("client", "FEED d 100.001").starts_with("ERR limit ")
    for rate in [100, 1] { expect send("client", "FEED d {rate}") == waiting }
    expect send("client", "FEED d 1.001").starts_with("ERR limit ")
    expect_fields(send("client", "RUN d TO 600"), "feed=open rate=1.000")
  })
}

test "a feed that's too fast to fit goes in as fast as is safe, and finishes" {
  with_server(() => {
    _ = send_all("client", ["NEW g start=20", "AUTO g ON", "STIR g 100", "JACKET g 60"])
    expect_fields(
      send_all("client", ["FEED g 10000", "RUN g TO 1"]),
      "forecast=70.150 fed=10000.000 feed=slowed rate=5970.000",
    )
    expect_fields(send("client", "RUN g TO 2"), "forecast=100.000 fed=15970.000 feed=waiting")

    ended = send("client", "RUN g TO 86400 UNTIL 100")
    expect_fields(ended, "stock=0.000 quenched_at=none feed=closed cause=complete")
    expect field(ended, "time").to_int() is some(time) and time < 1_700
  })
}

test "a dose is cut only with the mode on, and with a tenth of the margin to spare" {
  with_server(() => {
    _ = send_all("client", ["NEW h", "STIR h 100"])
    expect send("client", "FEED h 9000").starts_with("ERR limit ")
    expect_fields(send_all("client", ["AUTO h ON", "FEED h 9000"]), "feed=slowed rate=8000.000")
    expect_fields(send("client", "AUTO h OFF"), "feed=closed cause=limit since=0")

    _ = send_all("client", ["AUTO h ON", "FEED h 9000"])
    expect_fields(send("client", "PORTION h 7800"), "forecast=99.000 feed=slowed rate=200.000")
    expect_fields(send("client", "PORTION h 0.001"), "forecast=99.001 feed=waiting")
  })
}

test "when one client runs a waiting feed as another turns the mode off, one of them is first" {
  with_server(() => {
    start_waiting("c")
    _ = simulate(
      only: [],
      () => tasks.all(() => send("x", "RUN c FOR 1"), () => send("y", "AUTO c OFF")),
    )
    status = send("client", "STATUS c")
    expect status.ends_with("auto=off feed=closed cause=limit since=1469")
      or status.ends_with("auto=off feed=slowed rate=2.000")
  })
}

test "bad requests for the mode, a run's end or a summary change nothing" {
  with_server(() => {
    _ = send_all("client", ["NEW a", "STIR a 100", "FEED a 20", "RUN a FOR 50"])
    before = snapshot("client")
    for request in ["AUTO a MAYBE", "AUTO a", "RUN a FOR 5 UNTIL"] {
      expect send("client", request).starts_with("ERR args")
    }

    for request in ["RUN a FOR 5 UNTIL -1", "RUN a FOR 5 UNTIL 0.0001", "RUN a FOR 86401 UNTIL 5"] {
      expect send("client", request).starts_with("ERR bad")
    }

    for request in ["AUTO nobody ON", "SUMMARY nobody"] {
      expect send("client", request).starts_with("ERR missing")
    }

    expect snapshot("client") == before
    expect_fields(send("client", "auto a on"), "auto=on")
  })
}

// ## Portions

test "a test portion lands on top, survives a restart, and reacts only as time passes" {
  with_server(() => {
    status = send_all("before", ["NEW t start=20", "STIR t 100", "PORTION t 500"])
    expect status
      == "OK time=0 temp=20.000 forecast=22.500 limit=100.000 unreacted=500.000 "
        + "possible_layer=500.000 fed=500.000 stock=39500.000 removed=0.000 stirrer=100 "
        + "jacket=20.000 quenched_at=none auto=off feed=closed cause=command since=0"

    power_loss()
    start([])
    expect send("after", "STATUS t") == status
    expect_fields(send("after", "INSIDE t"), "layer=500.000 mixed=0.000 reacted=0.000")
    expect_fields(
      send("after", "RUN t TO 600"),
      "temp=20.135 unreacted=430.298 possible_layer=0.000 fed=500.000",
    )
  })
}

test "an open feed carries on beside a portion, with the mode on or off" {
  is_auto = each(false, true)
  with_server(() => {
    _ = send_all("client", ["NEW u"])
    if is_auto { _ = send_all("client", ["AUTO u ON"]) }
    _ = send_all("client", ["STIR u 100", "FEED u 20", "RUN u TO 50"])
    expect_fields(
      send("client", "PORTION u 250.5"),
      "time=50 temp=60.866 forecast=66.195 unreacted=1065.615 fed=1250.500 feed=open rate=20.000",
    )
    expect_fields(send("client", "RUN u FOR 10"), "temp=61.308 unreacted=1168.930 fed=1450.500")
  })
}

test "the last of the drum completes the feed, and a milligram more is refused" {
  with_server(() => {
    _ = send_all("client", ["NEW v charge=1000", "STIR v 100", "FEED v 10", "RUN v TO 10"])
    expect send("client", "PORTION v 900.001").starts_with("ERR stock ")
    expect_fields(send("client", "STATUS v"), "fed=100.000 feed=open")
    expect_fields(
      send("client", "PORTION v 900"),
      "time=10 forecast=65.000 fed=1000.000 stock=0.000 feed=closed cause=complete since=10",
    )
    expect send("client", "PORTION v 0.001").starts_with("ERR complete ")
  })
}

test "a small charge goes in all at once, and the closed feed keeps its cause" {
  with_server(() => {
    expect_fields(
      send_all("client", ["NEW w charge=1000", "STIR w 100", "PORTION w 1e3"]),
      "stock=0.000 feed=closed cause=command since=0",
    )
    expect_fields(send("client", "RUN w FOR 3600 UNTIL 10"), "time=490 temp=61.256 unreacted=9.862")
  })
}

test "a quench destroys a portion, and no other goes in after it" {
  with_server(() => {
    _ = send_all("client", ["NEW x", "STIR x 100", "PORTION x 100", "QUENCH x"])
    expect_fields(send("client", "INSIDE x"), "layer=0.000 quenched=100.000")
    expect send("client", "PORTION x 1").starts_with("ERR quenched ")
    expect send("client", "PORTION x 50000").starts_with("ERR quenched ")
  })
}

test "bad requests for a portion change nothing, nor does one that would pass the limit" {
  with_server(() => {
    _ = send_all("client", ["NEW a start=20", "STIR a 100", "PORTION a 500", "RUN a TO 600"])
    before = snapshot("client")
    for request in ["PORTION a", "PORTION a 5 5"] {
      expect send("client", request).starts_with("ERR args ")
    }

    for grams in ["0", "-1", "0.0001", "10000000.001"] {
      expect send("client", "PORTION a {grams}").starts_with("ERR bad ")
    }

    expect send("client", "PORTION nobody 5").starts_with("ERR missing ")
    expect send("client", "PORTION a 39500").starts_with("ERR limit ")
    expect snapshot("client") == before
    expect_fields(send("client", "portion a 0.001"), "fed=500.001")
  })
}

test "of portions that are sent at once, only as many go in as the stock and the limit allow" {
  (charge, refusal) = each((8_000, "ERR stock "), (40_000, "ERR limit "))
  with_server(() => {
    _ = send_all("owner", ["NEW a charge={charge}"])
    replies =
      simulate(only: [], () => tasks.map_index(3, i => send("client-{i}", "PORTION a 3000")))
    expect replies.count(reply => reply.starts_with(refusal)) == 1
    expect replies.map(reply => field(reply, "fed")).sorted()
      == ["(no fed)", "3000.000", "6000.000"]
    expect_fields(send("owner", "STATUS a"), "fed=6000.000")
  })
}

test "when one client tips in the last of the drum as another feeds, the charge isn't exceeded" {
  with_server(() => {
    _ = send_all("owner", ["NEW a charge=1000", "STIR a 100", "FEED a 10"])
    (portion, _) = simulate(
      only: [],
      () => tasks.all(() => send("x", "PORTION a 1000"), () => send("y", "RUN a FOR 1")),
    )
    expect portion.starts_with("OK ") or portion.starts_with("ERR stock ")
    expect_fields(
      send("owner", "STATUS a"),
      if portion.starts_with("OK ") { "fed=1000.000 cause=complete" } else { "fed=10.000" },
    )
  })
}

test "a portion with AFTER that's abandoned and sent again goes in once" {
  with_server(() => {
    _ = send_all("owner", ["NEW a", "STIR a 100"])
    set_disk_fault(:slow(2s))
    _ = write_bytes("abandoned", "RUN a TO 86400\nPORTION a 500 AFTER 0\n", 1s)
    scenarios.close("abandoned")
    again = send("again", "PORTION a 500 AFTER 0")
    expect again.starts_with("OK ") or again.starts_with("ERR fed ")

    wait(10s)
    set_disk_fault(:ok)
    expect_fields(send("owner", "STATUS a"), "time=86400 fed=500.000")

    power_loss()
    start([])
    expect send("later", "PORTION a 500 AFTER 0").starts_with("ERR fed ")
    expect_fields(send("later", "portion a 500 after 5e2"), "fed=1000.000")
    expect_fields(send("later", "PORTION a 500"), "fed=1500.000")
  })
}

test "ERR fed comes before a portion's other refusals" {
  with_server(() => {
    _ = send_all("client", ["NEW v charge=1000"])
    for (request, reply) in [
      ("PORTION v 1001 AFTER 0", "ERR stock "),
      ("PORTION v 1001 AFTER 0.001", "ERR fed "),
    ] {
      expect send("client", request).starts_with(reply)
    }

    expect_fields(send("client", "PORTION v 1000 AFTER 0"), "stock=0.000")
    for (request, reply) in [
      ("PORTION v 1000 AFTER 0", "ERR fed "),
      ("PORTION v 1 AFTER 1000", "ERR complete "),
      ("QUENCH v", "OK "),
      ("PORTION v 1 AFTER 1000", "ERR quenched "),
      ("PORTION v 1 AFTER 0", "ERR fed "),
      ("PORTION v 1 AFTER", "ERR args "),
      ("PORTION v 1 BEFORE 0", "ERR args "),
      ("PORTION v 1 AFTER -1", "ERR bad "),
      ("PORTION v 1 AFTER 0.0001", "ERR bad "),
      ("PORTION nobody 1 AFTER 0", "ERR missing "),
      ("NEW w", "OK "),
      ("PORTION w 8001 AFTER 0", "ERR limit "),
      ("PORTION w 8001 AFTER 1", "ERR fed "),
    ] {
      expect send("client", request).starts_with(reply)
    }
  })
}

// ## Small amounts

fn milligrams(reply: Str, key: Str) -> Int {
  units.read_thousandths(field(reply, key)) else panic("the reply has no such amount")
}

test "half of a 1 g portion reacts in a half-life, however that's run, and all of it in the end" {
  with_server(() => {
    for name in ["t", "u"] {
      _ = send_all("before", ["NEW {name} start=25", "STIR {name} 100", "PORTION {name} 1"])
    }

    inside = send_all("before", ["RUN t FOR 1800", "INSIDE t"])
    expect (milligrams(inside, "reacted") - 500).abs() <= 2

    for _ in 0..900 { _ = send_all("before", ["RUN u FOR 1"]) }
    power_loss()
    start([])
    for _ in 0..900 { _ = send_all("after", ["RUN u FOR 1"]) }
    expect send("after", "INSIDE u") == inside

    expect_fields(send_all("after", ["RUN t FOR 86400", "INSIDE t"]), "mixed=0.000 reacted=1.000")
  })
}

test "a very cold portion hardly reacts" {
  with_server(() => {
    _ = send_all("client", ["NEW c start=-50", "STIR c 100", "PORTION c 50", "RUN c FOR 50000"])
    expect (milligrams(send("client", "INSIDE c"), "reacted") - 1_429).abs() <= 2
  })
}

test "a cold batch on the bench builds up until its feed is stopped" {
  with_server(() => {
    _ = send_all("client", ["NEW s start=5 charge=40 capacity=400 cooling=2 mixing=0.1"])
    status = send_all("client", ["STIR s 100", "FEED s 0.02", "RUN s TO 7200"])
    expect_fields(status, "feed=closed cause=limit")
    expect (milligrams(status, "fed") - 20_031).abs() <= 5
  })
}

// ## Restarts and faults

// This passes through slowed feed, a layer, a cooling failure and a quench.
const experiment: List<Text> = [
  "STIR # 100",
  "FEED # 50.001",
  "RUN # FOR 380",
  "STIR # 0",
  "RUN # FOR 60",
  "STIR # 100",
  "JACKET # OFF",
  "RUN # FOR 60",
  "JACKET # 90",
  "RUN # FOR 600",
  "INSIDE #",
  "SUMMARY #",
]

test "an experiment that's restarted after every command matches one that never was" {
  with_server(() => {
    _ = send_all("client", ["NEW steady start=0", "NEW shaken start=0"])
    expected = experiment.map(request => send("client", request.replace("#", "steady")))
    expect expected[5].starts_with("ERR layer") and field(expected[10], "quenched") != "0.000"

    for i, request in experiment {
      expect send("client-{i}", request.replace("#", "shaken")) == expected[i]
      match i % 3 {
        0 => power_loss()
        1 => kill()
        else => send_sigterm()
      }

      wait(1m)  // No simulated time passes while the server is down.
      start([])
    }
  })
}

// This passes through a held-back jacket, a feed that waits and goes on, and a run that stops
// early.
test "an unattended run that's split up by restarts matches one that never was" {
  with_server(() => {
    for name in ["steady", "shaken"] {
      _ = send_all("client", ["NEW {name} start=20", "AUTO {name} ON", "STIR {name} 100"])
      _ = send_all("client", ["JACKET {name} 60", "FEED {name} 100"])
    }

    expected = ["RUN steady TO 20000 UNTIL 100", "SUMMARY steady"].map(line => send("client", line))
    var connection = "client"
    for time in [149, 150, 151, 200, 283, 1_312, 1_313] {
      expect_fields(send(connection, "RUN shaken TO {time} UNTIL 100"), "time={time}")
      power_loss()
      start([])
      connection = "after-{time}"
    }

    expect ["RUN shaken FOR 9 UNTIL 100", "SUMMARY shaken"].map(line => send(connection, line))
      == expected
  })
}

// This runs many times, each with a different fault: a crash, a power loss, a full disk or a failed
// sync, at each write and sync in turn.
test "whatever fails, a run is saved whole or not at all, and repeating it feeds nothing twice" {
  with_server(() => {
    before = send_all("writer", ["NEW a", "STIR a 100", "FEED a 1.001"])
    after = send_all("writer", ["NEW twin", "STIR twin 100", "FEED twin 1.001", "RUN twin TO 60"])
    reply = simulate(() => send("writer", "RUN a TO 60"))

    status = send("reader", "STATUS a")
    expect status == after or (status == before and not reply.starts_with("OK"))
    expect send("reader", "RUN a TO 60") == after
    expect field(after, "fed") == "60.060"
  })
}

// This holds only because the first request is over by then. One that's abandoned needs AFTER.
test "whatever fails, a portion that's repeated only if `fed` lacks it goes in once" {
  with_server(() => {
    _ = send_all("writer", ["NEW a", "STIR a 100"])
    after = send_all("writer", ["NEW twin", "STIR twin 100", "PORTION twin 1.001"])
    reply = simulate(() => send("writer", "PORTION a 1.001"))

    if field(send("reader", "RUN a FOR 0"), "fed") == "0.000" {
      expect not reply.starts_with("OK")
      _ = send_all("reader", ["PORTION a 1.001"])
    }

    power_loss()
    start([])
    expect send("later", "STATUS a") == after
  })
}

// What can become of a request before the client learns how it ended.
type Mishap =
  | abandoned(requests_ahead: Few)
  | sent_twice_at_once
  | disk_full
  | sync_fails
  | power_fails
  | killed

type Few = Int where 0 <= it <= 3
type Mishaps = List<Mishap> where it.size <= 5

// Sends a request through a mishap, on new connections whose names begin with `client`.
fn send_through(mishap: Mishap, client: Str, request: Str) {
  match mishap {
    :abandoned(ahead) => {
      set_disk_fault(:slow(1s), optional: true)
      _ = write_bytes(client, "{"RUN a FOR 1\n".repeat(ahead)}{request}\n", 200ms)
      scenarios.close(client)
    }
    :sent_twice_at_once => _ = tasks.map_index(2, i => send("{client}-{i}", request))
    :disk_full | :sync_fails => {
      set_disk_fault(if mishap is :disk_full { :full } else { :error }, optional: true)
      _ = send(client, request)
    }
    :power_fails | :killed => {
      set_disk_fault(:slow(1s), optional: true)
      _ = write_bytes(client, "{request}\n", 200ms)
      if mishap is :killed { kill() } else { power_loss() }
      set_disk_fault(:ok)
      start([])
    }
  }

  set_disk_fault(:ok)
}

test "however often and from wherever portions with AFTER are repeated, each goes in once" (
  first: Mishaps,
  second: Mishaps,
) {
  with_server(() => {
    _ = send_all("owner", ["NEW a", "STIR a 100"])
    requests = ["PORTION a 1.001 AFTER 0", "PORTION a 20 AFTER 1.001"]
    for n, mishaps in [first, second] {
      for i, mishap in mishaps { send_through(mishap, "client-{n}-{i}", requests[n]) }
      reply = send("last-{n}", requests[n])
      expect reply.starts_with("OK ") or reply.starts_with("ERR fed ")
    }

    wait(30s)  // Whatever was abandoned has its turn.
    power_loss()
    start([])
    for request in requests { expect send("later", request).starts_with("ERR fed ") }
    expect_fields(send("later", "STATUS a"), "fed=21.001")
  })
}

// A client that gets `ERR fed` stops repeating, so that mustn't rest on a save that then fails.
test "whatever fails, a portion with AFTER is in once if either copy got OK or ERR fed" {
  with_server(() => {
    _ = send_all("owner", ["NEW a", "STIR a 100"])
    request = "PORTION a 1.001 AFTER 0"
    replies = simulate(() => tasks.map_index(2, i => send("client-{i}", request)))
    expect replies.count(reply => reply.starts_with("OK ")) <= 1

    power_loss()
    start([])
    again = send("later", request)
    if replies.any(reply => reply.starts_with("OK ") or reply.starts_with("ERR fed ")) {
      expect again.starts_with("ERR fed ")
    }

    expect_fields(send("later", "STATUS a"), "fed=1.001")
  })
}

test "ERR fed isn't given for a portion that's still being saved" {
  with_server(() => {
    _ = send_all("writer", ["NEW a"])
    set_disk_fault(:slow(5s))
    for client in ["writer", "other"] {
      expect write_bytes(client, "PORTION a 5 AFTER 0\n", 1s).bytes().is_empty()
    }

    expect write_bytes("other", "", 10s).bytes().starts_with("ERR fed ")
  })
}

test "a portion that's still being saved isn't in STATUS, but a run of no seconds waits for it" {
  with_server(() => {
    _ = send_all("writer", ["NEW a"])
    set_disk_fault(:slow(2s))
    expect write_bytes("writer", "PORTION a 5\n", 1s).bytes().is_empty()
    expect_fields(send("reader", "STATUS a"), "fed=0.000")
    expect_fields(send("reader", "RUN a FOR 0"), "time=0 fed=5.000")
  })
}

// Everything that a client can learn about vessel `a`.
fn snapshot(connection: Str) -> List<Text> {
  ["LIST", "STATUS a", "SUMMARY a", "INSIDE a", "RECIPE a"].map(
    request => send(connection, request)
  )
}

fn start_feeding() {
  _ = send_all("writer", ["NEW a", "STIR a 100", "FEED a 50", "RUN a FOR 9"])
}

test "whatever fails, any other change is saved whole or not at all, and is if it was confirmed" {
  request = each(
    "FEED a 0",
    "STIR a 0",
    "JACKET a OFF",
    "QUENCH a",
    "AUTO a ON",
    "PORTION a 5",
    "DROP a",
    "NEW b",
  )
  with_server(() => {
    // A rehearsal shows what the request does when nothing fails.
    start_feeding()
    before = snapshot("writer")
    _ = send_all("writer", [request])
    after = snapshot("writer")
    expect after != before
    _ = ["DROP a", "DROP b"].map(drop => send("writer", drop))

    start_feeding()
    reply = simulate(() => send("writer", request))
    power_loss()
    start([])
    seen = snapshot("reader")
    expect seen == after or (seen == before and not reply.starts_with("OK"))
  })
}

type Order =
  | new
  | drop
  | status
  | summary
  | inside
  | feed(u16)
  | portion(u16)
  | stir(u8)
  | jacket(i8)
  | off
  | quench
  | auto(Bool)
  | run(u8)
  | run_until(u8, u16)

type Action = ask(is_first: Bool, order: Order) | lose_power
type Actions = List<Action> where it.size <= 24

fn request_for(name: Str, order: Order) -> Text {
  match order {
    :new => "NEW {name} start=0"
    :drop => "DROP {name}"
    :status => "STATUS {name}"
    :summary => "SUMMARY {name}"
    :inside => "INSIDE {name}"
    :feed(rate) => "FEED {name} {rate}"
    :portion(grams) => "PORTION {name} {Int(grams) + 1}"
    :stir(speed) => "STIR {name} {speed % 101}"
    :jacket(degrees) => "JACKET {name} {max(degrees, -50)}"
    :off => "JACKET {name} OFF"
    :quench => "QUENCH {name}"
    :auto(is_on) => "AUTO {name} {if is_on { "ON" } else { "OFF" }}"
    :run(seconds) => "RUN {name} FOR {seconds}"
    :run_until(seconds, grams) => "RUN {name} FOR {seconds} UNTIL {grams}"
  }
}

// What a server with no store and no network would put after "OK".
fn plain_reply(edit batches: Map<Text, Batch>, request: protocol.Request) -> Text fails Refusal {
  match request {
    :new(name, recipe) => {
      if batches.has(name) { fail Refusal.exists }
      batches[name] = Batch(recipe)
      " {report.status_line(batches[name])}"
    }
    :command(name, command) => {
      edit batch = batches.get(name) else fail Refusal.missing
      commands.apply(edit batch, command)
      " {report.status_line(batch)}"
    }
    :status(name) => " {report.status_line(batches.get(name) else fail Refusal.missing)}"
    :summary(name) =>
      " {report.summary_line((batches.get(name) else fail Refusal.missing).summary)}"
    :inside(name) => " {report.inside_line(batches.get(name) else fail Refusal.missing)}"
    :drop(name) => {
      _ = batches.swap_remove(name) else fail Refusal.missing
      ""
    }
    :recipe(_) | :list | :help => panic("no order asks for this")
  }
}

test "through any requests and power failures, the server agrees with a plain map" (
  actions: Actions,
) {
  with_server(() => {
    var batches = Map<Text, Batch>(), restarts = 0
    loading: List<Action> =
      [Order.new, :stir(100), :feed(200), :run(95)].map(order => Action.ask(true, order))
    for action in loading + actions {
      if action is :ask(is_first, order) {
        line = request_for(if is_first { "a" } else { "b" }, order)
        request = protocol.parse(line)
        expected = ("OK{plain_reply(edit batches, request)}") catch e {
          "ERR {e.name} {e.explanation}"
        }

        expect send("client-{restarts}", line) == expected
      } else {
        power_loss()
        start([])
        restarts += 1
      }

      for name, batch in batches {
        expect send("client-{restarts}", "STATUS {name}") == "OK {report.status_line(batch)}"
      }
    }
  })
}

test "a command that can't be saved isn't seen, and those sent after it don't run" {
  with_server(() => {
    before = send_all("writer", ["NEW a", "STIR a 100", "FEED a 10"])
    set_disk_fault(:full)
    reply = write_bytes("writer", "FEED a 0\nRUN a FOR 60\n", 10s)
    expect reply.bytes() == "ERR down the command may or may not have been saved\n"
    expect reply.is_closed()
    expect send("reader", "STATUS a") == before

    set_disk_fault(:ok)
    expect field(send("reader", "FEED a 0"), "feed") == "closed"
  })
}

test "of commands that are sent together, each is confirmed without waiting for the next" {
  with_server(() => {
    _ = send_all("writer", ["NEW a"])
    set_disk_fault(:slow(2s))
    first = write_bytes("writer", "RUN a FOR 1\nRUN a FOR 1\nRUN a FOR 1\n", 3s)
    expect first.bytes().utf8_lossy().lines().map(reply => field(reply, "time")) == ["1"]

    // So after a failure, only the command that was being saved is in doubt.
    power_loss()
    set_disk_fault(:ok)
    start([])
    expect field(send("reader", "STATUS a"), "time") is "1" | "2"
  })
}

test "a client that hasn't sent anything yet may be silent for as long" {
  with_server(() => {
    _ = write_bytes("new", "", 1s)
    wait(29m)
    expect send("new", "LIST") == "OK"
  })
}

// The second RUN TO has nothing of its own to save, but its OK rests on the first one's save.
test "nobody is shown a run, even by repeating it, until it's on disk" {
  request = each("RUN a TO 60", "STATUS a")
  with_server(() => {
    _ = send_all("writer", ["NEW a", "STIR a 100", "FEED a 10"])
    set_disk_fault(:slow(5s))
    _ = write_bytes("writer", "RUN a TO 60\n", 1s)
    early = write_bytes("other", "{request}\n", 1s).bytes().utf8_lossy()
    expect field(early, "time") == if request == "STATUS a" { "0" } else { "(no time)" }
  })
}
