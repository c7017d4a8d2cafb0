// How a refusal is worded, and what becomes of the requests behind it.
import server/scenarios { write_bytes }
import ../main { expect_fields, send, send_all, with_server }

with scenarios

test "a batch's refusals are given word for word" {
  with_server(() => {
    _ = send_all("client", ["NEW r"])
    expect send("client", "FEED r 1") == "ERR stirrer the stirrer is stopped"
    expect send("client", "JACKET r 100.001") == "ERR hot the jacket can't be hotter than the limit"
    expect send("client", "PORTION r 8001")
      == "ERR limit with that feed, a cooling failure would pass the limit"

    _ = send_all("client", ["PORTION r 1"])
    expect send("client", "STIR r 31")
      == "ERR layer there may be an unmixed layer, so stir gently until it's gone"

    _ = send_all("client", ["STIR r 30", "JACKET r OFF"])
    expect send("client", "FEED r 1") == "ERR cooling the cooling has failed"
  })
}

test "a script goes on after a refusal" {
  with_server(() => {
    script = "NEW e start=20\nAUTO e 1\nSTIR e 100\nJACKET e 60\nFEED e 100\nRUN e TO 200\n"
    received = write_bytes("client", script, 10s).bytes().utf8_lossy()
    replies = received.lines()
    expect replies.map(reply => reply.starts_with("OK ")) == [true, false, true, true, true, true]
    expect replies[1].starts_with("ERR args ")
    expect_fields(replies[5], "time=200 quenched_at=150 auto=off")
  })
}
