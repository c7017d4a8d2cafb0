// How a refusal is worded, and what becomes of the requests behind it.
import server/scenarios { write_bytes }
import ../main { expect_fields, send, send_all, with_server }
import ../refusal { Refusal }

with scenarios

test "a batch's refusals are given word for word" {
  with_server(() => {
    _ = send_all("client", ["NEW r"])
    expect send("client", "FEED r 1") == "ERR stirrer the stirrer is stopped"
    expect send("client", "JACKET r 100.001") == "ERR hot the jacket can't be hotter than the limit"
    expect send("client", "PORTION r 8001")
      == "ERR limit with that feed, a cooling failure would pass the limit"

    _ = send_all("client", ["PORTION r 1"])
    expect send("client", "STIR r 31")
      == "ERR layer there may be an unmixed layer, so stir gently until it's gone"

    _ = send_all("client", ["STIR r 30", "JACKET r OFF"])
    expect send("client", "FEED r 1") == "ERR cooling the cooling has failed"
  })
}

// Other tests bring about `cut` and `down`, and test/run.py brings about `busy` and `full`.
test "the server hangs up after just the refusals that say so" {
  (request, refusal) = each(
    ("BOIL a", Refusal.unknown),
    ("LIST{" ".repeat(1_021)}", Refusal.long),
    ("STATUS", Refusal.args),
    ("STATUS A", Refusal.bad),
    ("NEW b start=100", Refusal.recipe),
    ("NEW a", Refusal.exists),
    ("STATUS b", Refusal.missing),
    ("PORTION a 1 AFTER 0", Refusal.fed),
    ("PORTION empty 1", Refusal.complete),
    ("PORTION a 40000", Refusal.stock),
    ("RUN a TO 0", Refusal.past),
    ("PORTION a 8000", Refusal.limit),
    ("FEED a 1", Refusal.stirrer),
    ("STIR a 31", Refusal.layer),
    ("FEED uncooled 1", Refusal.cooling),
    ("JACKET a 101", Refusal.hot),
    ("FEED ended 1", Refusal.quenched),
  )
  with_server(() => {
    _ = send_all("owner", ["NEW a", "PORTION a 1", "RUN a FOR 1", "NEW ended", "QUENCH ended"])
    _ = send_all("owner", ["NEW empty charge=1", "PORTION empty 1"])
    _ = send_all("owner", ["NEW uncooled", "STIR uncooled 100", "JACKET uncooled OFF"])
    reply = write_bytes("client", "{request}\n", 1s)
    expect reply.bytes() == refusal.line()
    expect reply.is_closed() == refusal.hangs_up
  })
}

test "a script goes on after a refusal" {
  with_server(() => {
    script = "NEW e start=20\nAUTO e 1\nSTIR e 100\nJACKET e 60\nFEED e 100\nRUN e TO 200\n"
    received = write_bytes("client", script, 10s).bytes().utf8_lossy()
    replies = received.lines()
    expect replies.map(reply => reply.starts_with("OK ")) == [true, false, true, true, true, true]
    expect replies[1].starts_with("ERR args ")
    expect_fields(replies[5], "time=200 quenched_at=150 auto=off")
  })
}
