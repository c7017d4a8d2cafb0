// How lines are read, and how a connection ends.
import net
import server/scenarios { send_sigterm, start, wait, write_bytes }
import ../main { Few, expect_fields, send, send_all, with_server }

with scenarios

// ## Lines

test "a blank line is skipped, and one that isn't a command closes the connection" {
  with_server(() => {
    reply = write_bytes("stranger", "\r\nHELLO\nNEW a\n", 1s)
    expect reply.bytes() == "ERR unknown there's no such command\n"
    expect reply.is_closed()
    expect send("client", "RECIPE a").starts_with("ERR missing")
  })
}

test "a line that's too long is refused" {
  with_server(() => {
    expect send("client", "NEW a{" ".repeat(1_020)}") == "ERR long a line may have 1024 bytes"
  })
}

test "a line may have 1,024 bytes, with either ending" {
  with_server(() => {
    expect send("client", "LIST{" ".repeat(1_020)}{each("", "\r")}") == "OK"
  })
}

// ## Unfinished lines

test "a line that's cut off by a dropped connection doesn't run" {
  with_server(() => {
    before = send_all("owner", ["NEW a", "STIR a 100"])
    _ = write_bytes("dropped", "FEED a 10", 1s)  // The client meant 10.5, or 100.
    scenarios.close("dropped")
    wait(1s)
    expect send("owner", "STATUS a") == before
  })
}

// How a connection comes to an end while the client is still listening.
type Ending = sending_closed | silence | shutdown

// Sends a script, and returns the replies once the server has closed the connection.
fn pipe_in(script: [u8], ending: Ending = :sending_closed) -> List<Text> {
  socket = net.connect("127.0.0.1", scenarios.port)
  expect Net.write(socket, script) is :sent
  match ending {
    :sending_closed => Net.shutdown(socket)
    :silence => wait(31m)
    :shutdown => {
      wait(1s)
      send_sigterm()
      start([])
    }
  }

  var received = List<u8>()
  while Net.read(socket, edit received, 4_096) is :ok(_) {}
  received.utf8_lossy().lines().map(line => copy line)
}

const cut_reply = "ERR cut the last line had no newline, so it didn't run"

test "a script's unfinished last line gets ERR cut, and doesn't run" {
  with_server(() => {
    replies = pipe_in("NEW b\nQUENCH b")
    expect replies.size == 2 and replies[0].starts_with("OK ") and replies[1] == cut_reply
    expect_fields(send("client", "STATUS b"), "quenched_at=none")
    expect pipe_in("LIST\n{each("", "   ", " \t\r")}") == ["OK b"]
  })
}

type ScriptLine = run(has_cr: Bool) | refused | blank(spaces: Few)
type Script = List<ScriptLine> where it.size <= 6

test "wherever and however a script ends, each line that isn't blank gets one reply" (
  script: Script,
  lost_bytes: u8,
  ending: Ending,
) {
  whole = script
    .map(line => match line {
      :run(has_cr) => "RUN a FOR 10{if has_cr { "\r" } else { "" }}\n"
      :refused => "STIR a 101\n"
      :blank(spaces) => "{" ".repeat(spaces)}\n"
    })
    .join("")
  sent = whole.first_bytes(max(whole.size - Int(lost_bytes) % 16, 0))
  lines = sent.split('\n').list()

  with_server(() => {
    _ = send_all("owner", ["NEW a"])
    var expected = List<Text>(), time = 0
    for i, line in lines {
      if line.is_blank() { continue }
      if i == lines.size - 1 {
        expected.push(cut_reply)
      } else if line.starts_with("RUN") {
        time += 10
        expected.push("OK time={time} ")
      } else {
        expected.push("ERR bad ")
      }
    }

    replies = pipe_in(sent, ending)
    expect replies.size == expected.size
    for i, reply in replies { expect reply.starts_with(expected[i]) }
    expect_fields(send("later", "STATUS a"), "time={time}")
  })
}

test "an unfinished line gets ERR cut if it takes too long or the server stops, too" {
  with_server(() => {
    expect pipe_in("LIST\nNEW b", each(Ending.silence, Ending.shutdown)) == ["OK", cut_reply]
    expect send("later", "LIST") == "OK"
  })
}

// ## Slow and silent clients

test "a line may take 30 s to arrive, and no longer" {
  with_server(() => {
    _ = write_bytes("slow", "NEW ", 29s)
    expect send("slow", "a").starts_with("OK")

    _ = write_bytes("slow", "NEW ", 20s)
    expect write_bytes("slow", "b", 11s).is_closed()
    expect send("other", "LIST") == "OK a"
  })
}

test "a connection may be silent for 30 minutes, and no longer" {
  with_server(() => {
    expect send("quiet", "LIST") == "OK"
    wait(29m + 50s)
    expect not write_bytes("quiet", "", 1s).is_closed()
    expect write_bytes("quiet", "", 20s).is_closed()
  })
}

test "a client that hasn't sent anything yet may be silent for as long" {
  with_server(() => {
    _ = write_bytes("new", "", 1s)
    wait(29m)
    expect send("new", "LIST") == "OK"
  })
}
