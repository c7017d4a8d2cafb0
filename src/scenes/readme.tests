// Checks README.md's own text against the program.
import server/scenarios
import ../main { send, with_server }
import ../refusal { Refusal }

with scenarios

const readme: [u8] = embed "../../README.md"

// Whether `reply` is what's shown, where each "…" stands for any text.
fn is_shown_by(reply: Str, shown: Str) -> Bool {
  (start, later) = shown.cut_text("…")
  rest = reply.strip_prefix(start) else return false
  after_gap = later else return rest.is_empty()
  for skipped in 0..=rest.size {
    if is_shown_by(rest[skipped..], after_gap) { return true }
  }

  false
}

expect is_shown_by("OK a=1 b=2 c=3", each("OK a=1 b=2 c=3", "OK … b=2 …", "OK a=1 … c=3"))
expect not is_shown_by("OK a=1 b=2 c=3", each("OK a=1", "OK … b=2", "OK … b=2 … a=1 …"))

test "README.md's examples run as they're shown" {
  text = readme.utf8_lossy()
  lines = text.lines()
  with_server(() => {
    var requests = 0
    for i, line in lines {
      if line.starts_with("    OK") or line.starts_with("    ERR") {
        expect is_shown_by(send("client", lines[i - 1].trim()), line.trim())
        requests += 1
      }
    }

    expect requests == 22
  })
}

test "README.md lists every error word, and says which ones close the connection" {
  text = readme.utf8_lossy()
  refusal = each(Refusal.all)
  ending = if refusal.hangs_up { "| yes |" } else { "| no |" }
  expect text.lines().any(row => row.starts_with("| `{refusal.name}` |") and row.ends_with(ending))
}
