// The helpers for the tests in scenes/, which run the real main on a simulated network, disk and
// clock. Each file there has one subject.
import server/scenarios { power_loss, start, write_bytes }

pub fn with_server(scenario: fn()) {
  scenarios.run(main, settings: ["--listen", "127.0.0.1:8090"], scenario)
}

// Whatever wasn't synced is lost, and so is every connection.
pub fn restart_after_power_loss() {
  power_loss()
  start([])
}

// Sends a request on the named connection, which stays open. Returns the reply, which is empty if
// there wasn't one.
pub fn send(connection: Str, request: Str) -> Text {
  write_bytes(connection, "{request}\n", 10s).bytes().utf8_lossy().trim_end()
}

// Sends requests that have to succeed, and returns the last reply.
pub fn send_all(connection: Str, requests: [Str]) -> Text {
  var reply = ""
  for request in requests {
    reply = send(connection, request)
    expect reply.starts_with("OK")
  }

  reply
}

// Returns the value that follows `key=` in a reply.
pub fn field(reply: Str, key: Str) -> Text {
  word = reply.words().first_where(word => word.starts_with("{key}=")) else return "(no {key})"
  word.trim_prefix("{key}=")
}

// Expects a reply to be OK, and to have each of the `key=value` words in `fields`.
pub fn expect_fields(reply: Str, fields: Str) {
  expect reply.starts_with("OK ")
  for word in fields.words() {
    (key, _) = word.cut('=')
    expect "{key}={field(reply, key)}" == word
  }
}

// Everything that a client can learn about vessel `a`.
pub fn snapshot(connection: Str) -> List<Text> {
  ["LIST", "STATUS a", "SUMMARY a", "INSIDE a", "RECIPE a"].map(
    request => send(connection, request)
  )
}

// A small count, for generated inputs.
pub type Few = Int where 0 <= it <= 3
