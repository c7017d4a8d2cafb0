// Handles one connection. A command gets its reply only once it's on disk, and a query sees only
// what's on disk.
import error
import net
import server/listener
import server/rules
import server/saved_state
import ./protocol { Request }
import ./refusal { Refusal, max_line_size }
import ./report
import ./state { State, database, list_memory }

pub const options: listener.Options = listener.Options {
  idle_timeout: 30m,  // People type these commands, and think between them.
  request_read_timeout: 30s,
  shutdown_timeout: 4s,
}

pub fn handle_connection(edit connection: listener.Connection) {
  loop {
    line = next_line(edit connection)
    if line.trim().is_empty() { continue }

    reply = answer(edit connection, line) catch Refusal(refusal) {
      if refusal.hangs_up { return connection.send(refusal.line()) }
      refusal.line()
    }

    connection.send(reply)
    connection.flush()  // If the next command has already arrived, this mustn't wait for its save.
  }
}

// Fails when the connection ends, after refusing a line that was left unfinished.
fn next_line(edit connection: listener.Connection) -> List<u8> {
  connection.mark_idle()  // A shutdown doesn't wait for a connection that is between requests.
  connection.read_line(max_line_size) catch reason {
    // No more of the line will be read, but the client may still be listening.
    if reason is :closed | :idle | :draining and not connection.buffered().trim().is_empty() {
      connection.send(Refusal.cut.line())
      connection.mark_idle()  // Otherwise a shutdown resets the connection, and replies are lost.
    }

    fail reason
  }
}

// Carries out a line's request, and returns its OK line.
fn answer(edit connection: listener.Connection, line: [u8]) -> Text {
  request = protocol.parse(line)

  // Every other reply is small. This one has to wait its turn when memory is short.
  if request is :list { connection.reserve_memory(list_memory) }

  reply = respond(request) catch error.Error(failure) {
    Log.line("can't save a change: {failure}")
    fail Refusal.down
  }

  "{reply}\n"
}

fn respond(request: Request) -> Text {
  // The only change that's made is the one that was asked for, and it's made once.
  claim before State.add(_, name, recipe) { request == :new(name, recipe) }
  claim before State.apply(_, name, command) { request == :command(name, command) }
  claim before State.remove(_, name) { request == :drop(name) }
  claim saved_state.Database.change.calls.size <= 1

  // A change is confirmed only once the store has saved it.
  claim if succeeds and request is :new(_, _) | :command(_, _) | :drop(_) {
    saved_state.Database.change returned _
  }

  // The store may run a change again, so each says for itself that it does its job just once.
  match request {
    :new(name, recipe) => {
      batch = database.change(rules.no_caller(), (state, _) => {
        claim State.add.calls.size == 1 and if succeeds { State.add returned _ }

        state.add(name, recipe)
      })

      "OK {report.status_line(batch)}"
    }
    :command(name, command) => {
      batch = database.change(rules.no_caller(), (state, _) => {
        claim State.apply.calls.size == 1 and if succeeds { State.apply returned _ }

        state.apply(name, command)
      })

      "OK {report.status_line(batch)}"
    }
    :status(name) => "OK {report.status_line(database.state().batch(name))}"
    :summary(name) => "OK {report.summary_line(database.state().batch(name).summary)}"
    :inside(name) => "OK {report.inside_line(database.state().batch(name))}"
    :recipe(name) => "OK {report.recipe_line(database.state().batch(name).recipe)}"
    :drop(name) => {
      database.change(rules.no_caller(), (state, _) => {
        claim State.remove.calls.size == 1 and if succeeds { State.remove returned _ }

        state.remove(name)
      })

      "OK"
    }
    :list => "OK{database.state().names().map(name => " {name}").join("")}"
    :help => "OK {protocol.usage()}"
  }
}

// The listener calls this just before it closes a connection.
pub fn send_goodbye(socket: net.Conn, reason: listener.EndReason) {
  match reason {
    :full => _ = Net.write(socket, Refusal.busy.line())
    :too_long => _ = Net.write(socket, Refusal.long.line())
    :draining | :idle | :stopped(_) | :closed | :aborted => {}
  }
}
