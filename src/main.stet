// reactor --listen HOST:PORT [--data DIR]
//
// Simulates cooled, stirred vessels, which clients command over TCP. README.md has the protocol.
must only panic explicitly

import cli
import net
import system
import tasks
import server/listener
import server/saved_state
import ./batch { Batch }
import ./commands
import ./state { State, database }
import ./talk

// A vessel is changed only by a client's request, and only through the functions whose claims say
// what each request may do.
claim never uses saved_state.Database.change except [talk.respond]
claim never uses commands.apply except [State.apply]
claim never uses Batch.quench except [commands.apply]
claim never uses Batch.open_feed except [commands.apply]
claim never uses Batch.add_portion except [commands.apply]

// These would let a change succeed without being saved.
claim never uses saved_state.Tx.rollback
claim never uses saved_state.Tx.dry_run

data Options is cli.Cli {
  listen: net.Address,  // where clients connect
  data: cli.File?,      // the folder that holds the vessels (data by default)
}

fn serve(address: net.Address) {
  has_listened = listener.serve(
    address.host,
    address.port,
    talk.options,
    port => Console.line("listening on {address.line_with_port(port)}"),
    connection => talk.handle_connection(edit connection),
    talk.send_goodbye,
  )
  if not has_listened { tasks.quit(1) }
}

fn main() {
  system.private_file_modes()  // so that this machine's other users can't read what it saves
  options = cli.read<Options>("reactor")
  folder: Path = options.data?.path() else "data"
  with saved_state.Store = database.open_in(folder) {
    database.upkeep().run(() => serve(options.listen))
  }
}
