// The saved vessels.
import server/saved_state
import server/store
import ./batch { Batch }
import ./commands { Command }
import ./recipe { Recipe }
import ./refusal { Refusal }

const max_vessels = 10_000

const name_characters = ascii_set("abcdefghijklmnopqrstuvwxyz0123456789-_")
pub type Name = Text where 1 <= it.size <= 32 and it.bytes.all(byte => name_characters.has(byte))

pub type State { batches: store.Table<Name, Batch> = store.Table(max_rows: max_vessels) }

pub State is store.Tables

pub const database = saved_state.Database<State>.new()

pub State is saved_state.Stored {
  fn rules(_before: State, _after: State, edit _tx: saved_state.Tx) {}
}

pub fn State.batch(self, name: Name) -> Batch { @batches.get(name) else fail Refusal.missing }

// This and `apply` return the batch as they leave it.
pub fn State.add(edit self, name: Name, recipe: Recipe) -> Batch {
  if @batches.has(name) { fail Refusal.exists }
  if @batches.size() >= max_vessels { fail Refusal.full }
  @batches.insert(name, Batch(recipe))
  @batch(name)
}

pub fn State.apply(edit self, name: Name, command: Command) -> Batch {
  edit batch = @batches.get_to_edit(name) else fail Refusal.missing
  commands.apply(edit batch, command)
  batch
}

pub fn State.remove(edit self, name: Name) {
  if not @batches.has(name) { fail Refusal.missing }
  @batches.remove(name)
}

pub fn State.names(self) -> List<Name> { @batches.all().keys() }
