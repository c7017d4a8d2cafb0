// The saved vessels.
import server/saved_state
import server/store
import ./recipe { Recipe }
import ./refusal { Refusal }

const max_vessels = 10_000

const name_characters = ascii_set("abcdefghijklmnopqrstuvwxyz0123456789-_")
pub type Name = Text where 1 <= it.size <= 32 and it.bytes.all(byte => name_characters.has(byte))

pub type State { recipes: store.Table<Name, Recipe> = store.Table(max_rows: max_vessels) }

pub State is store.Tables

pub const database = saved_state.Database<State>.new()

pub State is saved_state.Stored {
  fn rules(_before: State, _after: State, edit _tx: saved_state.Tx) {}
}

pub fn State.recipe(self, name: Name) -> Recipe { @recipes.get(name) else fail Refusal.missing }

pub fn State.add(edit self, name: Name, recipe: Recipe) {
  if @recipes.has(name) { fail Refusal.exists }
  if @recipes.size() >= max_vessels { fail Refusal.full }
  @recipes.insert(name, recipe)
}
