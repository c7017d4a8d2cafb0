// The saved vessels.
import server/saved_state
import server/store
import ./batch { Batch }
import ./commands { Command, is_carried_out, must_refuse }
import ./recipe { Recipe }
import ./refusal { Refusal }

const max_vessels = 10_000

// The bytes that it takes to reply with every name, counting the copies that are made on the way.
pub const list_memory = 200 * max_vessels

const name_characters = ascii_set("abcdefghijklmnopqrstuvwxyz0123456789-_")
pub type Name = Text where 1 <= it.size <= 32 and it.bytes.all(byte => name_characters.has(byte))

pub type State { batches: store.Table<Name, Batch> = store.Table(max_rows: max_vessels) }

pub State is store.Tables

pub const database = saved_state.Database<State>.new()

pub State is saved_state.Stored {
  fn rules(before: State, after: State, edit tx: saved_state.Tx) {
    // A batch's own claims can't stop another batch, or an older copy, from being saved over it.
    keeps_history = after.batches.all_changes(before.batches, (_, earlier, later) => {
      if earlier is some(was) and later is some(now) { carries_on(was, now) } else { true }
    })

    kept_history = tx.keeps_rule("a vessel's history is never undone", keeps_history)
    proved require kept_history
  }
}

fn carries_on(was: Batch, now: Batch) -> Bool {
  now.recipe == was.recipe
    and now.time >= was.time
    and now.controller.fed >= was.controller.fed
    and now.vessel.reacted >= was.vessel.reacted
    and now.vessel.quenched >= was.vessel.quenched
    and now.summary.carries_on(was.summary)
    and (was.controller.quenched_at is none
      or now.controller.quenched_at == was.controller.quenched_at)
}

// Once a portion with AFTER has gone into a batch, it's refused by whatever that batch becomes.
pub proof fn portion_goes_in_once(command: Command, before: Batch, after: Batch, later: Batch) {
  require command is :portion(_, some(_)), not must_refuse(before, command)
  require is_carried_out(command, before, after), carries_on(after, later)
  claim must_refuse(later, command)
}

pub fn State.batch(self, name: Name) -> Batch {
  claim if succeeds { @batches.row(name) == result } else { @batches.row(name) is none }

  @batches.get(name) else fail Refusal.missing
}

// This and `apply` return the batch as they leave it.
pub fn State.add(edit self, name: Name, recipe: Recipe) -> Batch {
  claim fails == ((old @batches).row(name) is not none or (old @batches).size() >= 10_000)
  claim if succeeds { result == Batch(recipe) and @batches.row(name) == result }
  claim @batches.differs_only_at(old @batches, name)

  if @batches.has(name) { fail Refusal.exists }
  if @batches.size() >= max_vessels { fail Refusal.full }
  @batches.insert(name, Batch(recipe))
  @batch(name)
}

pub fn State.apply(edit self, name: Name, command: Command) -> Batch {
  // What's saved, and returned, is the named vessel after that command. No other is touched.
  claim if (old @batches).row(name) is some(was) {
    fails == must_refuse(was, command)
      and if succeeds {
        is_carried_out(command, was, result) and @batches.row(name) == result
      }
  } else {
    fails :missing
  }

  claim @batches.differs_only_at(old @batches, name)

  var batch = @batch(name)
  commands.apply(edit batch, command)
  @batches.put(name, batch)
  batch
}

pub fn State.remove(edit self, name: Name) {
  claim fails == ((old @batches).row(name) is none)
  claim @batches.row(name) is none and @batches.differs_only_at(old @batches, name)

  if not @batches.has(name) { fail Refusal.missing }
  @batches.remove(name)
}

pub fn State.names(self) -> List<Name> { @batches.all().keys() }
