// The stored data, and the rules that every change to it has to follow.
import server/rules
import server/saved_state
import server/store
import ./damage { DamageTable }
import ./rejection { Rejection }

const max_tables = 10_000

pub type State { pub readonly tables: store.Table<Text, DamageTable> = store.Table() }

pub State is store.Tables

pub const database = saved_state.Database<State>.new()

pub State is saved_state.Stored {
  // This runs after every change, and nothing is saved if a rule is broken.
  fn rules(before: State, after: State, edit tx: saved_state.Tx) {
    tables_are_fixed = after.tables.all_old_rows(before.tables, _ => false)
    tx.guard_rule("a damage table is never changed or removed", tables_are_fixed)
  }
}

type Outcome<T: Copy + Owned> = accepted(T) | rejected(Rejection)

// Runs `apply` on a copy of the State, and waits until its edits are on disk. If it fails, they're
// discarded.
pub fn change<T: Copy + Owned>(apply: pure fn(edit State) -> T fails Rejection uses nothing) -> T {
  outcome = database.change(rules.no_caller(), (state, tx) => {
    value = apply(edit state) catch reason {
      tx.rollback()
      return Outcome<T>.rejected(reason)
    }

    Outcome<T>.accepted(value)
  })

  match outcome {
    :accepted(value) => value
    :rejected(reason) => fail reason
  }
}

// ## Damage tables

pub fn State.damage_table(self, name: Str) -> DamageTable {
  @tables.get(name) else fail Rejection.no_table
}

// Saving the same table again does nothing, so a client can safely retry.
pub fn State.save_table(edit self, name: Str, table: DamageTable) {
  if @tables.get(name) is some(saved) {
    if saved != table { fail Rejection.exists }
    return
  }

  if @tables.size() >= max_tables { fail Rejection.quota }
  @tables.insert(name, table)
}
