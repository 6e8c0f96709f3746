// The stored data, and the one way to change it. Its parts, in state/, each do one job with it.
part state/write_rules, state/corrected_record, state/despike_claims, state/lookups
part state/loads, state/revisions, state/upkeep, state/proofs

import server/marks
import server/rules
import server/saved_state
import server/store
import ./blocks { Block, Reading }
import ./corrections { Correction, despike_at, effect_at, Plan }
import ./damage { DamageTable }
import ./despikes { Despike, is_median, max_reach, values_in }
import ./period { max_tick, Period, Tick }
import ./rainflow { Point, Sample }
import ./rejection { Rejection }
import ./stretch { adjusted_sample, corrected_samples, readings_in, Stretch }
import ./summaries { BlockSummary }

const max_tables = 10_000

// One gauge's record. `span` runs from its first reading through its last.
pub data Channel { span: Period, readings: Int }

// What one commit published. A channel's revision n has the corrections of its first n commits, so
// revision 0 is the raw record.
pub data Commit { author: Text, time: Moment, note: Text, corrections: List<Correction> }

// A channel's name, and the first tick of a block.
pub type BlockKey = (Text, Int)

pub type State {
  block_size: Int = 8_192,  // Saved blocks rely on this, so it's saved with them.
  pub readonly tables: store.Table<Text, DamageTable> = store.Table(),
  pub readonly channels: store.Table<Text, Channel> = store.Table(),
  pub readonly commits: store.Table<(Text, Int), Commit> = store.Table(),
  blocks: store.Table<BlockKey, Block, store.OnDisk> = store.Table(),
  // There's a summary for each block.
  summaries: store.Table<BlockKey, BlockSummary, store.OnDisk> = store.Table(),
  // This is where each channel's summaries may be out of date.
  pub readonly stale: store.Table<Text, Period> = store.Table(),
}

pub State is store.Tables

// Tests use this, so that a short record has many blocks.
pub fn State.with_block_size(block_size: Int) -> State { State { block_size } }

pub const database = saved_state.Database<State>.new()

type Outcome<T: Copy + Owned> = accepted(T) | rejected(Rejection)

// Gives `apply` a copy of the State and the time, and waits until its edits are on disk. If it
// fails, they're discarded.
pub fn change<T: Copy + Owned>(
  apply: pure fn(edit State, Moment) -> T fails Rejection allowing marks.Rows,
) -> T {
  outcome = database.change(rules.no_caller(), (state, tx) => {
    value = apply(edit state, tx.now) catch reason {
      tx.rollback()
      return Outcome<T>.rejected(reason)
    }

    Outcome<T>.accepted(value)
  })

  match outcome {
    :accepted(value) => value
    :rejected(reason) => fail reason
  }
}

// ## Damage tables

pub fn State.damage_table(self, name: Str) -> DamageTable {
  @tables.get(name) else fail Rejection.no_table
}

// Saving the same table again does nothing, so a client can safely retry.
pub fn State.save_table(edit self, name: Str, table: DamageTable) {
  claim identical(self, State { ..old self, tables: @tables })

  if @tables.get(name) is some(saved) {
    if saved != table { fail Rejection.exists }
    return
  }

  if @tables.size() >= max_tables { fail Rejection.quota }
  @tables.insert(name, table)
}
