// The rules that every change to the stored data has to follow.
part of state

pub State is saved_state.Stored {
  // These are proved for every change, including any that's added later. They also run after each
  // one, and nothing is saved if one is broken.
  fn rules(before: State, after: State, edit tx: saved_state.Tx) {
    tables_are_fixed = after.tables.all_old_rows(before.tables, _ => false)
    kept_tables = tx.keeps_rule("a damage table is never changed or removed", tables_are_fixed)
    proved require kept_tables

    commits_are_fixed = after.commits.all_old_rows(before.commits, _ => false)
    kept_commits = tx.keeps_rule("a revision is never changed or removed", commits_are_fixed)
    proved require kept_commits

    // A commit with a lower number would become part of the revisions after it.
    commits_go_last = after.commits.all_changes(before.commits, (key, _, _) => {
      key.1 == before.latest_revision(key.0) + 1
    })

    kept_order = tx.keeps_rule("a new revision follows its channel's latest", commits_go_last)
    proved require kept_order

    readings_are_kept = after.blocks.all_changes(before.blocks, (_, old_block, new_block) => {
      earlier = old_block else return true
      new_block is some(block) and block.keeps_all_of(earlier)
    })

    kept_readings = tx.keeps_rule("a raw reading is never changed or removed", readings_are_kept)
    proved require kept_readings

    // With another size, the saved blocks wouldn't be found.
    kept_size = tx.keeps_rule("the size of a block is fixed", after.block_size == before.block_size)
    proved require kept_size

    // Working each summary out again would nearly double the time of a load. So only this much is
    // tested as the server runs, and the rest is left to the proof of `is_valid`.
    are_paired = after.blocks.all_changes(before.blocks, (key, _, _) => after.has_pair(key))
      and after.summaries.all_changes(before.summaries, (key, _, _) => after.has_pair(key))
    tx.guard_rule("each block has a summary, which counts all of its readings", are_paired)

    if not tx.skips_proof {
      proved require if before.is_valid() { after.is_valid() and are_paired }
    }
  }
}

// **Saved summaries.** Each block is where a report looks for it, and has a summary that's true to
// its readings, and to any beside it that its despikes draw on. There are no other summaries.
pub spec fn State.is_valid(self) -> Bool {
  @block_size > 0 and every key: BlockKey { @is_valid_at(key) }
}

spec fn State.is_valid_at(self, key: BlockKey) -> Bool {
  block = @blocks.row(key) else return @summaries.row(key) is none
  @is_in_place(key, block)
    and @summaries.row(key) is some(summary)
    and summary.readings == block.readings.count(reading => reading is not none)
    and @bears_out(key.0, block.span(), summary)
}

spec fn State.is_in_place(self, key: BlockKey, block: Block) -> Bool {
  @block_size > 0
    and block.start == key.1
    and block.start % @block_size == 0
    and block.start < max_tick
    and block.readings.size == min(@block_size, max_tick - block.start)
}

// This much of `is_valid` also holds in the middle of a load.
pub spec fn State.has_blocks_in_place(self) -> Bool {
  @block_size > 0 and every key: BlockKey {
    if @blocks.row(key) is some(block) { @is_in_place(key, block) }
  }
}

spec fn State.bears_out(self, channel: Text, span: Period, summary: BlockSummary) -> Bool {
  opaque

  any excerpt: Block {
    @agrees_with(channel, excerpt, summary.plan.context_of(span))
      and summary.is_true_to(excerpt, span)
  }
}

pub spec fn State.agrees_with(self, channel: Text, excerpt: Block, period: Period) -> Bool {
  every tick in period.from..period.to { excerpt.reading_at(tick) == @reading_at(channel, tick) }
}

pub proof fn new_state_is_valid() { claim State {}.is_valid() }

fn State.has_pair(self, key: BlockKey) -> Bool {
  @blocks.get(key) is some(block)
    and @summaries.get(key) is some(summary)
    and summary.readings == block.readings.count(reading => reading is not none)
}
