// Most of these tests break a rule in `State.rules` on purpose, which the commands never do.
import ./damage { Row }
import ./helpers { commit_of, publish }

fn masking_commit() -> Commit { commit_of([:mask(Period { from: 0, to: 2 })]) }

// Returns whether the rules allow this edit to a State that has a table, a reading and a revision.
fn is_allowed(make_edit: fn(edit State) fails Rejection) -> Bool {
  var before = State.with_block_size(4)
  before.save_table("steel", DamageTable { rows: [Row { range: 1, damage: 1 }] })
  _ = before.load("deck", 1, [7])
  _ = before.publish("deck", 0, masking_commit())

  var after = copy before, tx = saved_state.fake_tx("", Moment.epoch())
  make_edit(edit after)
  saved_state.run_rules(before, after, edit tx)
  tx.broken_rule is none
}

// Edits the block, and leaves its summary as it was.
fn set_in_block(edit state: State, tick: Int, reading: Reading?) {
  expect state.blocks.update(("deck", 0), block => { block.readings[tick] = reading })
}

fn set_reading(edit state: State, tick: Int, reading: Reading?) {
  set_in_block(edit state, tick, reading)
  block = state.block("deck", state.block_span(0))
  state.summaries.put(("deck", 0), BlockSummary.of(block, block.span(), Plan {}))
}

test "a raw reading can be added, but not changed or removed" {
  expect is_allowed(state => set_reading(edit state, 2, 8))
  expect not is_allowed(state => set_reading(edit state, 1, 8))
  expect not is_allowed(state => set_reading(edit state, 1, none))
  expect not is_allowed(state => state.blocks.remove(("deck", 0)))
}

test "a block can't be saved without its summary, nor a summary without its block" {
  block = Block { start: 4, readings: [1, 2, 3, 4] }
  expect not is_allowed(state => state.blocks.put(("deck", 4), block))
  expect not is_allowed(
    state => state.summaries.put(("deck", 4), BlockSummary.of(block, block.span(), Plan {}))
  )
  expect not is_allowed(state => state.summaries.remove(("deck", 0)))
  expect not is_allowed(state => set_in_block(edit state, 2, 8))
  expect is_allowed(state => state.refresh_summaries(1))
}

test "a revision can't be changed or removed" {
  expect not is_allowed(state => {
    _ = state.commits.update(("deck", 1), commit => commit.corrections.clear())
  })

  expect not is_allowed(state => state.commits.remove(("deck", 1)))
}

test "a revision can only be added after its channel's latest" {
  expect is_allowed(state => state.commits.insert(("deck", 2), masking_commit()))
  expect is_allowed(state => state.commits.insert(("pier", 1), masking_commit()))
  expect not is_allowed(state => state.commits.insert(("deck", 0), masking_commit()))
  expect not is_allowed(state => state.commits.insert(("deck", 3), masking_commit()))
}

test "the size of a block can't be changed" {
  expect not is_allowed(state => { state.block_size = 8 })
}

test "a damage table can't be changed or removed" {
  expect not is_allowed(state => state.tables.put("steel", DamageTable {
    rows: [Row { range: 1, damage: 2 }],
  }))

  expect not is_allowed(state => state.tables.remove("steel"))
}

// ## Missed samples

test "a block in which every sample was missed isn't stored, and gets no summary" {
  outage: List<Reading?> = [none, 1, none, none, none, none, 2, none]
  expect is_allowed(state => { _ = state.load("deck", 2, outage) })

  var state = State.with_block_size(4)
  expect state.load("deck", 2, outage) == 2
  expect not state.blocks.has(("deck", 4)) and not state.summaries.has(("deck", 4))
  expect state.channel("deck") == Channel { span: Period { from: 3, to: 9 }, readings: 2 }
}

// ## Quotas

test "a full server refuses a new table or channel, but not one that it has" {
  table = DamageTable { rows: [Row { range: 1, damage: 1 }] }
  var state = State.with_block_size(2)
  for number in 0..10_000 {
    state.save_table("table{number}", table)
    _ = state.load("gauge{number}", 0, [7])
  }

  expect state.save_table("another", table) fails :quota
  expect state.load("another", 0, [7]) fails :quota
  expect state.load("another", 0, [none, 7]) fails :quota
  expect state.load("another", 0, [none]) == 0
  expect state.save_table("table0", table) succeeds
  expect state.load("gauge0", 1, [8]) == 1
}

test "a retraction needs no room in a channel, and frees none" {
  period = Period { from: 0, to: 3 }
  var state = State.with_block_size(4)
  _ = publish(edit state, List.filled(99_999, Correction.mask(period)))
  expect publish(edit state, [:retract(1), :mask(period)]) == 2
  expect publish(edit state, [:retract(2), :retract(100_001)]) == 3

  extra: Correction = each(
    :mask(period),
    :drift(corrections.Drift { period, first: 0, last: 1 }),
    :despike(Despike { period, threshold: 1, reach: 1 }),
  )
  expect publish(edit state, [extra]) fails :quota
  expect publish(edit state, [:retract(3), extra]) fails :quota
}
