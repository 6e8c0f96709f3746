// The stored data, and the rules that every change to it has to follow.
part state_proofs, despike_claims

import server/marks
import server/rules
import server/saved_state
import server/store
import ./blocks { Block, Reading }
import ./corrections { Correction, despike_at, effect_at, Plan }
import ./damage { DamageTable }
import ./despikes { Despike, is_median, max_reach, values_in }
import ./period { max_tick, Period, Tick }
import ./rainflow { Point, Sample }
import ./rejection { Rejection }
import ./stretch { adjusted_sample, corrected_samples, readings_in, Stretch }
import ./summaries { BlockSummary }

const max_tables = 10_000
const max_channels = 10_000
const max_corrections = 100_000  // a channel's masks, drifts and despikes, even if retracted

// One gauge's record. `span` runs from its first reading through its last.
pub data Channel { span: Period, readings: Int }

// What one commit published. A channel's revision n has the corrections of its first n commits, so
// revision 0 is the raw record.
pub data Commit { author: Text, time: Moment, note: Text, corrections: List<Correction> }

// A channel's name, and the first tick of a block.
pub type BlockKey = (Text, Int)

pub type State {
  block_size: Int = 8_192,  // Saved blocks rely on this, so it's saved with them.
  pub readonly tables: store.Table<Text, DamageTable> = store.Table(),
  pub readonly channels: store.Table<Text, Channel> = store.Table(),
  pub readonly commits: store.Table<(Text, Int), Commit> = store.Table(),
  blocks: store.Table<BlockKey, Block, store.OnDisk> = store.Table(),
  // There's a summary for each block.
  summaries: store.Table<BlockKey, BlockSummary, store.OnDisk> = store.Table(),
  // This is where each channel's summaries may be out of date.
  pub readonly stale: store.Table<Text, Period> = store.Table(),
}

pub State is store.Tables

// Tests use this, so that a short record has many blocks.
pub fn State.with_block_size(block_size: Int) -> State { State { block_size } }

pub const database = saved_state.Database<State>.new()

pub State is saved_state.Stored {
  // These are proved for every change, including any that's added later. They also run after each
  // one, and nothing is saved if one is broken.
  fn rules(before: State, after: State, edit tx: saved_state.Tx) {
    tables_are_fixed = after.tables.all_old_rows(before.tables, _ => false)
    kept_tables = tx.keeps_rule("a damage table is never changed or removed", tables_are_fixed)
    proved require kept_tables

    commits_are_fixed = after.commits.all_old_rows(before.commits, _ => false)
    kept_commits = tx.keeps_rule("a revision is never changed or removed", commits_are_fixed)
    proved require kept_commits

    // A commit with a lower number would become part of the revisions after it.
    commits_go_last = after.commits.all_changes(before.commits, (key, _, _) => {
      key.1 == before.latest_revision(key.0) + 1
    })

    kept_order = tx.keeps_rule("a new revision follows its channel's latest", commits_go_last)
    proved require kept_order

    readings_are_kept = after.blocks.all_changes(before.blocks, (_, old_block, new_block) => {
      earlier = old_block else return true
      new_block is some(block) and block.keeps_all_of(earlier)
    })

    kept_readings = tx.keeps_rule("a raw reading is never changed or removed", readings_are_kept)
    proved require kept_readings

    // With another size, the saved blocks wouldn't be found.
    kept_size = tx.keeps_rule("the size of a block is fixed", after.block_size == before.block_size)
    proved require kept_size

    // Working each summary out again would nearly double the time of a load. So only this much is
    // tested as the server runs, and the rest is left to the proof of `is_valid`.
    are_paired = after.blocks.all_changes(before.blocks, (key, _, _) => after.has_pair(key))
      and after.summaries.all_changes(before.summaries, (key, _, _) => after.has_pair(key))
    tx.guard_rule("each block has a summary, which counts all of its readings", are_paired)

    if not tx.skips_proof {
      proved require if before.is_valid() { after.is_valid() and are_paired }
    }
  }
}

// **Saved summaries.** Each block is where a report looks for it, and has a summary that's true to
// its readings, and to any beside it that its despikes draw on. There are no other summaries.
pub spec fn State.is_valid(self) -> Bool {
  @block_size > 0 and every key: BlockKey { @is_valid_at(key) }
}

spec fn State.is_valid_at(self, key: BlockKey) -> Bool {
  block = @blocks.row(key) else return @summaries.row(key) is none
  @is_in_place(key, block)
    and @summaries.row(key) is some(summary)
    and summary.readings == block.readings.count(reading => reading is not none)
    and @bears_out(key.0, block.span(), summary)
}

spec fn State.is_in_place(self, key: BlockKey, block: Block) -> Bool {
  @block_size > 0
    and block.start == key.1
    and block.start % @block_size == 0
    and block.start < max_tick
    and block.readings.size == min(@block_size, max_tick - block.start)
}

// This much of `is_valid` also holds in the middle of a load.
pub spec fn State.has_blocks_in_place(self) -> Bool {
  @block_size > 0 and every key: BlockKey {
    if @blocks.row(key) is some(block) { @is_in_place(key, block) }
  }
}

spec fn State.bears_out(self, channel: Text, span: Period, summary: BlockSummary) -> Bool {
  opaque

  any excerpt: Block {
    @agrees_with(channel, excerpt, summary.plan.context_of(span))
      and summary.is_true_to(excerpt, span)
  }
}

pub spec fn State.agrees_with(self, channel: Text, excerpt: Block, period: Period) -> Bool {
  every tick in period.from..period.to { excerpt.reading_at(tick) == @reading_at(channel, tick) }
}

pub proof fn new_state_is_valid() { claim State {}.is_valid() }

fn State.has_pair(self, key: BlockKey) -> Bool {
  @blocks.get(key) is some(block)
    and @summaries.get(key) is some(summary)
    and summary.readings == block.readings.count(reading => reading is not none)
}

type Outcome<T: Copy + Owned> = accepted(T) | rejected(Rejection)

// Gives `apply` a copy of the State and the time, and waits until its edits are on disk. If it
// fails, they're discarded.
pub fn change<T: Copy + Owned>(
  apply: pure fn(edit State, Moment) -> T fails Rejection allowing marks.Rows,
) -> T {
  outcome = database.change(rules.no_caller(), (state, tx) => {
    value = apply(edit state, tx.now) catch reason {
      tx.rollback()
      return Outcome<T>.rejected(reason)
    }

    Outcome<T>.accepted(value)
  })

  match outcome {
    :accepted(value) => value
    :rejected(reason) => fail reason
  }
}

// ## Damage tables

pub fn State.damage_table(self, name: Str) -> DamageTable {
  @tables.get(name) else fail Rejection.no_table
}

// Saving the same table again does nothing, so a client can safely retry.
pub fn State.save_table(edit self, name: Str, table: DamageTable) {
  claim identical(self, State { ..old self, tables: @tables })

  if @tables.get(name) is some(saved) {
    if saved != table { fail Rejection.exists }
    return
  }

  if @tables.size() >= max_tables { fail Rejection.quota }
  @tables.insert(name, table)
}

// ## Readings

// The raw record, whichever blocks it's kept in.
pub spec fn State.reading_at(self, channel: Text, tick: Tick) -> Reading? {
  opaque

  (try @blocks.row((channel, @block_start(tick)))).reading_at(tick)
}

pub spec fn State.readings_in(self, channel: Text, from: Tick, to: Tick) -> Int {
  range_list(from, to).count(tick => @reading_at(channel, tick) is not none)
}

// A reading as the masks and drifts leave it. Outside the range of ticks there's only a gap.
pub spec fn State.adjusted_at(self, channel: Text, log: [Correction], tick: Int) -> Sample {
  if not (0 <= tick < max_tick) { return none }
  adjusted_sample(@reading_at(channel, tick), tick, effect_at(log, tick))
}

// What a despike changes that to, if anything.
pub spec fn State.repair_at(self, channel: Text, log: [Correction], tick: Tick) -> Point? {
  opaque

  claim if result is some(point) {
    point.tick == tick and @adjusted_at(channel, log, tick) is not none
  }

  despike = try despike_at(log, tick)
  despike.repair_of(@window(channel, log, tick - despike.reach, tick + despike.reach + 1))
}

// Written as a `map`, this stops the prover from accepting a report's `proof_only` record.
spec fn State.window(self, channel: Text, log: [Correction], from: Int, to: Int) -> [Sample] {
  decreases to - from

  claim result.size == max(to - from, 0)
  claim every i, sample in result { sample == @adjusted_at(channel, log, from + i) }

  if to <= from { return [] }
  @window(channel, log, from, to - 1) + [@adjusted_at(channel, log, to - 1)]
}

// What's counted at one tick, after these corrections.
pub spec fn State.sample_at(self, channel: Text, log: [Correction], tick: Tick) -> Sample {
  @repair_at(channel, log, tick) else @adjusted_at(channel, log, tick)
}

pub spec fn State.samples_in(
  self,
  channel: Text,
  log: [Correction],
  from: Tick,
  to: Tick,
) -> [Sample] {
  range_list(from, to).map(tick => @sample_at(channel, log, tick))
}

pub spec fn State.repairs_in(
  self,
  channel: Text,
  log: [Correction],
  from: Tick,
  to: Tick,
) -> [Point] {
  range_list(from, to).filter_map(tick => @repair_at(channel, log, tick))
}

pub spec fn State.block_start(self, tick: Tick) -> Tick {
  opaque

  claim result <= tick

  if @block_size > 0 { tick - tick % @block_size } else { 0 }
}

// Whether these are the ticks of one block.
pub spec fn State.is_span(self, span: Period) -> Bool {
  @block_size > 0
    and span.from % @block_size == 0
    and span.to == min(span.from + @block_size, max_tick)
}

pub fn State.channel(self, name: Str) -> Channel {
  @channels.get(name) else fail Rejection.no_channel
}

// Returns the ticks of the block that has this one.
pub fn State.block_span(self, tick: Tick) -> Period {
  claim if @block_size > 0 { @is_span(result) and result.from == @block_start(tick) }

  from = tick - tick % @block_size
  Period { from, to: min(from + @block_size, max_tick) }
}

pub fn State.blocks_in(
  self,
  channel: Str,
  period: Period,
) -> store.Iter<BlockKey, Block, store.OnDisk> {
  @blocks.all().from((channel, @block_span(period.from).from)).before((channel, period.to))
}

pub fn State.summaries_in(
  self,
  channel: Str,
  period: Period,
) -> store.Iter<BlockKey, BlockSummary, store.OnDisk> {
  @summaries.all().from((channel, @block_span(period.from).from)).before((channel, period.to))
}

// Returns as much of a period, from its start, as has at most this many stored blocks.
pub fn State.first_blocks(self, channel: Str, period: Period, count: Int) -> Period {
  next = @summaries_in(channel, period).limit(count + 1).keys().get(count) else return period
  Period { from: period.from, to: next.1 }
}

pub fn State.count_readings(self, channel: Str, period: Period) -> Int {
  var count = 0
  for row in @summaries_in(channel, period) {
    span = @block_span(row.key().1)
    part = span.shared_with(period)
    count += if part == span {
      row.value().readings
    } else {
      @block(channel, span).readings_for(part).count(reading => reading is not none)
    }
  }

  count
}

pub fn State.block(self, channel: Str, span: Period) -> Block {
  claim if @has_blocks_in_place() and @is_span(span) {
    result.start == span.from
      and result.readings.size == span.size()
      and every tick in span.from..span.to { result.reading_at(tick) == @reading_at(channel, tick) }
  }

  @blocks.get((channel, span.from)) else Block.empty(span)
}

// Returns a period's readings, whichever blocks they're in.
pub fn State.excerpt(self, channel: Str, period: Period) -> Block {
  claim if @has_blocks_in_place() { @agrees_with(channel, result, period) }

  var readings = List<Reading?>(), tick = period.from
  while tick < period.to {
    invariant period.from <= tick <= period.to and readings.size == tick - period.from
    invariant if @has_blocks_in_place() {
      every i, reading in readings { reading == @reading_at(channel, period.from + i) }
    }

    span = @block_span(tick)
    part = span.shared_with(period)
    readings.extend(@block(channel, span).readings_for(part))
    tick = part.to
  }

  Block { start: period.from, readings }
}

// Corrects part of a block. `log` is what the plan was made from.
pub fn State.stretch(
  self,
  channel: Str,
  part: Period,
  plan: Plan,
  log: ProofOnly<List<Correction>>,
) -> Stretch {
  proved require plan.is_in_order()
  claim result.readings - result.masked == result.samples.count(sample => sample is not none)
  spec is_sound = @is_valid() and plan.is_of(log)
  claim if is_sound {
    result.samples == @samples_in(channel, log, part.from, part.to)
      and result.readings == @readings_in(channel, part.from, part.to)
      and result.repairs == @repairs_in(channel, log, part.from, part.to)
  }

  local = plan.affecting(part)
  excerpt = @excerpt(channel, local.context_of(part))
  proof if is_sound { @excerpt_is_enough(channel, log, part, excerpt, local) }
  Stretch.of(excerpt, part, local)
}

// Whether these readings have been stored, and every other tick of every channel is as it was.
spec fn State.has_loaded(self, before: State, name: Text, start: Tick, values: [Reading?]) -> Bool {
  every channel: Text {
    every tick: Tick {
      @reading_at(channel, tick)
        == if channel == name
            and start <= tick < start + values.size
            and values[tick - start] is not none {
              values[tick - start]
            } else {
              before.reading_at(channel, tick)
            }
    }
  }
}

// Whether any of these numbers is for a tick that has a different one.
spec fn State.contradicts(self, name: Text, start: Tick, values: [Reading?]) -> Bool {
  any i, given in values {
    given is some(value) and @reading_at(name, start + i) is some(raw) and raw != value
  }
}

// How many of these are numbers for ticks that have no reading, and are before `to`.
spec fn State.new_among(self, name: Text, start: Tick, values: [Reading?], to: Tick) -> Int {
  range_list(start, to).count(tick => {
    values.get(tick - start) is some(some(_)) and @reading_at(name, tick) is none
  })
}

// Stores readings for consecutive ticks, and returns how many of them are new. A none is a sample
// that the logger missed. It takes up a tick, and leaves any reading that's already there.
pub fn State.load(edit self, name: Str, start: Tick, values: [Reading?]) -> Int {
  require start + values.size <= max_tick

  claim if (old self).is_valid() { @is_valid() }

  // **Loads.** A load stores just what it was given. It's only refused if it contradicts a reading,
  // or there's no room for its channel.
  claim if (old self).is_valid() and succeeds { @has_loaded(old self, name, start, values) }
  claim if (old self).is_valid() and fails {
    ((old @channels).row(name) is none and (old @channels).size() >= max_channels)
      or (old self).contradicts(name, start, values)
  }

  // **Missed samples.** They aren't counted, and never create a channel or widen its span.
  claim if (old self).is_valid() and succeeds {
    result == (old self).new_among(name, start, values, start + values.size)
  }

  claim if values.all(value => value is none) { succeeds and identical(self, old self) }
  claim if (old self).is_valid() and succeeds and @channels.row(name) is some(after) {
    earlier = (old @channels).row(name)
    after.readings == (earlier?.readings else 0) + result
      and (earlier?.span.from == after.span.from or @reading_at(name, after.span.from) is not none)
      and (earlier?.span.to == after.span.to or @reading_at(name, after.span.to - 1) is not none)
  }

  claim identical(@commits, old @commits) and identical(@tables, old @tables)

  first = values.find_where(value => value is not none) else return 0
  last = values.find_last_where(value => value is not none) else panic("there's a first")
  period = Period { from: start + first, to: start + last + 1 }
  if not @channels.has(name) and @channels.size() >= max_channels { fail Rejection.quota }

  // Even a load that's refused partway leaves no block without its summary.
  spec before = self
  Filled { added, changed, is_contradicted } = @fill_blocks(name, start, values)
  proof if before.is_valid() { @load_spoils_little(before, name, changed) }
  if changed is some(loaded) { @summarize_load(name, loaded) }
  if is_contradicted { fail Rejection.differs }

  var channel = @channels.get(name) else Channel { span: period, readings: 0 }
  channel.span = channel.span.joined_with(period)
  channel.readings += added
  @channels.put(name, channel)
  added
}

// How many readings were new, a period that has them all, and whether one was refused.
data Filled { added: Int, changed: Period?, is_contradicted: Bool }

// Stops at the first block that already has a different reading.
fn State.fill_blocks(edit self, name: Str, start: Tick, values: [Reading?]) -> Filled {
  require start + values.size <= max_tick

  claim identical(self, State { ..old self, blocks: @blocks })
  claim if (old self).is_valid() { @has_filled(old self, name, result.changed) }
  claim if (old self).is_valid() {
    if result.is_contradicted {
      (old self).contradicts(name, start, values)
    } else {
      @has_loaded(old self, name, start, values)
        and result.added == (old self).new_among(name, start, values, start + values.size)
    }
  }

  var added = 0, tick = start
  var changed: Period? = none
  while tick < start + values.size {
    invariant start <= tick <= start + values.size
    invariant if changed is some(loaded) { start <= loaded.from and loaded.to <= tick }
    invariant if (old self).is_valid() {
      @has_blocks_in_place() and @has_loaded(old self, name, start, values[..tick - start])
    }

    invariant if (old self).is_valid() { @has_filled(old self, name, changed) }
    invariant if (old self).is_valid() { added == (old self).new_among(name, start, values, tick) }

    span = @block_span(tick)
    proof if @is_span(span) { @ticks_of_span(span) }
    end = min(span.to, start + values.size)
    var block = @block(name, span)
    added_here = block.fill(tick - span.from, values[tick - start..end - start]) catch _ {
      return Filled { added, changed, is_contradicted: true }
    }

    spec filled = block
    if added_here > 0 {
      @blocks.put((name, span.from), block)
      changed = Period { from: changed?.from else tick, to: end }
    }

    prove if (old self).is_valid() {
      every other in span.from..span.to { @reading_at(name, other) == filled.reading_at(other) }
    }

    added += added_here
    tick = end
  }

  Filled { added, changed, is_contradicted: false }
}

// ## Revisions

pub fn State.latest_revision(self, channel: Str) -> Int { @commits.count_under(channel) }

// A revision has the corrections of each commit up to its own.
pub spec fn State.published(self, channel: Text, revision: Int) -> [Correction] {
  decreases revision

  if revision <= 0 { return [] }
  earlier = @published(channel, revision - 1)
  if @commits.row((channel, revision)) is some(commit) {
    earlier + commit.corrections
  } else {
    earlier
  }
}

// Returns a revision's corrections, in the order that they were published.
pub fn State.log(self, channel: Str, revision: Int) -> List<Correction> {
  claim result == @published(channel, revision)

  var log = List<Correction>()
  spec var done = 0
  for row in @commits.all().from((channel, 1)).through((channel, revision)) {
    invariant 0 <= done <= max(revision, 0) and log == @published(channel, done)
    invariant every key: (Text, Int) {
      _rest.rows_left().has(key)
        == (@commits.row(key) is not none and key.0 == channel and done < key.1 <= revision)
    }

    spec number = row.key().1
    proof @nothing_is_published(channel, done, number - 1)
    log.extend(row.value().corrections)
    spec done = number
  }

  proof @nothing_is_published(channel, done, max(revision, 0))
  log
}

fn State.latest_plan(self, channel: Str) -> Plan {
  Plan.of(@log(channel, @latest_revision(channel)))
}

// Publishes corrections that were drafted on top of revision `base`, and returns the new revision.
pub fn State.publish(edit self, channel: Str, base: Int, commit: Commit) -> Int {
  // **Commits.** The new revision is its base and then the whole draft, and no other is affected.
  spec drafted = (old self).published(channel, base) + commit.corrections
  claim if succeeds {
    result == base + 1 and @published(channel, result) == drafted
  }

  claim every other: Text {
    every revision: Int {
      if other != channel or revision <= base {
        @published(other, revision) == (old self).published(other, revision)
      }
    }
  }

  claim succeeds
    == (base == (old self).latest_revision(channel)
      and not commit.corrections.is_empty()
      and (commit.corrections.all(it => it is :retract(_))
        or drafted.count(it => it is :mask(_) | :drift(_) | :despike(_)) <= max_corrections)
      and corrections.is_consistent(drafted))

  // No mistake is permanent, however full its channel is.
  claim if commit.corrections.all(it => it is :retract(_)) { never (fails Rejection.quota) }

  // The rules let any write add a reading, which would fill a gap with what nobody measured.
  claim identical(self, State { ..old self, commits: @commits, stale: @stale })

  if commit.corrections.is_empty() { fail Rejection.no_draft }
  if base != @latest_revision(channel) { fail Rejection.behind }

  log = @log(channel, base) + commit.corrections
  needs_room = commit.corrections.any(it => it is not :retract(_))
  if needs_room and log.count(it => it is not :retract(_)) > max_corrections {
    fail Rejection.quota
  }

  corrections.check_log(log)
  @commits.insert((channel, base + 1), commit)

  var stale = @stale.get(channel) else commit.corrections[0].period(log)
  for correction in commit.corrections {
    // A mask or a drift is also in the windows of the readings beside it.
    stale = stale.joined_with(correction.period(log).widened(max_reach))
  }

  @stale.put(channel, stale)
  base + 1
}

// ## Keeping summaries up to date

fn State.summarize(edit self, channel: Str, span: Period, plan: Plan) {
  proved require plan.is_in_order()
  claim identical(self, State { ..old self, summaries: @summaries })
  claim @has_summarized(old self, channel, span)

  local = plan.affecting(span)
  excerpt = @excerpt(channel, local.context_of(span))
  summary = BlockSummary.of(excerpt, span, local)
  proof if @has_blocks_in_place() and @is_span(span) {
    @summary_is_borne_out(channel, span, excerpt, summary)
  }

  @summaries.put((channel, span.from), summary)
  proof @same_blocks_bear_out(old self)
}

// Summarizes the blocks that were loaded, and any beside them whose windows may now be complete.
fn State.summarize_load(edit self, channel: Str, loaded: Period) {
  claim identical(self, State { ..old self, summaries: @summaries })
  spec is_sound = (old self).awaits_summaries(channel, loaded, 0)
  claim if is_sound { @is_valid() }

  plan = @latest_plan(channel)
  near = loaded.widened(max_reach)
  var tick = @block_span(near.from).from
  proof if is_sound { @none_is_affected_before(channel, loaded, tick) }
  while tick < near.to {
    invariant identical(self, State { ..old self, summaries: @summaries })
    invariant if is_sound { @awaits_summaries(channel, loaded, tick) }
    invariant if is_sound and tick < max_tick { @block_start(tick) == tick }

    span = @block_span(tick)
    spec before = self

    // A long outage can leave a load without some of its blocks. Beside the load, a summary's own
    // plan decides, since one that's out of date still serves an older revision.
    if (span.overlaps(loaded) and @blocks.has((channel, span.from)))
        or (@summaries.get((channel, span.from)) is some(summary)
          and summary.plan.context_of(span).overlaps(loaded)) {
      @summarize(channel, span, plan)
    }

    proof if is_sound { @one_less_awaits(before, channel, loaded, span) }
    tick = span.to
  }

  proof if is_sound { @none_is_affected_after(channel, loaded, tick) }
}

pub fn State.has_stale_summaries(self) -> Bool { @stale.size() > 0 }

// Makes up to `limit` summaries match their channel's latest revision.
pub fn State.refresh_summaries(edit self, limit: Int) {
  claim if (old self).is_valid() { @is_valid() }
  claim identical(self, State { ..old self, summaries: @summaries, stale: @stale })

  [(channel, stale)] = @stale.all().limit(1).to_list()[..] else return
  plan = @latest_plan(channel)
  batch = @summaries_in(channel, stale).limit(limit).to_list()
  var done_to = stale.from
  for (key, summary) in batch {
    invariant if (old self).is_valid() { @is_valid() }

    span = @block_span(key.1)
    prove if (old self).is_valid() {
      key.0 == channel
        and (old self).is_valid_at(key)
        and @blocks.row(key) is not none
        and span.from == key.1
    }

    if summary.plan != plan.affecting(span) { @summarize(channel, span, plan) }
    done_to = span.to
  }

  if batch.size == limit and done_to < stale.to {
    @stale.put(channel, Period { from: done_to, to: stale.to })
  } else {
    @stale.remove(channel)
  }
}
