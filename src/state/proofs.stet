// What other proofs need to know about the stored data.
part of state

pub spec fn State.summary_at(self, key: BlockKey) -> BlockSummary? { @summaries.row(key) }

// A walk over the summaries misses no reading, and finds each at the start of its block.
pub proof fn State.summaries_cover_the_record(self, channel: Text) {
  require @is_valid()

  claim every tick: Tick {
    if @reading_at(channel, tick) is not none {
      @summary_at((channel, @block_start(tick))) is not none
    }
  }

  claim every start: Int {
    if @summary_at((channel, start)) is not none {
      0 <= start < max_tick and @block_start(start) == start
    }
  }
}

pub proof fn State.ticks_of_span(self, span: Period) {
  require @is_span(span)

  claim every tick in 0..max_tick { (@block_start(tick) == span.from) == span.has(tick) }
  claim every tick in span.to..max_tick { @block_start(tick) >= span.to }
}

// ## Summaries

// Whether the plan corrects this period just as the log does.
pub spec fn corrects_alike(plan: Plan, log: [Correction], period: Period) -> Bool {
  every tick in period.from..period.to { plan.despike_at(tick) == despike_at(log, tick) }
    and every tick: Tick {
      if plan.context_of(period).has(tick) { plan.effect_at(tick) == effect_at(log, tick) }
    }
}

// Nothing outside a period's context makes any difference to it.
proof fn State.excerpt_is_enough(
  self,
  channel: Text,
  log: [Correction],
  part: Period,
  excerpt: Block,
  plan: Plan,
) {
  require corrects_alike(plan, log, part) and @agrees_with(channel, excerpt, plan.context_of(part))

  claim corrected_samples(excerpt, part, plan) == @samples_in(channel, log, part.from, part.to)
  claim readings_in(excerpt, part) == @readings_in(channel, part.from, part.to)
  claim stretch.repairs_in(excerpt, plan, part.from, part.to)
    == @repairs_in(channel, log, part.from, part.to)

  prove every tick in part.from..part.to {
    stretch.repair_at(excerpt, plan, tick) == @repair_at(channel, log, tick)
  }
}

// A saved summary holds for any corrections that have the same effect on its block as its plan.
pub proof fn State.summary_is_true(
  self,
  channel: Text,
  log: [Correction],
  span: Period,
  summary: BlockSummary,
) {
  require @is_valid() and @is_span(span) and @summary_at((channel, span.from)) == summary
  require corrects_alike(summary.plan, log, span)

  spec holds = summary.stands_for(
    @samples_in(channel, log, span.from, span.to),
    @readings_in(channel, span.from, span.to),
  ) and summary.repaired == @repairs_in(channel, log, span.from, span.to).size
  claim holds

  prove every excerpt: Block {
    if @agrees_with(channel, excerpt, summary.plan.context_of(span))
        and summary.is_true_to(excerpt, span) {
      holds
    }
  } by {
    @excerpt_is_enough(channel, log, span, excerpt, summary.plan)
  }
}

proof fn State.summary_is_borne_out(
  self,
  channel: Text,
  span: Period,
  excerpt: Block,
  summary: BlockSummary,
) {
  require @has_blocks_in_place() and @is_span(span)
  require @agrees_with(channel, excerpt, summary.plan.context_of(span))
    and summary.is_true_to(excerpt, span)

  claim @bears_out(channel, span, summary)
  claim if @blocks.row((channel, span.from)) is some(block) {
    summary.readings == block.readings.count(reading => reading is not none)
  }

  if @blocks.row((channel, span.from)) is some(block) {
    prove every tick in span.from..span.to { block.reading_at(tick) == excerpt.reading_at(tick) }
    prove block.readings == range_list(span.from, span.to).map(tick => excerpt.reading_at(tick))
  }
}

proof fn State.same_context_bears_out(
  self,
  before: State,
  channel: Text,
  span: Period,
  summary: BlockSummary,
) {
  spec context = summary.plan.context_of(span)

  require before.bears_out(channel, span, summary)
  require every tick in context.from..context.to {
    @reading_at(channel, tick) == before.reading_at(channel, tick)
  }

  claim @bears_out(channel, span, summary)
}

proof fn State.same_blocks_bear_out(self, before: State) {
  require identical(@blocks, before.blocks) and @block_size == before.block_size

  claim every channel: Text {
    every tick: Tick {
      @reading_at(channel, tick) == before.reading_at(channel, tick)
    }
  }

  claim every channel: Text {
    every span: Period {
      every summary: BlockSummary {
        @bears_out(channel, span, summary) == before.bears_out(channel, span, summary)
      }
    }
  }
}

// ## Loads

// Whether blocks and readings have changed only in this period of one channel.
spec fn State.has_filled(self, before: State, name: Text, changed: Period?) -> Bool {
  @has_blocks_in_place()
    and every key: BlockKey {
      @blocks.row(key) == before.blocks.row(key)
        or (key.0 == name
          and changed is some(loaded)
          and @blocks.row(key) is not none
          and key.1 < loaded.to
          and loaded.from < key.1 + @block_size)
    }
    and every channel: Text {
      every tick: Tick {
        @reading_at(channel, tick) == before.reading_at(channel, tick)
          or (channel == name and changed is some(loaded) and loaded.has(tick))
      }
    }
}

// Whether all that's missing from `is_valid` is the summaries that a load affects, from a tick on.
spec fn State.awaits_summaries(self, name: Text, loaded: Period, from: Int) -> Bool {
  @has_blocks_in_place() and every key: BlockKey {
    @is_valid_at(key) or (key.0 == name and @is_affected(key, loaded, from))
  }
}

spec fn State.is_affected(self, key: BlockKey, loaded: Period, from: Int) -> Bool {
  @blocks.row(key) is some(block)
    and @is_in_place(key, block)
    and from <= key.1
    and (block.span().overlaps(loaded)
      or (@summaries.row(key) is some(summary)
        and summary.plan.context_of(block.span()).overlaps(loaded)))
}

proof fn State.load_spoils_little(self, before: State, name: Text, changed: Period?) {
  require before.is_valid() and @has_filled(before, name, changed)
  require identical(self, State { ..before, blocks: @blocks })

  claim if changed is some(loaded) { @awaits_summaries(name, loaded, 0) } else { @is_valid() }

  prove every key: BlockKey {
    @is_valid_at(key)
      or (key.0 == name and changed is some(loaded) and @is_affected(key, loaded, 0))
  } by {
    if @blocks.row(key) is some(block)
        and @summaries.row(key) is some(summary)
        and not (key.0 == name and changed is some(loaded) and @is_affected(key, loaded, 0)) {
      @same_context_bears_out(before, key.0, block.span(), summary)
    }
  }
}

// Whether this block's summary has been made right, and no other has changed.
spec fn State.has_summarized(self, before: State, channel: Text, span: Period) -> Bool {
  every key: BlockKey {
    if key != (channel, span.from) {
      @summaries.row(key) == before.summaries.row(key)
        and @is_valid_at(key) == before.is_valid_at(key)
    } else if @has_blocks_in_place() and @is_span(span) and @blocks.row(key) is not none {
      @is_valid_at(key)
    }
  }
}

proof fn State.none_is_affected_before(self, name: Text, loaded: Period, tick: Tick) {
  require @awaits_summaries(name, loaded, 0)
    and tick == @block_start(max(loaded.from - max_reach, 0))

  claim @awaits_summaries(name, loaded, tick) and @block_start(tick) == tick
}

proof fn State.one_less_awaits(self, before: State, name: Text, loaded: Period, span: Period) {
  require before.awaits_summaries(name, loaded, span.from) and before.is_span(span)
  require identical(self, State { ..before, summaries: @summaries })

  spec is_due = (span.overlaps(loaded) and before.blocks.row((name, span.from)) is not none)
    or (before.summaries.row((name, span.from)) is some(summary)
      and summary.plan.context_of(span).overlaps(loaded))

  require if is_due { @has_summarized(before, name, span) } else { identical(self, before) }

  claim @awaits_summaries(name, loaded, span.to)
  claim if span.to < max_tick { @block_start(span.to) == span.to }
}

proof fn State.none_is_affected_after(self, name: Text, loaded: Period, tick: Tick) {
  require @awaits_summaries(name, loaded, tick) and tick >= min(loaded.to + max_reach, max_tick)

  claim @is_valid()
}

// ## Reading a period in legs

// **One moment.** If a later State has as many readings in and around a leg, it gives the same
// answers there, under any corrections. The rules for every change say that it has lost none.
pub proof fn State.leg_is_unchanged(
  self,
  before: State,
  channel: Text,
  log: [Correction],
  leg: Period,
) {
  spec from = max(leg.from - max_reach, 0)
  spec to = min(leg.to + max_reach, max_tick)

  require @keeps_readings(before, channel, from, to)
  require @readings_in(channel, from, to) == before.readings_in(channel, from, to)

  claim every tick in from..to {
    @reading_at(channel, tick) == before.reading_at(channel, tick)
  }

  claim @samples_in(channel, log, leg.from, leg.to)
    == before.samples_in(channel, log, leg.from, leg.to)
  claim @repairs_in(channel, log, leg.from, leg.to)
    == before.repairs_in(channel, log, leg.from, leg.to)

  @new_readings_show(before, channel, from, to)
  prove every tick in leg.from..leg.to {
    @repair_at(channel, log, tick) == before.repair_at(channel, log, tick)
  }
}

spec fn State.keeps_readings(self, before: State, channel: Text, from: Tick, to: Tick) -> Bool {
  every tick in from..to {
    if before.reading_at(channel, tick) is some(raw) { @reading_at(channel, tick) == raw }
  }
}

proof fn State.new_readings_show(self, before: State, channel: Text, from: Tick, to: Tick) {
  require from <= to and @keeps_readings(before, channel, from, to)
  decreases to

  claim @readings_in(channel, from, to) >= before.readings_in(channel, from, to)
  claim if @readings_in(channel, from, to) == before.readings_in(channel, from, to) {
    every tick in from..to {
      @reading_at(channel, tick) == before.reading_at(channel, tick)
    }
  }

  if to > from { @new_readings_show(before, channel, from, to - 1) }
}

// ## Revisions

proof fn State.nothing_is_published(self, channel: Text, after: Int, through: Int) {
  require 0 <= after <= through
  require every number in after + 1..through + 1 { @commits.row((channel, number)) is none }
  decreases through

  claim @published(channel, through) == @published(channel, after)

  if through > after { @nothing_is_published(channel, after, through - 1) }
}
