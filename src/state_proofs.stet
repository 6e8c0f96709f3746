// What other proofs need to know about the stored data.
part of state

pub spec fn State.summary_at(self, key: BlockKey) -> BlockSummary? { @summaries.row(key) }

// A walk over the summaries misses no reading, and finds each at the start of its block.
pub proof fn State.summaries_cover_the_record(self, channel: Text) {
  require @is_valid()

  claim every tick: Tick {
    if @reading_at(channel, tick) is not none {
      @summary_at((channel, @block_start(tick))) is not none
    }
  }

  claim every start: Int {
    if @summary_at((channel, start)) is not none {
      0 <= start < max_tick and @block_start(start) == start
    }
  }
}

pub proof fn State.ticks_of_span(self, span: Period) {
  require @is_span(span)

  claim every tick in 0..max_tick { (@block_start(tick) == span.from) == span.has(tick) }
  claim every tick in span.to..max_tick { @block_start(tick) >= span.to }
}

// A saved summary holds for any corrections that have the same effect on its block as its plan.
pub proof fn State.summary_is_true(
  self,
  channel: Text,
  log: [Correction],
  span: Period,
  summary: BlockSummary,
) {
  require @is_valid() and @is_span(span) and @summary_at((channel, span.from)) == summary
  require every tick in span.from..span.to {
    summary.plan.despike_at(tick) == despike_at(log, tick)
  }

  require every tick: Tick {
    if summary.plan.context_of(span).has(tick) {
      summary.plan.effect_at(tick) == effect_at(log, tick)
    }
  }

  spec samples = range_list(span.from, span.to).map(tick => @sample_at(channel, log, tick))
  claim summary.stands_for(samples, @readings_in(channel, span.from, span.to))

  if @blocks.row((channel, span.from)) is some(block) {
    prove every tick in span.from..span.to { block.reading_at(tick) == @reading_at(channel, tick) }
    prove corrected_samples(block, span, summary.plan) == samples
    prove readings_in(block, span) == @readings_in(channel, span.from, span.to)
  }
}

proof fn State.nothing_is_published(self, channel: Text, after: Int, through: Int) {
  require 0 <= after <= through
  require every number in after + 1..through + 1 { @commits.row((channel, number)) is none }
  decreases through

  claim @published(channel, through) == @published(channel, after)

  if through > after { @nothing_is_published(channel, after, through - 1) }
}
