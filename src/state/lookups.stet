// Finds a period's blocks, summaries and readings.
part of state

pub spec fn State.block_start(self, tick: Tick) -> Tick {
  opaque

  claim result <= tick

  if @block_size > 0 { tick - tick % @block_size } else { 0 }
}

// Whether these are the ticks of one block.
pub spec fn State.is_span(self, span: Period) -> Bool {
  @block_size > 0
    and span.from % @block_size == 0
    and span.to == min(span.from + @block_size, max_tick)
}

pub fn State.channel(self, name: Str) -> Channel {
  @channels.get(name) else fail Rejection.no_channel
}

// Returns the ticks of the block that has this one.
pub fn State.block_span(self, tick: Tick) -> Period {
  claim if @block_size > 0 { @is_span(result) and result.from == @block_start(tick) }

  from = tick - tick % @block_size
  Period { from, to: min(from + @block_size, max_tick) }
}

pub fn State.blocks_in(
  self,
  channel: Str,
  period: Period,
) -> store.Iter<BlockKey, Block, store.OnDisk> {
  @blocks.all().from((channel, @block_span(period.from).from)).before((channel, period.to))
}

pub fn State.summaries_in(
  self,
  channel: Str,
  period: Period,
) -> store.Iter<BlockKey, BlockSummary, store.OnDisk> {
  @summaries.all().from((channel, @block_span(period.from).from)).before((channel, period.to))
}

// Returns as much of a period, from its start, as has at most this many stored blocks.
pub fn State.first_blocks(self, channel: Str, period: Period, count: Int) -> Period {
  next = @summaries_in(channel, period).limit(count + 1).keys().get(count) else return period
  Period { from: period.from, to: next.1 }
}

pub fn State.count_readings(self, channel: Str, period: Period) -> Int {
  var count = 0
  for row in @summaries_in(channel, period) {
    span = @block_span(row.key().1)
    part = span.shared_with(period)
    count += if part == span {
      row.value().readings
    } else {
      @block(channel, span).readings_for(part).count(reading => reading is not none)
    }
  }

  count
}

pub fn State.block(self, channel: Str, span: Period) -> Block {
  claim if @has_blocks_in_place() and @is_span(span) {
    result.start == span.from
      and result.readings.size == span.size()
      and every tick in span.from..span.to { result.reading_at(tick) == @reading_at(channel, tick) }
  }

  @blocks.get((channel, span.from)) else Block.empty(span)
}

// Returns a period's readings, whichever blocks they're in.
pub fn State.excerpt(self, channel: Str, period: Period) -> Block {
  claim if @has_blocks_in_place() { @agrees_with(channel, result, period) }

  var readings = List<Reading?>(), tick = period.from
  while tick < period.to {
    invariant period.from <= tick <= period.to and readings.size == tick - period.from
    invariant if @has_blocks_in_place() {
      every i, reading in readings { reading == @reading_at(channel, period.from + i) }
    }

    span = @block_span(tick)
    part = span.shared_with(period)
    readings.extend(@block(channel, span).readings_for(part))
    tick = part.to
  }

  Block { start: period.from, readings }
}

// Corrects part of a block. `log` is what the plan was made from.
pub fn State.stretch(
  self,
  channel: Str,
  part: Period,
  plan: Plan,
  log: ProofOnly<List<Correction>>,
) -> Stretch {
  proved require plan.is_in_order()
  claim result.readings - result.masked == result.samples.count(sample => sample is not none)
  spec is_sound = @is_valid() and plan.is_of(log)
  claim if is_sound {
    result.samples == @samples_in(channel, log, part.from, part.to)
      and result.readings == @readings_in(channel, part.from, part.to)
      and result.repairs == @repairs_in(channel, log, part.from, part.to)
  }

  local = plan.affecting(part)
  excerpt = @excerpt(channel, local.context_of(part))
  proof if is_sound { @excerpt_is_enough(channel, log, part, excerpt, local) }
  Stretch.of(excerpt, part, local)
}
