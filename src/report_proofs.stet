// Proves that a summary can stand in for its block's cycles, and that a report misses no block.
part of report

// Whether this and the counter have between them just what one pass over `record` would have.
spec fn Report.is_in_step(self, counter: Counter) -> Bool {
  @describes(@found)
    and counter.has_counted(@record, @found)
    and @gaps.describes(@record)
    and @readings - @masked == @record.count(sample => sample is not none)
}

spec fn Report.has_covered(
  self,
  counter: Counter,
  state: State,
  selection: Selection,
  from: Tick,
  to: Tick,
) -> Bool {
  @is_in_step(counter)
    and @record == record_of(state, selection, from, to)
    and @readings == state.readings_in(selection.channel, from, to)
    and @repaired == repairs_in(state, selection, from, to).size
}

// ## Summaries

proof fn counts_stand_in(
  before: [Int],
  after: [Int],
  table: DamageTable,
  found: [Cycle],
  counts: [RangeCount],
  cycles: [Cycle],
) {
  require are_bins_of(before, table, found)
    and are_counts_of(counts, cycles)
    and cycles.all(cycle => cycle.is_whole)
  require after.size == before.size
  require every bin, halves in after {
    halves == before[bin] + 2 * counted_in_bin(counts, table, bin)
  }

  claim are_bins_of(after, table, found + cycles)
}

// Of two whole cycles, the one that a summary puts first is never the less damaging.
proof fn order_is_kept(a: Cycle, b: Cycle, table: DamageTable) {
  require a.is_whole and b.is_whole and not comes_before(b, a)

  claim not is_worse(b, a, table)

  // This is why a table's damage may not fall as the range grows.
  table.larger_does_more(b.exact_range(), a.exact_range())
}

proof fn largest_are_worst(largest: [Cycle], cycles: [Cycle], table: DamageTable) {
  require are_largest_of(largest, cycles) and cycles.all(cycle => cycle.is_whole)

  claim every cycle in largest { cycle.is_whole }
  claim every j in 0..largest.size {
    every i in 0..j { not is_worse(largest[j], largest[i], table) }
  }
}

// A report stops at the first cycle that it turns down, or else has taken all that the summary has.
proof fn rest_are_outranked(
  events: [Event],
  limit: EventLimit,
  table: DamageTable,
  found: [Cycle],
  largest: [Cycle],
  offered: Int,
  cycles: [Cycle],
) {
  require are_largest_of(largest, cycles) and cycles.all(cycle => cycle.is_whole)
  require 0 <= offered <= largest.size
    and are_worst_of(events, limit, table, found + largest[..offered])
  require (offered > 0 and is_outranked(largest[offered - 1], events, limit, table))
    or (offered == largest.size
      and (offered == 0
        or (events.size >= offered
          and not is_worse(largest[offered - 1], events[offered - 1].cycle, table))))

  claim are_worst_of(events, limit, table, found + cycles)

  largest_are_worst(largest, cycles, table)
  prove every cycle: Cycle {
    if largest[..offered].count_of(cycle) < cycles.count_of(cycle) {
      is_outranked(cycle, events, limit, table)
    }
  } by {
    order_is_kept(largest[offered - 1], cycle, table)
  }
}

// ## The walk over a period's blocks

// The period is counted up to `tick`, and the block that has that tick begins at `start`.
pub spec fn is_position(state: State, period: Period, tick: Tick, start: Int) -> Bool {
  period.from <= tick <= period.to
    and (tick == period.to or start == state.block_start(tick))
    and (tick == period.from or tick <= start)
}

pub spec fn is_ahead(
  state: State,
  selection: Selection,
  period: Period,
  start: Int,
  key: BlockKey,
) -> Bool {
  state.summary_at(key) is not none and key.0 == selection.channel and start <= key.1 < period.to
}

// Only a gap lies before a leg's next stored block. The whole period begins at `origin`.
pub proof fn walk_goes_on(
  state: State,
  selection: Selection,
  origin: Tick,
  leg: Period,
  tick: Tick,
  start: Int,
  span: Period,
) {
  require state.is_valid() and is_position(state, leg, tick, start) and state.is_span(span)
  require origin <= leg.from
    and is_ahead(state, selection, leg, start, (selection.channel, span.from))
  require every skipped in start..span.from {
    state.summary_at((selection.channel, skipped)) is none
  }

  spec from = max(span.from, leg.from)
  spec to = min(span.to, leg.to)
  claim tick <= from <= to and is_position(state, leg, to, span.to)
  claim is_gap(state, selection, tick, from)
  claim every key: BlockKey {
    is_ahead(state, selection, leg, span.to, key)
      == (is_ahead(state, selection, leg, start, key) and key.1 != span.from)
  }

  claim splits_at(state, selection, origin, tick, from)
    and splits_at(state, selection, origin, from, to)

  no_blocks_are_a_gap(state, selection, tick, from, start, span.from)
  record_splits(state, selection, origin, tick, from)
}

// Only a gap lies after the last one.
pub proof fn walk_ends(
  state: State,
  selection: Selection,
  origin: Tick,
  leg: Period,
  tick: Tick,
  start: Int,
) {
  require state.is_valid() and origin <= leg.from and is_position(state, leg, tick, start)
  require every skipped in start..leg.to { state.summary_at((selection.channel, skipped)) is none }

  claim is_gap(state, selection, tick, leg.to) and splits_at(state, selection, origin, tick, leg.to)

  no_blocks_are_a_gap(state, selection, tick, leg.to, start, leg.to)
  record_splits(state, selection, origin, tick, leg.to)
}

pub spec fn splits_at(
  state: State,
  selection: Selection,
  from: Tick,
  middle: Tick,
  to: Tick,
) -> Bool {
  record_of(state, selection, from, to)
      == record_of(state, selection, from, middle) + record_of(state, selection, middle, to)
    and state.readings_in(selection.channel, from, to)
      == state.readings_in(selection.channel, from, middle)
        + state.readings_in(selection.channel, middle, to)
    and repairs_in(state, selection, from, to)
      == repairs_in(state, selection, from, middle) + repairs_in(state, selection, middle, to)
}

pub spec fn is_gap(state: State, selection: Selection, from: Tick, to: Tick) -> Bool {
  record_of(state, selection, from, to).all(sample => sample is none)
    and record_of(state, selection, from, to).count(sample => sample is not none) == 0
    and state.readings_in(selection.channel, from, to) == 0
    and repairs_in(state, selection, from, to).size == 0
}

proof fn record_splits(state: State, selection: Selection, from: Tick, middle: Tick, to: Tick) {
  require from <= middle <= to

  claim splits_at(state, selection, from, middle, to)
}

proof fn no_blocks_are_a_gap(
  state: State,
  selection: Selection,
  from: Tick,
  to: Tick,
  first_start: Int,
  end: Int,
) {
  require state.is_valid()
    and (from == to or (from < to and first_start == state.block_start(from) and to <= end))
  require every start in first_start..end { state.summary_at((selection.channel, start)) is none }

  claim is_gap(state, selection, from, to)

  prove every tick in from..to { state.reading_at(selection.channel, tick) is none }
}

proof fn order_is_ignored(report: Report, found: [Cycle], cycles: [Cycle]) {
  require report.describes(found) and is_permutation(found, cycles)

  claim report.describes(cycles)
}

proof fn events_are_real(report: Report, state: State, selection: Selection, period: Period) {
  require report.describes(one_pass(record_of(state, selection, period.from, period.to)))

  claim every event in report.events { is_real(event.cycle, state, selection, period) } by {
    every_cycle_is_real(state, selection, period, event.cycle)
  }
}
