// Proves that a summary can stand in for its block's cycles.
part of report

proof fn counts_stand_in(
  before: [Int],
  after: [Int],
  table: DamageTable,
  found: [Cycle],
  counts: [RangeCount],
  cycles: [Cycle],
) {
  require are_bins_of(before, table, found)
    and are_counts_of(counts, cycles)
    and cycles.all(cycle => cycle.is_whole)
  require after.size == before.size
  require every bin, halves in after {
    halves == before[bin] + 2 * counted_in_bin(counts, table, bin)
  }

  claim are_bins_of(after, table, found + cycles)
}

// Of two whole cycles, the one that a summary puts first is never the less damaging.
proof fn order_is_kept(a: Cycle, b: Cycle, table: DamageTable) {
  require a.is_whole and b.is_whole and not comes_before(b, a)

  claim not is_worse(b, a, table)

  table.larger_does_more(b.exact_range(), a.exact_range())
}

proof fn largest_are_worst(largest: [Cycle], cycles: [Cycle], table: DamageTable) {
  require are_largest_of(largest, cycles) and cycles.all(cycle => cycle.is_whole)

  claim every cycle in largest { cycle.is_whole }
  claim every j in 0..largest.size {
    every i in 0..j { not is_worse(largest[j], largest[i], table) }
  }

  prove every cycle in largest { cycle.is_whole } by {
    prove largest.count_of(cycle) > 0
    prove cycles.count_of(cycle) > 0
  }

  prove every j in 0..largest.size {
    every i in 0..j { not is_worse(largest[j], largest[i], table) }
  } by {
    order_is_kept(largest[i], largest[j], table)
  }
}

// A report stops at the first cycle that it turns down, or else has taken all that the summary has.
proof fn rest_are_outranked(
  events: [Event],
  limit: EventLimit,
  table: DamageTable,
  found: [Cycle],
  largest: [Cycle],
  offered: Int,
  cycles: [Cycle],
) {
  require are_largest_of(largest, cycles) and cycles.all(cycle => cycle.is_whole)
  require 0 <= offered <= largest.size
    and are_worst_of(events, limit, table, found + largest[..offered])
  require (offered > 0 and is_outranked(largest[offered - 1], events, limit, table))
    or (offered == largest.size
      and (offered == 0
        or (events.size >= offered
          and not is_worse(largest[offered - 1], events[offered - 1].cycle, table))))

  claim are_worst_of(events, limit, table, found + cycles)

  largest_are_worst(largest, cycles, table)
  prove every cycle: Cycle { largest[..offered].count_of(cycle) <= cycles.count_of(cycle) }
  prove every cycle: Cycle {
    if largest[..offered].count_of(cycle) < cycles.count_of(cycle) {
      is_outranked(cycle, events, limit, table)
    }
  } by {
    prove cycle.is_whole
    prove largest.count_of(cycle)
      == largest[..offered].count_of(cycle) + largest[offered..].count_of(cycle)
    prove offered > 0
    prove not comes_before(cycle, largest[offered - 1])
    order_is_kept(largest[offered - 1], cycle, table)
  }
}

proof fn record_splits(state: State, view: View, from: Tick, middle: Tick, to: Tick) {
  require from <= middle <= to

  claim record_of(state, view, from, to)
    == record_of(state, view, from, middle) + record_of(state, view, middle, to)
  claim state.readings_in(view.channel, from, to)
    == state.readings_in(view.channel, from, middle) + state.readings_in(view.channel, middle, to)
}

proof fn no_blocks_are_a_gap(
  state: State,
  view: View,
  from: Tick,
  to: Tick,
  first_start: Int,
  end: Int,
) {
  require state.is_valid()
    and (from == to or (from < to and first_start == state.block_start(from) and to <= end))
  require every start in first_start..end { state.summary_at((view.channel, start)) is none }

  claim record_of(state, view, from, to).all(sample => sample is none)
  claim record_of(state, view, from, to).count(sample => sample is not none) == 0
  claim state.readings_in(view.channel, from, to) == 0

  state.summaries_cover_the_record(view.channel)
  prove every tick in from..to { state.reading_at(view.channel, tick) is none } by {
    state.block_starts_rise(from, tick)
  }
}

proof fn order_is_ignored(report: Report, found: [Cycle], cycles: [Cycle]) {
  require report.describes(found) and is_permutation(found, cycles)

  claim report.describes(cycles)
}
