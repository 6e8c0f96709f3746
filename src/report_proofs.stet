// Proves that a summary can stand in for its block's cycles.
part of report

// Whether this and the counter have between them just what one pass over `record` would have.
spec fn Report.is_in_step(self, counter: Counter) -> Bool {
  @describes(@found)
    and counter.has_counted(@record, @found)
    and @gaps.describes(@record)
    and @readings - @masked == @record.count(sample => sample is not none)
}

spec fn Report.has_covered(
  self,
  counter: Counter,
  state: State,
  selection: Selection,
  from: Tick,
  to: Tick,
) -> Bool {
  @is_in_step(counter)
    and @record == record_of(state, selection, from, to)
    and @readings == state.readings_in(selection.channel, from, to)
    and @repaired == repairs_in(state, selection, from, to).size
}

// ## Summaries

proof fn counts_stand_in(
  before: [Int],
  after: [Int],
  table: DamageTable,
  found: [Cycle],
  counts: [RangeCount],
  cycles: [Cycle],
) {
  require are_bins_of(before, table, found)
    and are_counts_of(counts, cycles)
    and cycles.all(cycle => cycle.is_whole)
  require after.size == before.size
  require every bin, halves in after {
    halves == before[bin] + 2 * counted_in_bin(counts, table, bin)
  }

  claim are_bins_of(after, table, found + cycles)
}

// Of two whole cycles, the one that a summary puts first is never the less damaging.
proof fn order_is_kept(a: Cycle, b: Cycle, table: DamageTable) {
  require a.is_whole and b.is_whole and not comes_before(b, a)

  claim not is_worse(b, a, table)

  // This is why a table's damage may not fall as the range grows.
  table.larger_does_more(b.exact_range(), a.exact_range())
}

proof fn largest_are_worst(largest: [Cycle], cycles: [Cycle], table: DamageTable) {
  require are_largest_of(largest, cycles) and cycles.all(cycle => cycle.is_whole)

  claim every cycle in largest { cycle.is_whole }
  claim every j in 0..largest.size {
    every i in 0..j { not is_worse(largest[j], largest[i], table) }
  }
}

// A report stops at the first cycle that it turns down, or else has taken all that the summary has.
proof fn rest_are_outranked(
  events: [Event],
  limit: EventLimit,
  table: DamageTable,
  found: [Cycle],
  largest: [Cycle],
  offered: Int,
  cycles: [Cycle],
) {
  require are_largest_of(largest, cycles) and cycles.all(cycle => cycle.is_whole)
  require 0 <= offered <= largest.size
    and are_worst_of(events, limit, table, found + largest[..offered])
  require (offered > 0 and is_outranked(largest[offered - 1], events, limit, table))
    or (offered == largest.size
      and (offered == 0
        or (events.size >= offered
          and not is_worse(largest[offered - 1], events[offered - 1].cycle, table))))

  claim are_worst_of(events, limit, table, found + cycles)

  largest_are_worst(largest, cycles, table)
  prove every cycle: Cycle {
    if largest[..offered].count_of(cycle) < cycles.count_of(cycle) {
      is_outranked(cycle, events, limit, table)
    }
  } by {
    order_is_kept(largest[offered - 1], cycle, table)
  }
}

proof fn order_is_ignored(report: Report, found: [Cycle], cycles: [Cycle]) {
  require report.describes(found) and is_permutation(found, cycles)

  claim report.describes(cycles)
}

proof fn events_are_real(report: Report, state: State, selection: Selection, period: Period) {
  require report.describes(one_pass(record_of(state, selection, period.from, period.to)))

  claim every event in report.events { is_real(event.cycle, state, selection, period) } by {
    every_cycle_is_real(state, selection, period, event.cycle)
  }
}
