// Proves that a summary can stand in for its block's cycles.
part of report

// Whether this and the counter have between them just what one pass over `record` would have.
spec fn Report.is_in_step(self, counter: Counter) -> Bool {
  @describes(@found)
    and counter.has_counted(@record, @found)
    and @gaps.describes(@record)
    and @readings - @masked == @record.count(sample => sample is not none)
}

spec fn Report.has_covered(
  self,
  counter: Counter,
  state: State,
  selection: Selection,
  from: Tick,
  to: Tick,
) -> Bool {
  @is_in_step(counter)
    and @record == record_of(state, selection, from, to)
    and @readings == state.readings_in(selection.channel, from, to)
    and @repaired == repairs_in(state, selection, from, to).size
}

// ## Summaries

proof fn counts_stand_in(
  before: [Int],
  after: [Int],
  table: DamageTable,
  found: [Cycle],
  counts: [RangeCount],
  cycles: [Cycle],
) {
  require are_bins_of(before, table, found)
    and are_counts_of(counts, cycles)
    and cycles.all(cycle => cycle.is_whole)
  require after.size == before.size
  require every bin, halves in after {
    halves == before[bin] + 2 * counted_in_bin(counts, table, bin)
  }

  claim are_bins_of(after, table, found + cycles)
}

proof fn order_is_ignored(report: Report, found: [Cycle], cycles: [Cycle]) {
  require report.describes(found) and is_permutation(found, cycles)

  claim report.describes(cycles)
}

proof fn events_are_real(report: Report, state: State, selection: Selection, period: Period) {
  require report.describes(one_pass(record_of(state, selection, period.from, period.to)))

  claim every event in report.ranking.events { is_real(event.cycle, state, selection, period) } by {
    every_cycle_is_real(state, selection, period, event.cycle)
  }
}
