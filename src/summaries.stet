// What's kept for each block, so that a report doesn't have to go through its readings.
import ./blocks { Block }
import ./corrections { Plan }
import ./damage { DamageTable }
import ./period { Period }
import ./rainflow { completed_in, Cycle, Sample, unmatched_in }
import ./stretch { corrected_samples, readings_in, repairs_in, Stretch }

// The most events that a report can list.
pub const max_events = 100

pub data RangeCount { range: Int, cycles: Int }

// A block's completed cycles take more room than its readings, so most are only counted. That's
// enough for any damage table, since a larger cycle never does less damage.
pub data BlockSummary {
  plan: Plan,  // It holds only while these are the corrections that affect its block.
  readings: Int,
  masked: Int,
  repaired: Int = 0,
  counts: List<RangeCount>,  // the completed cycles of each range
  largest: List<Cycle>,      // those that could be among a report's events
  unmatched: List<Sample>,
}

// Whether this is the summary of a block's span, under its own plan. The excerpt has those
// readings, and any beside them that the plan draws on.
pub spec fn BlockSummary.is_true_to(self, excerpt: Block, span: Period) -> Bool {
  opaque

  claim if result { @readings == readings_in(excerpt, span) }

  @stands_for(corrected_samples(excerpt, span, @plan), readings_in(excerpt, span))
    and @repaired == repairs_in(excerpt, @plan, span.from, span.to).size
}

pub spec fn BlockSummary.stands_for(self, samples: [Sample], readings: Int) -> Bool {
  @readings == readings
    and @readings - @masked == samples.count(sample => sample is not none)
    and @unmatched == unmatched_in(samples)
    and are_counts_of(@counts, completed_in(samples))
    and are_largest_of(@largest, completed_in(samples))
}

// In any damage table, the counts fill each bin as the cycles would.
pub spec fn are_counts_of(counts: [RangeCount], cycles: [Cycle]) -> Bool {
  opaque

  every table: DamageTable {
    every bin in 0..table.bin_count() {
      counted_in_bin(counts, table, bin)
        == cycles.count(cycle => table.is_in_bin(cycle.exact_range(), bin))
    }
  }
}

pub spec fn counted_in_bin(counts: [RangeCount], table: DamageTable, bin: Int) -> Int {
  counts.sum(count => if table.is_in_bin(count.range, bin) { count.cycles } else { 0 })
}

// They're in order, and a cycle is only left out if a full list of others comes ahead of it.
pub spec fn are_largest_of(largest: [Cycle], cycles: [Cycle]) -> Bool {
  opaque

  every j in 0..largest.size {
    every i in 0..j { not comes_before(largest[j], largest[i]) }
  }
    and every cycle: Cycle {
      largest.count_of(cycle) == cycles.count_of(cycle)
        or (largest.count_of(cycle) < cycles.count_of(cycle)
          and largest.size == max_events
          and not comes_before(cycle, largest[max_events - 1]))
    }
}

pub spec fn comes_before(a: Cycle, b: Cycle) -> Bool {
  a.exact_range() > b.exact_range()
    or (a.exact_range() == b.exact_range() and a.from.tick < b.from.tick)
}

// The plan is just the part that affects this span.
pub fn BlockSummary.of(excerpt: Block, span: Period, plan: Plan) -> BlockSummary {
  proved require plan.is_in_order()

  // **Summaries.** A summary loses nothing that a report needs.
  claim result.plan == plan and result.is_true_to(excerpt, span)

  stretch = Stretch.of(excerpt, span, plan)
  summary = rainflow.summarize(stretch.samples)

  // Cycles of one range are in the order that a report ranks them.
  cycles = summary.cycles.sorted_by(cycle => (-cycle.range(), cycle.from.tick))
  prove are_largest_of(cycles.first_items(max_events), completed_in(stretch.samples)) by {
    prove every j in 0..cycles.size {
      every i in 0..j { not comes_before(cycles[j], cycles[i]) }
    }

    first_are_largest(cycles, completed_in(stretch.samples))
  }

  counts = counts_by_range(cycles)
  prove are_counts_of(counts, completed_in(stretch.samples))
  BlockSummary {
    plan,
    readings: stretch.readings,
    masked: stretch.masked,
    repaired: stretch.repairs.size,
    counts,
    largest: copy cycles.first_items(max_events),
    unmatched: summary.unmatched,
  }
}

fn counts_by_range(cycles: [Cycle]) -> List<RangeCount> {
  claim are_counts_of(result, cycles)

  var counts = List<RangeCount>()
  for at, cycle in cycles {
    invariant are_counts_of(counts, cycles[..at])

    if edit counts.last() is some(last) and last.range == cycle.range() {
      last.cycles += 1
    } else {
      counts.push(RangeCount { range: cycle.range(), cycles: 1 })
    }
  }

  counts
}

proof fn first_are_largest(sorted: [Cycle], cycles: [Cycle]) {
  require is_permutation(sorted, cycles)
  require every j in 0..sorted.size {
    every i in 0..j { not comes_before(sorted[j], sorted[i]) }
  }

  claim are_largest_of(sorted[..min(sorted.size, max_events)], cycles)
}
