// What's kept for each block, so that a report doesn't have to go through its readings.
import ./blocks { Block }
import ./corrections { Plan }
import ./rainflow { Cycle, Sample }
import ./stretch { Stretch }

// The most events that a report can list.
pub const max_events = 100

pub data RangeCount { range: Int, cycles: Int }

// A block's completed cycles take more room than its readings, so most are only counted. That's
// enough for any damage table, since a larger cycle never does less damage.
pub data BlockSummary {
  plan: Plan,  // It holds only while these are the corrections that affect its block.
  readings: Int,
  masked: Int,
  counts: List<RangeCount>,  // the completed cycles of each range
  largest: List<Cycle>,      // those that could be among a report's events
  unmatched: List<Sample>,
}

pub fn BlockSummary.of(block: Block, plan: Plan) -> BlockSummary {
  proved require plan.is_in_order()

  stretch = Stretch.of(block, block.span(), plan)
  summary = rainflow.summarize(stretch.samples)

  // Cycles of one range are in the order that a report ranks them.
  cycles = summary.cycles.sorted_by(cycle => (-cycle.range(), cycle.from.tick))
  var counts = List<RangeCount>()
  for group in cycles.chunks_by(cycle => cycle.range()) {
    counts.push(RangeCount { range: group[0].range(), cycles: group.size })
  }

  BlockSummary {
    plan: plan.within(block.span()),
    readings: stretch.readings,
    masked: stretch.masked,
    counts,
    largest: copy cycles.first_items(max_events),
    unmatched: summary.unmatched,
  }
}
