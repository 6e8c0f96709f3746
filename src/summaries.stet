// What's kept for each block, so that a report doesn't have to go through its readings.
import ./blocks { Stretch }
import ./rainflow { Cycle, Sample }

// The most events that a report can list.
pub const max_events = 100

pub data RangeCount { range: Int, cycles: Int }

// A block's completed cycles take more room than its readings, so most are only counted. That's
// enough for any damage table, since a larger cycle never does less damage.
pub data BlockSummary {
  readings: Int,
  counts: List<RangeCount>,  // the completed cycles of each range
  largest: List<Cycle>,      // those that could be among a report's events
  unmatched: List<Sample>,
}

pub fn BlockSummary.of(stretch: Stretch) -> BlockSummary {
  summary = rainflow.summarize(stretch.samples)

  // Cycles of one range are in the order that a report ranks them.
  cycles = summary.cycles.sorted_by(cycle => (-cycle.range(), cycle.from.tick))
  var counts = List<RangeCount>()
  for group in cycles.chunks_by(cycle => cycle.range()) {
    counts.push(RangeCount { range: group[0].range(), cycles: group.size })
  }

  BlockSummary {
    readings: stretch.readings,
    counts,
    largest: copy cycles.first_items(max_events),
    unmatched: summary.unmatched,
  }
}
