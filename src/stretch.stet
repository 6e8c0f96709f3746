// Applies corrections to raw readings.
import ./blocks { Block }
import ./corrections { Plan }
import ./period { Period }
import ./rainflow { Point, Sample }

// Part of a block, corrected and ready to be counted.
pub data Stretch {
  samples: List<Sample>,  // one for each tick
  readings: Int,          // how many raw readings it has
  masked: Int,            // how many of those became gaps
}

pub fn Stretch.of(block: Block, part: Period, plan: Plan) -> Stretch {
  // A tick that has no reading is a gap, whatever the corrections say, and no reading is moved.
  claim result.samples.size == part.size()
  claim every i, sample in result.samples {
    if sample is some(point) {
      point.tick == part.from + i and block.readings[point.tick - block.start] is not none
    }
  }

  raw = block.readings[part.from - block.start..part.to - block.start]
  var samples =
    List.filled_by(raw.size, i => raw[i].map(value => Point { tick: part.from + i, value }))

  local = plan.within(part)
  for drift in local.drifts {
    ticks = drift.period.shared_with(part)
    for tick in ticks.from..ticks.to {
      if edit samples[tick - part.from] is some(point) { point.value -= drift.error_at(tick) }
    }
  }

  for mask in local.masks {
    for tick in mask.from..mask.to { samples[tick - part.from] = none }
  }

  readings = raw.count(reading => reading is not none)
  Stretch { samples, readings, masked: readings - samples.count(sample => sample is not none) }
}
