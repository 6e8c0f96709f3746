// Applies corrections to raw readings.
import ./blocks { Block, Reading }
import ./corrections { Effect, Plan }
import ./period { Period, Tick }
import ./rainflow { Point, Sample }

// Part of a block, corrected and ready to be counted.
pub data Stretch {
  samples: List<Sample>,  // one for each tick
  readings: Int,          // how many raw readings it has
  masked: Int,            // how many of those became gaps
}

// A reading less its drift, or a gap if it's masked or there isn't one.
pub spec fn corrected_sample(raw: Reading?, tick: Tick, effect: Effect) -> Sample {
  value = try raw
  :subtract(error) = effect else return none
  Point { tick, value: value - error }
}

// What's counted for each tick of a period.
pub spec fn corrected_samples(block: Block, part: Period, plan: Plan) -> [Sample] {
  range_list(part.from, part.to)
    .map(tick => corrected_sample(block.reading_at(tick), tick, plan.effect_at(tick)))
}

pub spec fn readings_in(block: Block, part: Period) -> Int {
  range_list(part.from, part.to).count(tick => block.reading_at(tick) is not none)
}

pub fn Stretch.of(block: Block, part: Period, plan: Plan) -> Stretch {
  proved require plan.is_in_order()

  // **Corrections.** A reading is kept unless it's masked, and its drift is subtracted once.
  claim result.samples == corrected_samples(block, part, plan)
  claim result.readings == readings_in(block, part)
  claim result.readings - result.masked == result.samples.count(sample => sample is not none)

  // A tick that has no reading is a gap, whatever the corrections say, and no reading is moved.
  claim result.samples.size == part.size()
  claim every i, sample in result.samples {
    if sample is some(point) {
      point.tick == part.from + i and block.readings[point.tick - block.start] is not none
    }
  }

  raw = block.readings[part.from - block.start..part.to - block.start]
  var samples =
    List.filled_by(raw.size, i => raw[i].map(value => Point { tick: part.from + i, value }))

  local = plan.within(part)
  for done, drift in local.drifts {
    invariant every i in 0..raw.size {
      samples[i] == corrected_sample(
        raw[i],
        part.from + i,
        Plan { drifts: local.drifts[..done] }.effect_at(part.from + i),
      )
    }

    ticks = drift.period.shared_with(part)
    for tick in ticks.from..ticks.to {
      if edit samples[tick - part.from] is some(point) { point.value -= drift.error_at(tick) }
    }
  }

  spec unmasked = samples
  for done, mask in local.masks {
    invariant every i in 0..raw.size {
      samples[i]
        == if local.masks[..done].any(it => it.has(part.from + i)) { none } else { unmasked[i] }
    }

    for tick in mask.from..mask.to { samples[tick - part.from] = none }
  }

  readings = raw.count(reading => reading is not none)
  Stretch { samples, readings, masked: readings - samples.count(sample => sample is not none) }
}
