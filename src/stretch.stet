// Applies corrections to raw readings.
part stretch_proofs

import ./blocks { Block, Reading }
import ./corrections { Effect, Plan }
import ./despikes { Despike }
import ./period { max_tick, Period, Tick }
import ./rainflow { Point, Sample }

// Part of a block, corrected and ready to be counted.
pub data Stretch {
  samples: List<Sample>,  // one for each tick
  readings: Int,          // how many raw readings it has
  masked: Int,            // how many of those became gaps
  repairs: List<Point>,   // those that a despike changed, in order
}

// A reading less its drift, or a gap if it's masked or there isn't one.
pub spec fn adjusted_sample(raw: Reading?, tick: Tick, effect: Effect) -> Sample {
  value = try raw
  :subtract(error) = effect else return none
  Point { tick, value: value - error }
}

pub spec fn adjusted_at(block: Block, plan: Plan, tick: Int) -> Sample {
  if not (0 <= tick < max_tick) { return none }
  adjusted_sample(block.reading_at(tick), tick, plan.effect_at(tick))
}

pub spec fn repair_at(block: Block, plan: Plan, tick: Tick) -> Point? {
  opaque

  claim if result is some(point) {
    point.tick == tick and adjusted_at(block, plan, tick) is not none
  }

  despike = try plan.despike_at(tick)
  ticks = range_list(tick - despike.reach, tick + despike.reach + 1)
  despike.repair_of(ticks.map(other => adjusted_at(block, plan, other)))
}

pub spec fn repairs_in(block: Block, plan: Plan, from: Tick, to: Tick) -> [Point] {
  range_list(from, to).filter_map(tick => repair_at(block, plan, tick))
}

// What's counted for each tick of a period.
pub spec fn corrected_samples(block: Block, part: Period, plan: Plan) -> [Sample] {
  range_list(part.from, part.to)
    .map(tick => repair_at(block, plan, tick) else adjusted_at(block, plan, tick))
}

pub spec fn readings_in(block: Block, part: Period) -> Int {
  range_list(part.from, part.to).count(tick => block.reading_at(tick) is not none)
}

// The block has to have the ticks of `plan.context_of(part)`, and each of the plan's despikes has
// to overlap the part.
pub fn Stretch.of(block: Block, part: Period, plan: Plan) -> Stretch {
  proved require plan.is_in_order()

  // **Corrections.** A reading is kept unless it's masked, and its drift is subtracted once. It's
  // then repaired if its window calls for that.
  claim result.samples == corrected_samples(block, part, plan)
  claim result.repairs == repairs_in(block, plan, part.from, part.to)
  claim result.readings == readings_in(block, part)
  claim result.readings - result.masked == result.samples.count(sample => sample is not none)

  var samples = adjusted_samples(block, part, plan)
  repairs = find_repairs(block, part, plan)
  proof repairs_are_in_place(block, plan, part.from, part.to)
  for done, point in repairs {
    invariant every i, sample in samples {
      sample
        == if repair_at(block, plan, part.from + i) is some(repair)
            and repairs[..done].has(repair) {
              some(repair)
            } else {
              adjusted_at(block, plan, part.from + i)
            }
    }

    samples[point.tick - part.from] = point
  }

  readings = block.readings_for(part).count(reading => reading is not none)
  masked = readings - samples.count(sample => sample is not none)
  Stretch { samples, readings, masked, repairs }
}

fn find_repairs(block: Block, part: Period, plan: Plan) -> List<Point> {
  proved require plan.is_in_order()
  claim result == repairs_in(block, plan, part.from, part.to)

  var found = List<Point>()
  spec var done_to = part.from
  for done, despike in plan.despikes {
    invariant done_to
      == if done == 0 { part.from } else { min(plan.despikes[done - 1].period.to, part.to) }
    invariant found == repairs_in(block, plan, part.from, done_to)

    ticks = despike.period.shared_with(part)
    proof none_is_repaired(block, plan, part.from, done_to, ticks.from)
    around = ticks.widened(despike.reach)
    samples = adjusted_samples(block, around, plan)
    repairs = despike.repairs(samples)
    for tick in ticks.from..ticks.to {
      invariant found == repairs_in(block, plan, part.from, tick)

      prove plan.despike_at(tick) == despike
      proof window_is_whole(block, plan, despike, ticks, samples, tick)
      proof repairs_grow(block, plan, part.from, tick)
      if repairs[tick - around.from] is some(point) { found.push(point) }
    }

    spec done_to = ticks.to
  }

  proof none_is_repaired(block, plan, part.from, done_to, part.to)
  found
}

// Applies the masks and drifts.
fn adjusted_samples(block: Block, part: Period, plan: Plan) -> List<Sample> {
  proved require plan.is_in_order()
  claim result.size == part.size()
  claim every i, sample in result { sample == adjusted_at(block, plan, part.from + i) }

  raw = block.readings_for(part)
  var samples =
    List.filled_by(raw.size, i => raw[i].map(value => Point { tick: part.from + i, value }))

  local = plan.within(part)
  for done, drift in local.drifts {
    invariant every i in 0..raw.size {
      samples[i] == adjusted_sample(
        raw[i],
        part.from + i,
        Plan { drifts: local.drifts[..done] }.effect_at(part.from + i),
      )
    }

    ticks = drift.period.shared_with(part)
    for tick in ticks.from..ticks.to {
      if edit samples[tick - part.from] is some(point) { point.value -= drift.error_at(tick) }
    }
  }

  spec unmasked = samples
  for done, mask in local.masks {
    invariant every i in 0..raw.size {
      samples[i]
        == if local.masks[..done].any(it => it.has(part.from + i)) { none } else { unmasked[i] }
    }

    for tick in mask.from..mask.to { samples[tick - part.from] = none }
  }

  samples
}
