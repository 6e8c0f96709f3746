// Proves that going through each despike finds the repairs that are defined tick by tick.
part of stretch

proof fn repairs_grow(block: Block, plan: Plan, from: Tick, tick: Tick) {
  require from <= tick < max_tick

  claim repairs_in(block, plan, from, tick + 1)
    == repairs_in(block, plan, from, tick)
      + if repair_at(block, plan, tick) is some(point) { [point] } else { [] }
}

proof fn none_is_repaired(block: Block, plan: Plan, from: Tick, middle: Tick, to: Tick) {
  require from <= middle <= to and every tick in middle..to { plan.despike_at(tick) is none }
  decreases to

  claim repairs_in(block, plan, from, to) == repairs_in(block, plan, from, middle)

  if to > middle {
    none_is_repaired(block, plan, from, middle, to - 1)
    repairs_grow(block, plan, from, to - 1)
  }
}

proof fn repairs_are_in_place(block: Block, plan: Plan, from: Tick, to: Tick) {
  require from <= to
  decreases to

  claim every point in repairs_in(block, plan, from, to) {
    from <= point.tick < to and repair_at(block, plan, point.tick) == point
  }

  claim every tick in from..to {
    if repair_at(block, plan, tick) is some(point) { repairs_in(block, plan, from, to).has(point) }
  }

  if to > from { repairs_are_in_place(block, plan, from, to - 1) }
}

// A window only runs off the end of the samples if it's also outside the range of ticks.
proof fn window_is_whole(
  block: Block,
  plan: Plan,
  despike: Despike,
  ticks: Period,
  samples: [Sample],
  tick: Tick,
) {
  spec from = max(ticks.from - despike.reach, 0)

  require ticks.has(tick) and plan.despike_at(tick) == despike
  require samples.size == min(ticks.to + despike.reach, max_tick) - from
  require every i, sample in samples { sample == adjusted_at(block, plan, from + i) }

  claim despike.repair_in(samples, samples.size, tick - from) == repair_at(block, plan, tick)

  spec window = range_list(tick - despike.reach, tick + despike.reach + 1)
    .map(other => adjusted_at(block, plan, other))
  prove repair_at(block, plan, tick) == despike.repair_of(window)
  if tick < despike.reach { prove window[0] is none }
}
