// Proves that counting from summaries equals one pass, and that nothing is paired across a gap.
//
// A summary is its samples with some points dropped, by three rules: a repeated gap, a point that
// the strain passes through, and an enclosed cycle. Each rule gives the same outcome whatever came
// before those points, so it makes no difference that the summary applied it early.
part of rainflow

// ## One pass

spec fn repeats_gap(stack: [Sample], next: Sample) -> Bool {
  stack.size >= 1 and next is none and stack[stack.size - 1] is none
}

spec fn extends(stack: [Sample], next: Sample) -> Bool {
  stack.size >= 2 and passes_through(stack[stack.size - 2], stack[stack.size - 1], next)
}

spec fn completed(stack: [Sample], next: Sample) -> Cycle? {
  if stack.size < 3 { return none }
  enclosed(stack[stack.size - 3], stack[stack.size - 2], stack[stack.size - 1], next)
}

// The unmatched points after one more sample.
spec fn left_by(stack: [Sample], next: Sample) -> [Sample] {
  claim result.size >= 1 and result[result.size - 1] == next

  if repeats_gap(stack, next) { return stack }
  if extends(stack, next) { return left_by(stack[..stack.size - 1], next) }
  if completed(stack, next) is not none { return left_by(stack[..stack.size - 2], next) }
  stack + [next]
}

// The cycles that one more sample completes.
spec fn closed_by(stack: [Sample], next: Sample) -> [Cycle] {
  claim every cycle in result { cycle.is_whole }

  if repeats_gap(stack, next) { return [] }
  if extends(stack, next) { return closed_by(stack[..stack.size - 1], next) }
  cycle = completed(stack, next) else return []
  [cycle] + closed_by(stack[..stack.size - 2], next)
}

spec fn left_by_all(stack: [Sample], samples: [Sample]) -> [Sample] {
  last = samples.last() else return stack
  left_by(left_by_all(stack, samples[..samples.size - 1]), last)
}

spec fn closed_by_all(stack: [Sample], samples: [Sample]) -> [Cycle] {
  claim every cycle in result { cycle.is_whole }

  last = samples.last() else return []
  earlier = samples[..samples.size - 1]
  closed_by_all(stack, earlier) + closed_by(left_by_all(stack, earlier), last)
}

spec fn halves_of(stack: [Sample]) -> [Cycle] {
  if stack.size < 2 { return [] }
  earlier = halves_of(stack[..stack.size - 1])
  from = stack[stack.size - 2] else return earlier
  to = stack[stack.size - 1] else return earlier
  earlier + [Cycle { from, to, is_whole: false }]
}

// How many times a pass that starts from `stack` finds this cycle, whole or half.
spec fn times_counted(stack: [Sample], samples: [Sample], cycle: Cycle) -> Int {
  closed_by_all(stack, samples).count_of(cycle)
    + halves_of(left_by_all(stack, samples)).count_of(cycle)
}

proof fn pass_splits(stack: [Sample], first: [Sample], second: [Sample]) {
  claim left_by_all(stack, first + second) == left_by_all(left_by_all(stack, first), second)
  claim closed_by_all(stack, first + second)
    == closed_by_all(stack, first) + closed_by_all(left_by_all(stack, first), second)

  if second.size > 0 { pass_splits(stack, first, second[..second.size - 1]) }
}

// ## Each rule can be applied early

proof fn passing_point_is_ignored(stack: [Sample], b: Sample, c: Sample) {
  require stack.size >= 1 and passes_through(stack[stack.size - 1], b, c)

  claim left_by(left_by(stack, b), c) == left_by(stack, c)
  claim closed_by(stack, b) + closed_by(left_by(stack, b), c) == closed_by(stack, c)

  if extends(stack, b) {
    passing_point_is_ignored(stack[..stack.size - 1], b, c)
  } else if completed(stack, b) is not none {
    prove completed(stack, c) == completed(stack, b) and not extends(stack, c)
    passing_point_is_ignored(stack[..stack.size - 2], b, c)
  }
}

// The swing that ends at a new point starts at least as far back as the point before it.
proof fn swing_only_grows(stack: [Sample], b: Sample) {
  require stack.size >= 1

  spec a = stack[stack.size - 1]

  require is_below(a, b) or is_below(b, a)

  spec after = left_by(stack, b)
  claim after.size >= 2
  claim after[after.size - 2] == a or passes_through(after[after.size - 2], a, b)

  if extends(stack, b) {
    swing_only_grows(stack[..stack.size - 1], b)
  } else if completed(stack, b) is not none {
    swing_only_grows(stack[..stack.size - 2], b)
  }
}

proof fn enclosed_cycle_is_found(stack: [Sample], b: Sample, c: Sample, d: Sample, cycle: Cycle) {
  require stack.size >= 1 and enclosed(stack[stack.size - 1], b, c, d) == cycle

  spec with_b = left_by(stack, b)
  spec with_c = left_by(with_b, c)
  claim left_by(with_c, d) == left_by(stack, d)
  claim closed_by(with_b, c) == []
  claim closed_by(with_c, d) == [cycle] + closed_by(with_b, d)
  claim closed_by(stack, b) + closed_by(with_b, d) == closed_by(stack, d)

  swing_only_grows(stack, b)
  passing_point_is_ignored(stack, b, d)
  prove not extends(with_b, c) and completed(with_b, c) is none
  prove with_c == with_b + [c]
  prove not extends(with_c, d) and completed(with_c, d) == cycle
}

// ## A summary stands for its samples

proof fn step_can_be_early(stack: [Sample], points: [Sample], next: Sample) {
  spec before = left_by_all(stack, points)
  claim left_by_all(stack, left_by(points, next)) == left_by(before, next)
  claim every cycle: Cycle {
    closed_by_all(stack, left_by(points, next)).count_of(cycle)
        + closed_by(points, next).count_of(cycle)
      == closed_by_all(stack, points).count_of(cycle) + closed_by(before, next).count_of(cycle)
  }

  if extends(points, next) {
    spec rest = points[..points.size - 1]
    step_can_be_early(stack, rest, next)
    passing_point_is_ignored(left_by_all(stack, rest), points[points.size - 1], next)
  } else if completed(points, next) is some(found) {
    spec rest = points[..points.size - 2]
    spec b = points[points.size - 2]
    spec c = points[points.size - 1]
    step_can_be_early(stack, rest, next)
    enclosed_cycle_is_found(left_by_all(stack, rest), b, c, next, found)
  }
}

proof fn summary_stands_in(stack: [Sample], samples: [Sample]) {
  spec points = left_by_all([], samples)
  claim left_by_all(stack, points) == left_by_all(stack, samples)
  claim every cycle: Cycle {
    closed_by_all([], samples).count_of(cycle) + closed_by_all(stack, points).count_of(cycle)
      == closed_by_all(stack, samples).count_of(cycle)
  }

  if samples.last() is some(last) {
    spec earlier = samples[..samples.size - 1]
    summary_stands_in(stack, earlier)
    step_can_be_early(stack, left_by_all([], earlier), last)
  }
}

// ## Gaps

proof fn step_keeps_gaps(record: [Sample], stack: [Sample], next: Sample) {
  claim have_like_gaps(record + left_by(stack, next), record + stack + [next])

  if extends(stack, next) {
    step_keeps_gaps(record, stack[..stack.size - 1], next)
  } else if completed(stack, next) is not none {
    step_keeps_gaps(record, stack[..stack.size - 2], next)
  }
}

proof fn step_stops_at_gap(before: [Sample], stack: [Sample], next: Sample) {
  require stack.size >= 1 and stack[0] is none

  claim left_by(before + stack, next) == before + left_by(stack, next)
  claim closed_by(before + stack, next) == closed_by(stack, next)
  claim left_by(stack, next)[0] is none

  spec whole = before + stack
  prove extends(whole, next) == extends(stack, next)
  if extends(stack, next) {
    step_stops_at_gap(before, stack[..stack.size - 1], next)
  } else if completed(stack, next) is not none {
    step_stops_at_gap(before, stack[..stack.size - 2], next)
  }
}

proof fn pass_stops_at_gap(before: [Sample], stack: [Sample], samples: [Sample]) {
  require stack.size >= 1 and stack[0] is none

  claim left_by_all(before + stack, samples) == before + left_by_all(stack, samples)
  claim closed_by_all(before + stack, samples) == closed_by_all(stack, samples)
  claim left_by_all(stack, samples).size >= 1 and left_by_all(stack, samples)[0] is none

  if samples.last() is some(last) {
    spec earlier = samples[..samples.size - 1]
    pass_stops_at_gap(before, stack, earlier)
    step_stops_at_gap(before, left_by_all(stack, earlier), last)
  }
}

proof fn halves_stop_at_gap(before: [Sample], stack: [Sample]) {
  require stack.size >= 1 and stack[0] is none

  claim halves_of(before + stack) == halves_of(before) + halves_of(stack)

  if stack.size >= 2 { halves_stop_at_gap(before, stack[..stack.size - 1]) }
}

proof fn settled_before_gap(before: [Sample], stack: [Sample], samples: [Sample], cycle: Cycle) {
  require stack.size >= 1 and stack[0] is none

  claim times_counted(before + stack, samples, cycle)
    == halves_of(before).count_of(cycle) + times_counted(stack, samples, cycle)

  pass_stops_at_gap(before, stack, samples)
  halves_stop_at_gap(before, left_by_all(stack, samples))
}

// ## Cycles are made of real readings

proof fn step_invents_nothing(stack: [Sample], next: Sample) {
  claim every sample in left_by(stack, next) { sample == next or stack.has(sample) }
  claim every cycle in closed_by(stack, next) { joins(stack, cycle) }

  if extends(stack, next) {
    step_invents_nothing(stack[..stack.size - 1], next)
  } else if completed(stack, next) is not none {
    step_invents_nothing(stack[..stack.size - 2], next)
  }
}

proof fn pass_invents_nothing(stack: [Sample], samples: [Sample]) {
  claim every sample in left_by_all(stack, samples) { stack.has(sample) or samples.has(sample) }
  claim every cycle in closed_by_all(stack, samples) { joins(stack + samples, cycle) }

  if samples.last() is some(last) {
    spec earlier = samples[..samples.size - 1]
    pass_invents_nothing(stack, earlier)
    step_invents_nothing(left_by_all(stack, earlier), last)
  }
}

proof fn count_invents_nothing(stack: [Sample], samples: [Sample], cycle: Cycle) {
  claim if times_counted(stack, samples, cycle) > 0 { joins(stack + samples, cycle) }

  pass_invents_nothing(stack, samples)
}

proof fn count_splits_at_gap(before: [Sample], after: [Sample], cycle: Cycle) {
  claim times_counted([], before + [none] + after, cycle)
    == times_counted([], before, cycle) + times_counted([none], after, cycle)

  spec stack = left_by_all([], before)
  spec with_gap = left_by(stack, none)
  spec settled = with_gap[..with_gap.size - 1]
  pass_splits([], before + [none], after)
  prove closed_by(stack, none) == []
  settled_before_gap(settled, [none], after, cycle)
}
