// Repairs spikes by a moving median.
import ./period { Period }
import ./rainflow { Point, Sample }

pub const max_reach = 50

pub type Reach = Int where 1 <= it <= max_reach

pub type Threshold = Int where 1 <= it <= i32.max_value()

// A reading's window is its own tick and `reach` ticks on each side. If a reading of the period is
// more than `threshold` from its window's median, it's given that median.
pub data Despike { period: Period, threshold: Threshold, reach: Reach }

// ## What a repair is

// Fewer than half of the values are below it, and fewer than half are above.
pub spec fn is_median(median: Int, values: [Int]) -> Bool {
  2 * values.count(value => value < median) < values.size
    and 2 * values.count(value => value > median) < values.size
}

pub spec fn values_in(window: [Sample]) -> [Int] { window.map(sample => sample?.value else 0) }

// What the middle reading of a window becomes, or none if it stays.
pub spec fn Despike.repair_of(self, window: [Sample]) -> Point? {
  opaque

  if window.any(sample => sample is none) { return none }
  middle = try try window.get(@reach)
  median = try values_in(window).first_where(value => is_median(value, values_in(window)))
  if -@threshold <= middle.value - median <= @threshold { return none }
  Point { tick: middle.tick, value: median }
}

// The repair of one sample, if the first `size` samples have all of its window.
pub spec fn Despike.repair_in(self, samples: [Sample], size: Int, at: Int) -> Point? {
  if not (@reach <= at < min(size, samples.size) - @reach) { return none }
  @repair_of(samples[at - @reach..at + @reach + 1])
}

// ## Finding them

// Returns the repair of each sample, whether or not it's in the period. Those within reach of
// either end have no whole window, and so no repair.
pub fn Despike.repairs(self, samples: [Sample]) -> List<Point?> {
  claim result.size == samples.size
  claim every i, repair in result { repair == @repair_in(samples, samples.size, i) }

  width = 2 * @reach + 1
  var repairs = List<Point?>.filled(samples.size, none)
  var sorted = List<Int>()  // the latest values since a gap, up to a window of them
  for at, sample in samples {
    invariant sorted.size <= width and sorted.size <= at
    invariant is_sorted_from(sorted, samples[at - sorted.size..at])
    invariant sorted.size == width or sorted.size == at or samples[at - sorted.size - 1] is none

    spec kept = min(sorted.size, width - 1)

    point = sample else {
      sorted.clear()
      continue
    }

    if sorted.size == width {
      remove_value(edit sorted, point_at(samples, at - width).value)
    }

    prove is_sorted_from(sorted, samples[at - kept..at]) by {
      if kept == width - 1 and at >= width {
        prove values_in(samples[at - width..at])
          == [samples[at - width]?.value else 0] + values_in(samples[at - kept..at])
      }
    }

    insert_value(edit sorted, point.value)
    prove values_in(samples[at - kept..at + 1]) == values_in(samples[at - kept..at]) + [point.value]
    if sorted.size < width { continue }

    proof @middle_is_the_median(samples[at + 1 - width..at + 1], sorted)
    middle = point_at(samples, at - @reach)
    median = sorted[@reach]
    if (middle.value - median).abs() > @threshold {
      repairs[at - @reach] = Point { tick: middle.tick, value: median }
    }
  }

  repairs
}

fn point_at(samples: [Sample], at: Int) -> Point {
  samples[at] else panic("a full window has no gap")
}

fn insert_value(edit sorted: List<Int>, value: Int) {
  claim if is_ascending(old sorted) { is_ascending(sorted) }
  claim is_permutation(sorted, old sorted + [value])

  sorted.insert(sorted.partition_point(other => other < value), value)
}

fn remove_value(edit sorted: List<Int>, value: Int) {
  claim if is_ascending(old sorted) and (old sorted).has(value) {
    is_ascending(sorted) and is_permutation([value] + sorted, old sorted)
  }

  _ = sorted.remove(sorted.partition_point(other => other < value))
}

// ## Proofs

spec fn is_ascending(values: [Int]) -> Bool {
  every j in 0..values.size {
    every i in 0..j { values[i] <= values[j] }
  }
}

spec fn is_sorted_from(sorted: [Int], window: [Sample]) -> Bool {
  window.all(sample => sample is not none)
    and is_ascending(sorted)
    and is_permutation(sorted, values_in(window))
}

pub proof fn medians_agree(values: [Int], a: Int, b: Int) {
  require is_median(a, values) and is_median(b, values)

  claim a == b

  counts_overlap(values, value => value >= a, value => value <= b)
  counts_overlap(values, value => value >= b, value => value <= a)
}

pub proof fn median_is_a_value(values: [Int], median: Int) {
  require is_median(median, values)

  claim values.has(median)

  counts_overlap(values, value => value >= median, value => value <= median)
}

proof fn Despike.middle_is_the_median(self, window: [Sample], sorted: [Int]) {
  require sorted.size == 2 * @reach + 1
    and window.size == sorted.size
    and is_sorted_from(sorted, window)

  spec median = sorted[@reach]
  claim window[@reach] is some(middle)
    and @repair_of(window)
      == if -@threshold <= middle.value - median <= @threshold {
        none
      } else {
        Point { tick: middle.tick, value: median }
      }

  prove sorted == sorted[..@reach] + [median] + sorted[@reach + 1..]
  prove sorted[..@reach].count(value => value > median) == 0
  prove is_median(median, sorted)
  if values_in(window).first_where(value => is_median(value, values_in(window))) is some(found) {
    medians_agree(values_in(window), found, median)
  }
}
