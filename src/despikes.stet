// Repairs spikes by a moving median.
import ./period { Period }
import ./rainflow { Point, Sample }

pub const max_reach = 50

pub type Reach = Int where 1 <= it <= max_reach

pub type Threshold = Int where 1 <= it <= i32.max_value()

// A reading's window is its own tick and `reach` ticks on each side. If a reading of the period is
// more than `threshold` from its window's median, it's given that median.
pub data Despike { period: Period, threshold: Threshold, reach: Reach }

// ## What a repair is

// Fewer than half of the values are below it, and fewer than half are above.
pub spec fn is_median(median: Int, values: [Int]) -> Bool {
  2 * values.count(value => value < median) < values.size
    and 2 * values.count(value => value > median) < values.size
}

pub spec fn values_in(window: [Sample]) -> [Int] { window.map(sample => sample?.value else 0) }

// What the middle reading of a window becomes, or none if it stays.
pub spec fn Despike.repair_of(self, window: [Sample]) -> Point? {
  opaque

  if window.any(sample => sample is none) { return none }
  middle = try try window.get(@reach)
  median = try values_in(window).first_where(value => is_median(value, values_in(window)))
  if -@threshold <= middle.value - median <= @threshold { return none }
  Point { tick: middle.tick, value: median }
}

// ## Finding them

// Returns the repair of each sample, whether or not it's in the period. Those within reach of
// either end have no whole window, and so no repair.
pub fn Despike.repairs(self, samples: [Sample]) -> List<Point?> {
  claim result.size == samples.size
  claim every i, repair in result {
    repair
      == if @reach <= i < samples.size - @reach {
        @repair_of(samples[i - @reach..i + @reach + 1])
      } else {
        none
      }
  }

  width = 2 * @reach + 1
  var repairs = List<Point?>.filled(samples.size, none)
  var sorted = List<Int>()  // the latest values since a gap, up to a window of them
  for at, sample in samples {
    point = sample else {
      sorted.clear()
      continue
    }

    if sorted.size == width {
      remove_value(edit sorted, point_at(samples, at - width).value)
    }

    insert_value(edit sorted, point.value)
    if sorted.size < width { continue }

    middle = point_at(samples, at - @reach)
    median = sorted[@reach]
    if (middle.value - median).abs() > @threshold {
      repairs[at - @reach] = Point { tick: middle.tick, value: median }
    }
  }

  repairs
}

fn point_at(samples: [Sample], at: Int) -> Point {
  samples[at] else panic("a full window has no gap")
}

fn insert_value(edit sorted: List<Int>, value: Int) {
  sorted.insert(sorted.partition_point(other => other < value), value)
}

fn remove_value(edit sorted: List<Int>, value: Int) {
  _ = sorted.remove(sorted.partition_point(other => other < value))
}
