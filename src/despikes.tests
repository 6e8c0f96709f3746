import random

// Returns the position and the new value of each reading that's repaired.
fn repairs_of(record: [Int?], threshold: Threshold, reach: Reach) -> List<(Int, Int)> {
  despike = Despike { period: Period { from: 0, to: 1 }, threshold, reach }
  samples = List.filled_by(record.size, tick => record[tick].map(value => Point { tick, value }))
  despike.repairs(samples).filter_map(repair => repair.map(point => (point.tick, point.value)))
}

expect repairs_of([10, 20, 900, 40, 50], 100, 1) == [(2, 40)]
expect repairs_of([], 100, 1) == []

test "a reading that's exactly the threshold from its median stays" {
  expect repairs_of([0, 100, 0, 0, -100, 0], 100, 1) == []
  expect repairs_of([0, 101, 0, 0, -101, 0], 100, 1) == [(1, 0), (4, 0)]
}

test "a burst is only repaired if it's no longer than the reach" {
  expect repairs_of([0, 0, 900, 900, 0, 0], 100, 1) == []
  expect repairs_of([0, 0, 900, 900, 0, 0], 100, 2) == [(2, 0), (3, 0)]
}

test "a spike within reach of a gap or an end stays" {
  expect repairs_of([0, 0, none, 0, 900, 0, 0, 0], 100, 1) == [(4, 0)]
  expect repairs_of([0, 0, none, 0, 900, 0, 0, 0], 100, 2) == []
  expect repairs_of([900, 0, 0, 0, 900], 100, 1) == []
}

test "the moving window gives what sorting each window does" (seed: u64, reach: Reach) {
  var rng = random.new(seed)
  spread = 2 + rng.below(40)
  threshold = 1 + rng.below(spread / 2)
  record: List<Int?> =
    List.filled_by(300, _ => if rng.below(6 * reach) == 0 { none } else { rng.below(spread) - 9 })

  var expected = List<(Int, Int)>()
  for tick in reach..record.size - reach {
    value = record[tick] else continue
    window = record[tick - reach..tick + reach + 1]
    if window.has(none) { continue }
    median = window.filter_map(it => it).sorted()[reach]
    if (value - median).abs() > threshold { expected.push((tick, median)) }
  }

  expect repairs_of(record, threshold, reach) == expected
}
