import random
import ./astm

// With so few values, ties are common.
type Level = Int where 0 <= it <= 4

fn samples_of(record: [Int?]) -> List<Sample> {
  List.filled_by(record.size, tick => record[tick].map(value => Point { tick, value }))
}

fn in_order(cycles: [Cycle]) -> List<Cycle> {
  cycles.sorted_by(cycle => (cycle.from.tick, cycle.to.tick))
}

fn count_at_once(record: [Int?]) -> List<Cycle> {
  var counter = Counter()
  cycles = counter.feed(samples_of(record))
  in_order(cycles + counter.finish())
}

fn count_in_blocks(record: [Int?], block_size: Int) -> List<Cycle> {
  var counter = Counter(), cycles = List<Cycle>()
  for block in samples_of(record).chunks(block_size) {
    summary = summarize(block)
    cycles += summary.cycles + counter.feed(summary.unmatched)
  }

  in_order(cycles + counter.finish())
}

fn check_record(record: [Int?], block_size: Int) {
  cycles = count_at_once(record)
  expect count_in_blocks(record, block_size) == cycles

  var ranges = List<Int>()
  for cycle in cycles {
    expect cycle.from.tick < cycle.to.tick
    expect not record[cycle.from.tick..cycle.to.tick].has(none)
    if cycle.range() > 0 {
      ranges.grow_by(if cycle.is_whole { 2 } else { 1 }, cycle.range())
    }
  }

  expect ranges.sorted() == astm.half_cycle_ranges(record)
}

test "the standard's example has one whole cycle, from -1 to 3" {
  whole = count_at_once([-2, 1, -3, 5, -1, 3, -4, 4, -2]).filter(cycle => cycle.is_whole)
  expect whole.map(cycle => (cycle.from.tick, cycle.to.tick, cycle.range())) == [(4, 5, 4)]
}

test "a jump across a gap is no cycle" {
  expect count_at_once([0, none, 900, none, none, -900]).is_empty()
}

test "a steady vibration leaves only its ends unmatched" {
  record: List<Int?> = List.filled_by(1_000, tick => tick % 2 * 10)
  expect summarize(samples_of(record)).unmatched.size == 2
}

test "a counter forgets what lies before a gap" {
  var counter = Counter()
  _ = counter.feed(samples_of([1, 5, none, 2, 6, none, none, 3]))
  expect counter.unmatched.size == 2
}

test "every short record is counted as the standard says, in blocks of any size" {
  levels: List<Int?> = [none, 0, 1, 2]
  for code in 0..4.pow(7) {
    record = List.filled_by(7, tick => levels[(code >> (2 * tick)) & 3])
    check_record(record, 1 + code % 5)
  }
}

test "generated records are counted as the standard says" (levels: List<Level?>, extra: Level) {
  check_record(levels.map(level => level.map(value => Int(value))), 2 + extra)
}

test "long records are counted as the standard says" (seed: u64) {
  var rng = random.new(seed), record = List<Int?>()
  spread = 2 + rng.below(60)
  for _ in 0..400 {
    record.push(if rng.below(150) == 0 { none } else { rng.below(spread) })
  }

  check_record(record, 1 + rng.below(90))
}

// The totals above can't tell one whole cycle from two halves, or which points were paired.
test "where no two readings are equal, each cycle is just the one that the standard finds" (
  seed: u64,
) {
  var rng = random.new(seed), levels = List.filled_by(200, level => level)
  rng.shuffle(edit levels)
  record: List<Int?> = levels.map(level => if rng.below(60) == 0 { none } else { level })
  found = count_in_blocks(record, 1 + rng.below(50))
    .map(it => astm.Swing { from: it.from.value, to: it.to.value, is_whole: it.is_whole })
  expect found.sorted_by(it => it.from) == astm.swings(record).sorted_by(it => it.from)
}

// This follows from the rule for ties in NOTES.md. The standard finds a whole cycle in both.
test "a swing that returns exactly to its start is whole from a peak, but not from a valley" {
  expect count_at_once([-1_000, 0, -900, 0]).map(cycle => cycle.is_whole) == [false, true]
  expect count_at_once([1_000, 0, 900, 0]).map(cycle => cycle.is_whole) == [false, false, false]
}
