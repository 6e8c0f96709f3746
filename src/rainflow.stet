// Rainflow counting by the four-point method, in a form that can be done a block at a time.

// A corrected reading, and the tick at which it was taken.
pub data Point { tick: Int, value: Int }

// What the record has at one tick. It's none for a gap.
pub type Sample = Point?

// A swing between two turning points, of which `from` is the earlier. A whole cycle also comes
// back, and a half cycle doesn't.
pub data Cycle { from: Point, to: Point, is_whole: Bool }

pub fn Cycle.range(self) -> Int { (@to.value - @from.value).abs() }

// Of two equal readings the later counts as higher, so no pairing depends on which is seen first.
// That can make a cycle whose range is 0, which reports leave out. A gap is neither above nor below
// anything, so nothing is paired across it.
fn is_below(low: Sample, high: Sample) -> Bool {
  low is some(a)
    and high is some(b)
    and (a.value < b.value or (a.value == b.value and a.tick < b.tick))
}

// Returns true if `b` adds nothing, because the strain passes through it without turning.
fn passes_through(a: Sample, b: Sample, c: Sample) -> Bool {
  (is_below(a, b) and is_below(b, c)) or (is_below(c, b) and is_below(b, a))
}

// Returns the cycle from `b` to `c`, if it lies inside the swing from `a` to `d`.
fn enclosed(a: Sample, b: Sample, c: Sample, d: Sample) -> Cycle? {
  is_inside = (is_below(a, c) and is_below(c, b) and is_below(b, d))
    or (is_below(d, b) and is_below(b, c) and is_below(c, a))
  if is_inside { Cycle { from: try b, to: try c, is_whole: true } } else { none }
}

// Adds a sample to the unmatched turning points, and moves the cycles that it completes to
// `cycles`.
fn add_sample(edit unmatched: List<Sample>, edit cycles: List<Cycle>, sample: Sample) {
  loop {
    size = unmatched.size
    if size >= 1 and sample is none and unmatched[size - 1] is none { return }
    if size >= 2 and passes_through(unmatched[size - 2], unmatched[size - 1], sample) {
      unmatched.truncate(size - 1)
    } else if size >= 3
        and enclosed(unmatched[size - 3], unmatched[size - 2], unmatched[size - 1], sample)
          is some(cycle) {
      cycles.push(cycle)
      unmatched.truncate(size - 2)
    } else {
      return unmatched.push(sample)
    }
  }
}

fn add_samples(edit unmatched: List<Sample>, samples: [Sample]) -> List<Cycle> {
  var cycles = List<Cycle>()
  for sample in samples { add_sample(edit unmatched, edit cycles, sample) }

  cycles
}

// Returns a half cycle for each two neighbors that have no gap between them.
fn half_cycles(unmatched: [Sample]) -> List<Cycle> {
  var halves = List<Cycle>()
  for i in 1..unmatched.size {
    if unmatched[i - 1] is some(from) and unmatched[i] is some(to) {
      halves.push(Cycle { from, to, is_whole: false })
    }
  }

  halves
}

// A stretch of the record: its completed cycles, and its unmatched turning points and gaps.
pub data Summary { cycles: List<Cycle>, unmatched: List<Sample> }

pub fn summarize(samples: [Sample]) -> Summary {
  var unmatched = List<Sample>()
  cycles = add_samples(edit unmatched, samples)
  Summary { cycles, unmatched }
}

// Counts a period from its stretches, in order. Each may be given as its samples, or as just its
// summary's unmatched points, in which case the caller adds that summary's cycles.
pub type Counter { unmatched: List<Sample> = [] }

pub fn Counter.new() -> Counter { Counter {} }

// Returns the cycles that these samples settle.
pub fn Counter.feed(edit self, samples: [Sample]) -> List<Cycle> {
  var cycles = add_samples(edit @unmatched, samples)

  // What lies before a gap can never be matched, so it needn't stay in memory. The search is only
  // made after a new gap, since it may be long.
  if samples.has(none) and @unmatched.find_last_where(sample => sample is none) is some(gap) {
    cycles.append(half_cycles(@unmatched[..gap]))
    @unmatched.remove_range(0, gap)
  }

  cycles
}

// Returns the half cycles that are left at the end of the period.
pub fn Counter.finish(take self) -> List<Cycle> { half_cycles(@unmatched) }
