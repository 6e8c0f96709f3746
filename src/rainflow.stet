// Rainflow counting by the four-point method, in a form that can be done a block at a time.
part rainflow_proofs

import ./gaps { have_like_gaps }

// A corrected reading, and the tick at which it was taken.
pub data Point { tick: Int, value: Int }

// What the record has at one tick. It's none for a gap.
pub type Sample = Point?

// A swing between two turning points, of which `from` is the earlier. A whole cycle also comes
// back, and a half cycle doesn't.
pub data Cycle { from: Point, to: Point, is_whole: Bool }

pub fn Cycle.range(self) -> Int { (@to.value - @from.value).abs() }

// The same for claims, which have to cover values that are too far apart for an Int.
pub spec fn Cycle.exact_range(self) -> Int { max(@to.value - @from.value, @from.value - @to.value) }

pub fn Cycle.halves(self) -> Int {
  if @is_whole { 2 } else { 1 }
}

// Of two equal readings the later counts as higher, so no pairing depends on which is seen first.
// That can make a cycle whose range is 0, which reports leave out. A gap is neither above nor below
// anything, so nothing is paired across it.
fn is_below(low: Sample, high: Sample) -> Bool {
  low is some(a)
    and high is some(b)
    and (a.value < b.value or (a.value == b.value and a.tick < b.tick))
}

// Returns true if `b` adds nothing, because the strain passes through it without turning.
fn passes_through(a: Sample, b: Sample, c: Sample) -> Bool {
  (is_below(a, b) and is_below(b, c)) or (is_below(c, b) and is_below(b, a))
}

// Returns the cycle from `b` to `c`, if it lies inside the swing from `a` to `d`.
fn enclosed(a: Sample, b: Sample, c: Sample, d: Sample) -> Cycle? {
  is_inside = (is_below(a, c) and is_below(c, b) and is_below(b, d))
    or (is_below(d, b) and is_below(b, c) and is_below(c, a))
  if is_inside { Cycle { from: try b, to: try c, is_whole: true } } else { none }
}

// Adds a sample to the unmatched turning points, and moves the cycles that it completes to
// `cycles`.
fn add_sample(edit unmatched: List<Sample>, edit cycles: List<Cycle>, sample: Sample) {
  claim unmatched == left_by(old unmatched, sample)
  claim cycles == old cycles + closed_by(old unmatched, sample)

  loop {
    invariant left_by(unmatched, sample) == left_by(old unmatched, sample)
    invariant cycles + closed_by(unmatched, sample) == old cycles + closed_by(old unmatched, sample)

    size = unmatched.size
    if size >= 1 and sample is none and unmatched[size - 1] is none { return }
    if size >= 2 and passes_through(unmatched[size - 2], unmatched[size - 1], sample) {
      unmatched.truncate(size - 1)
    } else if size >= 3
        and enclosed(unmatched[size - 3], unmatched[size - 2], unmatched[size - 1], sample)
          is some(cycle) {
      cycles.push(cycle)
      unmatched.truncate(size - 2)
    } else {
      return unmatched.push(sample)
    }
  }
}

fn add_samples(edit unmatched: List<Sample>, samples: [Sample]) -> List<Cycle> {
  claim unmatched == left_by_all(old unmatched, samples)
  claim result == closed_by_all(old unmatched, samples)

  var cycles = List<Cycle>()
  for sample in samples { add_sample(edit unmatched, edit cycles, sample) }

  cycles
}

// Returns a half cycle for each two neighbors that have no gap between them.
fn half_cycles(unmatched: [Sample]) -> List<Cycle> {
  claim result == halves_of(unmatched)

  var halves = List<Cycle>()
  for at, sample in unmatched {
    if at > 0 and unmatched[at - 1] is some(from) and sample is some(to) {
      halves.push(Cycle { from, to, is_whole: false })
    }
  }

  halves
}

// A stretch of the record: its completed cycles, and its unmatched turning points and gaps.
pub data Summary { cycles: List<Cycle>, unmatched: List<Sample> }

// What one pass has completed by the end of these samples, and what it has left unmatched.
pub spec fn completed_in(samples: [Sample]) -> [Cycle] { closed_by_all([], samples) }

pub spec fn unmatched_in(samples: [Sample]) -> [Sample] { left_by_all([], samples) }

pub fn summarize(samples: [Sample]) -> Summary {
  claim result.cycles == completed_in(samples) and result.unmatched == unmatched_in(samples)

  var unmatched = List<Sample>()
  cycles = add_samples(edit unmatched, samples)
  Summary { cycles, unmatched }
}

// Counts a period from its stretches, in order. Each may be given as its samples, or as just its
// summary's unmatched points, in which case the caller adds that summary's cycles.
pub type Counter { unmatched: List<Sample> = [] }

// Whether this is just where one pass over `record` would be, with the same cycles `found`. It may
// have settled what lies before a gap, which one pass leaves until the end.
pub spec fn Counter.has_counted(self, record: [Sample], found: [Cycle]) -> Bool {
  opaque

  claim if result { @unmatched_count() <= unmatched_in(record).size }

  points = unmatched_in(record)
  settled = points.size - @unmatched.size
  @is_end_of(points) and is_permutation(found, completed_in(record) + halves_of(points[..settled]))
}

spec fn Counter.is_end_of(self, points: [Sample]) -> Bool {
  @unmatched.size <= points.size
    and @unmatched == points[points.size - @unmatched.size..]
    and (@unmatched.size == points.size or @unmatched.first() is some(none))
}

// Whether feeding `samples` to `before` leaves this Counter, and settles these cycles.
pub spec fn Counter.follows(self, before: Counter, samples: [Sample], settled: [Cycle]) -> Bool {
  opaque

  points = left_by_all(before.unmatched, samples)
  @is_end_of(points)
    and settled
      == closed_by_all(before.unmatched, samples)
        + halves_of(points[..points.size - @unmatched.size])
}

pub fn Counter.new() -> Counter {
  claim result.unmatched.is_empty() and result.has_counted([], [])

  Counter {}
}

pub fn Counter.unmatched_count(self) -> Size { @unmatched.size }

// Returns the cycles that these samples settle.
pub fn Counter.feed(edit self, samples: [Sample]) -> List<Cycle> {
  claim @follows(old self, samples, result)

  var cycles = add_samples(edit @unmatched, samples)

  // What lies before a gap can never be matched, so it needn't stay in memory. The search is only
  // made after a new gap, since it may be long.
  if samples.has(none) and @unmatched.find_last_where(sample => sample is none) is some(gap) {
    cycles.append(half_cycles(@unmatched[..gap]))
    @unmatched.remove_range(0, gap)
  }

  cycles
}

pub spec fn Counter.leftovers(self) -> [Cycle] { halves_of(@unmatched) }

// Returns the half cycles that are left at the end of the period.
pub fn Counter.finish(take self) -> List<Cycle> {
  claim result == @leftovers()

  half_cycles(@unmatched)
}

// ## What's guaranteed

// All the cycles of a record, found with no blocks and no summaries.
pub spec fn one_pass(record: [Sample]) -> [Cycle] {
  completed_in(record) + halves_of(unmatched_in(record))
}

// **Blocks equal one pass.** A Counter that's given a block's summary finds each cycle, ticks and
// all, exactly as often as one pass that went on through the block.
pub proof fn summary_is_counted(
  before: Counter,
  after: Counter,
  record: [Sample],
  found: [Cycle],
  block: [Sample],
  settled: [Cycle],
) {
  require before.has_counted(record, found) and after.follows(before, unmatched_in(block), settled)

  claim after.has_counted(record + block, found + completed_in(block) + settled)

  spec points = unmatched_in(record)
  spec dropped = points[..points.size - before.unmatched.size]
  spec later = left_by_all(before.unmatched, block)
  pass_splits([], record, block)
  summary_stands_in(before.unmatched, block)
  spec more = later[..later.size - after.unmatched.size]
  prove points == dropped + before.unmatched
  if dropped.size > 0 { pass_stops_at_gap(dropped, before.unmatched, block) }
  prove unmatched_in(record + block) == dropped + later
  prove completed_in(record + block)
    == completed_in(record) + closed_by_all(before.unmatched, block)
  if dropped.size > 0 and more.size > 0 { halves_stop_at_gap(dropped, more) }
  prove halves_of(dropped + more) == halves_of(dropped) + halves_of(more)
  prove (dropped + later)[..dropped.size + later.size - after.unmatched.size] == dropped + more
  prove after.is_end_of(dropped + later)
  prove every cycle: Cycle {
    (found + completed_in(block) + settled).count_of(cycle)
      == (completed_in(record + block) + halves_of(dropped + more)).count_of(cycle)
  }
}

// A block's summary has all of its gaps, whatever came before it.
pub proof fn summary_keeps_gaps(record: [Sample], block: [Sample]) {
  claim have_like_gaps(record + unmatched_in(block), record + block)

  if block.last() is some(last) {
    spec earlier = block[..block.size - 1]
    summary_keeps_gaps(record, earlier)
    step_keeps_gaps(record, unmatched_in(earlier), last)
  }
}

// However long a gap is, one `none` is its summary.
pub proof fn gap_is_summarized(gap: [Sample]) {
  require gap.size > 0 and every sample in gap { sample is none }

  claim unmatched_in(gap) == [none] and completed_in(gap) == []

  if gap.size > 1 { gap_is_summarized(gap[..gap.size - 1]) }
}

// With its leftovers, a Counter has found all the cycles.
pub proof fn count_is_complete(counter: Counter, record: [Sample], found: [Cycle]) {
  require counter.has_counted(record, found)

  claim is_permutation(found + counter.leftovers(), one_pass(record))

  spec points = unmatched_in(record)
  spec dropped = points[..points.size - counter.unmatched.size]
  if dropped.size > 0 { halves_stop_at_gap(dropped, counter.unmatched) }
}

pub proof fn no_reading_is_invented(record: [Sample], cycle: Cycle) {
  require one_pass(record).count_of(cycle) > 0

  claim joins(record, cycle)

  count_invents_nothing([], record, cycle)
}

// **Gaps.** Both ends of each cycle are readings from the same side of any gap.
pub proof fn no_cycle_crosses_a_gap(before: [Sample], after: [Sample], cycle: Cycle) {
  require one_pass(before + [none] + after).count_of(cycle) > 0

  claim joins(before, cycle) or joins(after, cycle)

  count_splits_at_gap(before, after, cycle)
  count_invents_nothing([], before, cycle)
  count_invents_nothing([none], after, cycle)
}

spec fn joins(samples: [Sample], cycle: Cycle) -> Bool {
  samples.has(some(cycle.from)) and samples.has(some(cycle.to))
}
