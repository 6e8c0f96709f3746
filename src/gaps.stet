// Counts the gaps in a record, each of which may hide damage.
import ./rainflow { Sample }

// Each unbroken gap that has a reading on both sides is counted once, at the reading that ends it.
pub spec fn gaps_in(record: [Sample]) -> Int {
  last = record.last() else return 0
  earlier = record[..record.size - 1]
  gaps_in(earlier)
    + if last is not none and ends_in_gap(earlier) and has_reading(earlier) { 1 } else { 0 }
}

spec fn ends_in_gap(record: [Sample]) -> Bool { record.last() is some(none) }

spec fn has_reading(record: [Sample]) -> Bool { record.any(sample => sample is not none) }

// Whether these have as many gaps, and will have whatever is added to both.
pub spec fn have_like_gaps(a: [Sample], b: [Sample]) -> Bool {
  gaps_in(a) == gaps_in(b) and has_reading(a) == has_reading(b) and ends_in_gap(a) == ends_in_gap(b)
}

pub data Gaps { count: Int = 0, has_reading: Bool = false, is_in_gap: Bool = false }

pub spec fn Gaps.describes(self, record: [Sample]) -> Bool {
  @count == gaps_in(record)
    and @has_reading == has_reading(record)
    and @is_in_gap == ends_in_gap(record)
}

// `record` is what came before these samples.
pub fn Gaps.feed(edit self, samples: [Sample], record: ProofOnly<List<Sample>>) {
  claim if (old self).describes(record) { @describes(record + samples) }

  for sample in samples {
    if sample is not none {
      if @is_in_gap and @has_reading { @count += 1 }
      @has_reading = true
    }

    @is_in_gap = sample is none
  }
}
