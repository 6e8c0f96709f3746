// Assembles a report from a period's blocks.
import ./damage { DamageTable }
import ./gaps { Gaps }
import ./period { Period, Tick }
import ./rainflow { completed_in, Counter, Cycle, one_pass, Sample, unmatched_in }
import ./ranking { Ranking }
import ./rejection { Rejection }
import ./report { are_bins_of, are_worst_of, EventLimit, is_real, Report }
import ./selection { record_of, record_splits, repairs_in, Selection }
import ./state { State }
import ./stretch { Stretch }
import ./summaries { are_counts_of, are_largest_of, BlockSummary, counted_in_bin, RangeCount }
import ./walk { Piece }

// Only a swing that grows or shrinks for a million turns reaches this. A count has to hold every
// unmatched point, so this limits the memory that one can take from the others.
const max_unmatched = 1_000_000

// A count that's under way, to which a period is added a leg at a time.
pub type Tally {
  table: DamageTable,
  half_cycles: List<Int>,  // for each of the table's bins
  ranking: Ranking,
  counter: Counter,
  gaps: Gaps = Gaps {},
  readings: Int = 0,
  masked: Int = 0,
  repaired: Int = 0,
  record: ProofOnly<List<Sample>> = proof_only([]),  // the samples so far
  found: ProofOnly<List<Cycle>> = proof_only([]),    // the cycles that those have settled
}

// Whether the bins and the ranking are right for these cycles.
spec fn Tally.describes(self, cycles: [Cycle]) -> Bool {
  are_bins_of(@half_cycles, @table, cycles)
    and are_worst_of(@ranking.events, @ranking.limit, @table, cycles)
}

// Whether this has just what one pass over `record` would have.
spec fn Tally.is_in_step(self) -> Bool {
  @describes(@found)
    and @counter.has_counted(@record, @found)
    and @gaps.describes(@record)
    and @readings - @masked == @record.count(sample => sample is not none)
}

pub fn Tally.new(table: DamageTable, event_limit: EventLimit) -> Tally {
  claim result.table == table and result.ranking.limit == event_limit
  claim every state: State {
    every selection: Selection { result.covers(state, selection, selection.period.from) }
  }

  half_cycles = List.filled(table.bin_count(), 0)
  Tally { table, half_cycles, ranking: Ranking(event_limit), counter: Counter() }
}

// Adds the next leg of the selection's period.
pub fn Tally.add(edit self, state: State, selection: Selection, leg: Period) {
  claim @table == old @table and @ranking.limit == old @ranking.limit

  // It makes no difference how the readings are cut into blocks, or which summaries are out of
  // date.
  spec is_sound = state.is_valid() and (old self).covers(state, selection, leg.from)
  claim if succeeds and is_sound { @covers(state, selection, leg.to) }

  // It's only refused if one pass would have too many points unmatched.
  claim if fails and is_sound {
    any tick in leg.from..leg.to + 1 {
      unmatched_in(record_of(state, selection, selection.period.from, tick)).size > max_unmatched
    }
  }

  _ = walk.add_leg(edit self, state, selection, leg)
  if @is_too_large() { fail Rejection.unmatched }
}

pub fn Tally.finish(take self) -> Report {
  claim result.table == old @table and result.event_limit == old @ranking.limit

  // **Blocks equal one pass.**
  claim every state: State {
    every selection: Selection {
      if (old self).covers(state, selection, selection.period.to) { result.is_of(state, selection) }
    }
  }

  spec is_sound = @is_in_step()
  spec record = @record
  proof if is_sound { rainflow.count_is_complete(@counter, record, @found) }
  leftovers = replace(edit @counter, Counter()).finish()
  spec cycles = @found + leftovers
  @add_cycles(leftovers, @found)
  finished = Report {
    table: @table,
    event_limit: @ranking.limit,
    half_cycles: @half_cycles,
    events: @ranking.events,
    readings: @readings,
    masked: @masked,
    repaired: @repaired,
    gaps: @gaps.count,
  }

  proof if is_sound { order_is_ignored(finished, cycles, one_pass(record)) }
  prove every state: State {
    every selection: Selection {
      if is_sound
          and record == record_of(state, selection, selection.period.from, selection.period.to) {
        every event in finished.events { is_real(event.cycle, state, selection) }
      }
    }
  } by {
    events_are_real(finished, state, selection)
  }

  finished
}

// ## Adding one piece

pub Tally is walk.Total {
  spec fn covers(self, state: State, selection: Selection, to: Tick) -> Bool {
    from = selection.period.from
    from <= to
      and @is_in_step()
      and @record == record_of(state, selection, from, to)
      and @readings == state.readings_in(selection.channel, from, to)
      and @repaired == repairs_in(state, selection, from, to).size
  }

  fn add_piece(edit self, state: State, selection: Selection, part: Period, piece: Piece) {
    proof if selection.period.from <= part.from {
      record_splits(state, selection, selection.period.from, part.from, part.to)
    }

    spec samples = record_of(state, selection, part.from, part.to)
    match piece {
      :gap => {
        proof if piece.stands_for(state, selection, part) { rainflow.gap_is_summarized(samples) }
        @add_unmatched([none], proof_only(samples))
      }
      :summarized(summary) => @add_summary(summary, proof_only(samples))
      :unsummarized => @add_stretch(selection.stretch(state, part))
    }
  }

  fn is_too_large(self) -> Bool { @counter.unmatched_count() > max_unmatched }
}

// `samples` is what the summary stands for.
fn Tally.add_summary(edit self, summary: BlockSummary, samples: ProofOnly<List<Sample>>) {
  claim @record == old @record + samples and @readings == old @readings + summary.readings
  claim @repaired == old @repaired + summary.repaired
  claim if (old self).is_in_step() and summary.stands_for(samples, summary.readings) {
    @is_in_step()
  }

  @readings += summary.readings
  @masked += summary.masked
  @repaired += summary.repaired
  @add_completed(summary, proof_only(completed_in(samples)))
  @add_unmatched(summary.unmatched, samples)
}

fn Tally.add_stretch(edit self, stretch: Stretch) {
  claim @record == old @record + stretch.samples and @readings == old @readings + stretch.readings
  claim @repaired == old @repaired + stretch.repairs.size
  claim if (old self).is_in_step()
      and stretch.readings - stretch.masked == stretch.samples.count(sample => sample is not none) {
    @is_in_step()
  }

  summary = rainflow.summarize(stretch.samples)
  @readings += stretch.readings
  @masked += stretch.masked
  @repaired += stretch.repairs.size
  @add_cycles(summary.cycles, @found)
  @add_unmatched(summary.unmatched, proof_only(stretch.samples))
}

// Closes a piece whose own cycles have been added, by joining its unmatched points to those before
// it. All of the piece's gaps are among those points.
fn Tally.add_unmatched(edit self, unmatched: [Sample], samples: ProofOnly<List<Sample>>) {
  spec is_sound = unmatched == unmatched_in(samples)
    and (old self).describes(old @found + completed_in(samples))
    and (old @counter).has_counted(old @record, old @found)
    and (old @gaps).describes(old @record)
  claim @record == old @record + samples
  claim if is_sound {
    @describes(@found) and @counter.has_counted(@record, @found) and @gaps.describes(@record)
  }

  spec earlier = @found + completed_in(samples)
  settled = @counter.feed(unmatched)
  proof if is_sound {
    rainflow.summary_is_counted(old @counter, @counter, @record, @found, samples, settled)
  }

  proof rainflow.summary_keeps_gaps(@record, samples)
  @gaps.feed(unmatched, @record)
  @add_cycles(settled, proof_only(earlier))
  @found = proof_only(earlier + settled)
  @record = proof_only(@record + samples)
}

// ## Adding cycles to the bins and the ranking

// Adds a block's completed cycles, of which its summary has only the counts and the largest.
fn Tally.add_completed(edit self, summary: BlockSummary, cycles: ProofOnly<List<Cycle>>) {
  spec is_sound = (old self).describes(old @found)
    and are_counts_of(summary.counts, cycles)
    and are_largest_of(summary.largest, cycles)
    and cycles.all(cycle => cycle.is_whole)
  claim if is_sound { @describes(@found + cycles) }

  for count in summary.counts { @add_to_bin(count.range, 2 * count.cycles) }

  proof if is_sound {
    counts_stand_in(old @half_cycles, @half_cycles, @table, @found, summary.counts, cycles)
  }

  @ranking.offer_largest(summary.largest, @table, @found, cycles)
}

// `earlier` is the cycles that came before these.
fn Tally.add_cycles(edit self, cycles: [Cycle], earlier: ProofOnly<List<Cycle>>) {
  claim if (old self).describes(earlier) { @describes(earlier + cycles) }

  for at, cycle in cycles {
    invariant if (old self).describes(earlier) { @describes(earlier + cycles[..at]) }

    @add_to_bin(cycle.range(), cycle.halves())
    _ = @ranking.offer(cycle, @table, proof_only(earlier + cycles[..at]))
  }
}

fn Tally.add_to_bin(edit self, range: Int, halves: Int) {
  claim @half_cycles.size == old @half_cycles.size
  claim every bin, total in @half_cycles {
    total == (old @half_cycles)[bin] + if @table.is_in_bin(range, bin) { halves } else { 0 }
  }

  if range > 0 { @half_cycles[@table.bin_of(range)] += halves }
}

// ## Proofs

proof fn counts_stand_in(
  before: [Int],
  after: [Int],
  table: DamageTable,
  found: [Cycle],
  counts: [RangeCount],
  cycles: [Cycle],
) {
  require are_bins_of(before, table, found)
    and are_counts_of(counts, cycles)
    and cycles.all(cycle => cycle.is_whole)
  require after.size == before.size
  require every bin, halves in after {
    halves == before[bin] + 2 * counted_in_bin(counts, table, bin)
  }

  claim are_bins_of(after, table, found + cycles)
}

proof fn order_is_ignored(finished: Report, found: [Cycle], cycles: [Cycle]) {
  require finished.describes(found) and is_permutation(found, cycles)

  claim finished.describes(cycles)
}

proof fn events_are_real(finished: Report, state: State, selection: Selection) {
  spec period = selection.period

  require finished.describes(one_pass(record_of(state, selection, period.from, period.to)))

  claim every event in finished.events { is_real(event.cycle, state, selection) } by {
    report.every_cycle_is_real(state, selection, event.cycle)
  }
}
