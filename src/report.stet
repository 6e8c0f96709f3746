// Assembles a period's cycle counts and its most damaging events from its blocks.
part report_proofs

import ./corrections { effect_at }
import ./damage { DamageTable }
import ./gaps { Gaps, gaps_in }
import ./period { Period, Tick }
import ./rainflow {
  completed_in, Counter, Cycle, one_pass, Point, Sample, summary_is_counted, unmatched_in,
}
import ./ranking { Ranking }
import ./rejection { Rejection }
import ./selection { record_of, record_splits, repairs_in, sample_at, Selection }
import ./state { State }
import ./stretch { Stretch }
import ./summaries {
  are_counts_of, are_largest_of, BlockSummary, comes_before, counted_in_bin, max_events, RangeCount,
}
import ./walk { Piece }

// Only a swing that grows or shrinks for a million turns reaches this. Without it, such a record
// would use up the session's memory, and its draft would be lost.
const max_unmatched = 1_000_000

pub type EventLimit = Int where 0 <= it <= max_events

// Cycles and damage are both counted in halves, so that they're exact.
pub data Event { cycle: Cycle, damage_halves: i128 }

pub type Report {
  pub readonly table: DamageTable,
  pub readonly readings: Int = 0,
  pub readonly masked: Int = 0,
  pub readonly repaired: Int = 0,
  pub readonly gaps: Gaps = Gaps {},
  pub readonly half_cycles: List<Int>,  // for each of the table's bins
  pub readonly ranking: Ranking,
  record: ProofOnly<List<Sample>> = proof_only([]),  // the samples so far
  found: ProofOnly<List<Cycle>> = proof_only([]),    // the cycles so far
}

// ## What a report means

// Whether the counts and events are those of one pass over the period's corrected readings.
pub spec fn Report.is_of(self, state: State, selection: Selection, period: Period) -> Bool {
  record = record_of(state, selection, period.from, period.to)
  @describes(one_pass(record))
    and @readings == state.readings_in(selection.channel, period.from, period.to)
    and @readings - @masked == record.count(sample => sample is not none)
    and @repaired == repairs_in(state, selection, period.from, period.to).size
    and @gaps.count == gaps_in(record)
    and every event in @ranking.events { is_real(event.cycle, state, selection, period) }
}

// Whether this has the right count in each bin, and the right events, for these cycles.
pub spec fn Report.describes(self, cycles: [Cycle]) -> Bool {
  are_bins_of(@half_cycles, @table, cycles)
    and are_worst_of(@ranking.events, @ranking.limit, @table, cycles)
}

spec fn are_bins_of(half_cycles: [Int], table: DamageTable, cycles: [Cycle]) -> Bool {
  half_cycles.size == table.rows.size + 1
    and every bin, halves in half_cycles { halves == halves_in_bin(cycles, table, bin) }
}

spec fn halves_in(cycle: Cycle) -> Int {
  if cycle.is_whole { 2 } else { 1 }
}

spec fn halves_in_bin(cycles: [Cycle], table: DamageTable, bin: Int) -> Int {
  cycles.sum(cycle => if table.is_in_bin(cycle.exact_range(), bin) { halves_in(cycle) } else { 0 })
}

// Each event is one of the cycles, and no cycle is left out that deserves a place.
pub spec fn are_worst_of(events: [Event], limit: Int, table: DamageTable, cycles: [Cycle]) -> Bool {
  is_ranking(events, limit, table) and every cycle: Cycle {
    times_listed(events, cycle) == cycles.count_of(cycle)
      or (times_listed(events, cycle) < cycles.count_of(cycle)
        and is_outranked(cycle, events, limit, table))
  }
}

spec fn times_listed(events: [Event], cycle: Cycle) -> Int {
  events.count(event => event.cycle == cycle)
}

pub spec fn is_ranking(events: [Event], limit: Int, table: DamageTable) -> Bool {
  events.size <= limit
    and every event in events { event.damage_halves == damage_by(event.cycle, table) > 0 }
    and every j in 0..events.size {
      every i in 0..j { not is_worse(events[j].cycle, events[i].cycle, table) }
    }
}

// It does no damage, or else the list is full of cycles that are at least as bad.
pub spec fn is_outranked(cycle: Cycle, events: [Event], limit: Int, table: DamageTable) -> Bool {
  damage_by(cycle, table) == 0
    or (events.size == limit and every event in events { not is_worse(cycle, event.cycle, table) })
}

pub spec fn is_worse(a: Cycle, b: Cycle, table: DamageTable) -> Bool {
  damage_by(a, table) > damage_by(b, table)
    or (damage_by(a, table) == damage_by(b, table) and comes_before(a, b))
}

// This is in halves.
spec fn damage_by(cycle: Cycle, table: DamageTable) -> Int {
  damage = table.damage_of(cycle.exact_range())
  if cycle.is_whole { 2 * damage } else { damage }
}

// Both ends are corrected readings of the period, and so is every tick between them.
spec fn is_real(cycle: Cycle, state: State, selection: Selection, period: Period) -> Bool {
  period.has(cycle.from.tick)
    and period.has(cycle.to.tick)
    and sample_at(state, selection, cycle.from.tick) == cycle.from
    and sample_at(state, selection, cycle.to.tick) == cycle.to
    and every tick in min(cycle.from.tick, cycle.to.tick)..max(cycle.from.tick, cycle.to.tick) {
      state.reading_at(selection.channel, tick) is not none
        and effect_at(selection.log, tick) is not :masked
    }
}

// **Gaps.** No cycle that a report counts runs across a tick that's masked or has no reading.
pub proof fn every_cycle_is_real(state: State, selection: Selection, period: Period, cycle: Cycle) {
  spec record = record_of(state, selection, period.from, period.to)

  require one_pass(record).count_of(cycle) > 0

  claim is_real(cycle, state, selection, period)

  rainflow.no_reading_is_invented(record, cycle)
  prove record.has(some(cycle.from)) and record.has(some(cycle.to))
  prove period.has(cycle.from.tick) and period.has(cycle.to.tick)
  prove every tick in min(cycle.from.tick, cycle.to.tick)..max(cycle.from.tick, cycle.to.tick) {
    sample_at(state, selection, tick) is not none
  } by {
    spec at = tick - period.from
    if record[at] is none {
      // The cycle would then lie on one side of this tick, though it has an end on each.
      prove record == record[..at] + [none] + record[at + 1..]
      rainflow.no_cycle_crosses_a_gap(record[..at], record[at + 1..], cycle)
    }
  }
}

// ## Making one

// A report that's under way, to which a period is added a leg at a time.
pub type Tally { report: Report, counter: Counter }

pub fn Tally.new(table: DamageTable, event_limit: EventLimit) -> Tally {
  claim result.report.table == table and result.report.ranking.limit == event_limit
  claim every state: State {
    every selection: Selection { result.covers(state, selection, selection.period.from) }
  }

  report = Report {
    table,
    ranking: Ranking(event_limit),
    half_cycles: List.filled(table.bin_count(), 0),
  }

  Tally { report, counter: Counter() }
}

// Adds the next leg of the selection's period.
pub fn Tally.add(edit self, state: State, selection: Selection, leg: Period) {
  claim @report.table == old @report.table and @report.ranking.limit == old @report.ranking.limit

  spec from = selection.period.from

  // It makes no difference how the readings are cut into blocks, or which summaries are out of
  // date.
  spec is_sound = state.is_valid() and (old self).covers(state, selection, leg.from)
  claim if succeeds and is_sound { @covers(state, selection, leg.to) }

  // It's only refused if one pass would have too many points unmatched.
  claim if fails and is_sound {
    any tick in leg.from..leg.to + 1 {
      unmatched_in(record_of(state, selection, from, tick)).size > max_unmatched
    }
  }

  _ = walk.add_leg(edit self, state, selection, leg)
  if @is_too_large() { fail Rejection.unmatched }
}

pub Tally is walk.Total {
  // Whether this is just where one pass over those ticks would be.
  spec fn covers(self, state: State, selection: Selection, to: Tick) -> Bool {
    from = selection.period.from
    from <= to and @report.has_covered(@counter, state, selection, from, to)
  }

  fn add_piece(edit self, state: State, selection: Selection, part: Period, piece: Piece) {
    proof if selection.period.from <= part.from {
      record_splits(state, selection, selection.period.from, part.from, part.to)
    }

    spec samples = record_of(state, selection, part.from, part.to)
    match piece {
      :gap => @report.add_gap(edit @counter, proof_only(samples))
      :summarized(summary) => @report.add_summary(edit @counter, summary, proof_only(samples))
      :unsummarized => {
        stretch = state.stretch(selection.channel, part, selection.plan, selection.log)
        prove if state.is_valid() { stretch.samples == samples }
        @report.add_stretch(edit @counter, stretch)
      }
    }
  }

  fn is_too_large(self) -> Bool { @counter.unmatched_count() > max_unmatched }
}

pub fn Tally.finish(take self) -> Report {
  claim result.table == @report.table and result.ranking.limit == @report.ranking.limit

  // **Blocks equal one pass.**
  claim every state: State {
    every selection: Selection {
      if @covers(state, selection, selection.period.to) {
        result.is_of(state, selection, selection.period)
      }
    }
  }

  Tally { report: begun, counter } = take self
  var report = begun
  spec is_sound = report.is_in_step(counter)
  proof if is_sound {
    rainflow.count_is_complete(counter, report.record, report.found)
  }

  report.add_cycles(counter.finish())
  proof if is_sound {
    order_is_ignored(report, report.found, one_pass(report.record))
  }

  prove every state: State {
    every selection: Selection {
      every period: Period {
        if is_sound and report.record == record_of(state, selection, period.from, period.to) {
          every event in report.ranking.events { is_real(event.cycle, state, selection, period) }
        }
      }
    }
  } by {
    events_are_real(report, state, selection, period)
  }

  report
}

pub fn Report.damage_halves(self, bin: Size) -> i128 {
  i128(@half_cycles[bin]) * @table.damage_in(bin)
}

fn Report.add_gap(edit self, edit counter: Counter, samples: ProofOnly<List<Sample>>) {
  spec is_sound = (old self).is_in_step(old counter)
    and samples.size > 0
    and samples.all(sample => sample is none)
  claim @record == old @record + samples
  claim if is_sound { @is_in_step(counter) }

  settled = counter.feed([none])
  @count_gaps([none], samples)
  proof if is_sound { rainflow.gap_is_summarized(samples) }
  proof if is_sound {
    summary_is_counted(old counter, counter, @record, @found, samples, settled)
  }

  @add_cycles(settled)
  @record = proof_only(@record + samples)
}

// `samples` is what the summary stands for.
fn Report.add_summary(
  edit self,
  edit counter: Counter,
  summary: BlockSummary,
  samples: ProofOnly<List<Sample>>,
) {
  spec is_sound =
    (old self).is_in_step(old counter) and summary.stands_for(samples, summary.readings)
  claim @record == old @record + samples and @readings == old @readings + summary.readings
  claim @repaired == old @repaired + summary.repaired
  claim if is_sound { @is_in_step(counter) }

  @readings += summary.readings
  @masked += summary.masked
  @repaired += summary.repaired
  @add_completed(summary, proof_only(completed_in(samples)))
  settled = counter.feed(summary.unmatched)
  @count_gaps(summary.unmatched, samples)
  proof if is_sound {
    summary_is_counted(old counter, counter, @record, old @found, samples, settled)
  }

  @add_cycles(settled)
  @record = proof_only(@record + samples)
}

fn Report.add_stretch(edit self, edit counter: Counter, stretch: Stretch) {
  spec is_sound = (old self).is_in_step(old counter)
    and stretch.readings - stretch.masked == stretch.samples.count(sample => sample is not none)
  claim @record == old @record + stretch.samples and @readings == old @readings + stretch.readings
  claim @repaired == old @repaired + stretch.repairs.size
  claim if is_sound { @is_in_step(counter) }

  summary = rainflow.summarize(stretch.samples)
  @readings += stretch.readings
  @masked += stretch.masked
  @repaired += stretch.repairs.size
  @add_cycles(summary.cycles)
  settled = counter.feed(summary.unmatched)
  @count_gaps(summary.unmatched, proof_only(stretch.samples))
  proof if is_sound {
    summary_is_counted(old counter, counter, @record, old @found, stretch.samples, settled)
  }

  @add_cycles(settled)
  @record = proof_only(@record + stretch.samples)
}

// The points that these samples leave unmatched have all of their gaps among them.
fn Report.count_gaps(edit self, unmatched: [Sample], samples: ProofOnly<List<Sample>>) {
  claim if (old @gaps).describes(@record) and unmatched == unmatched_in(samples) {
    @gaps.describes(@record + samples)
  }

  proof rainflow.summary_keeps_gaps(@record, samples)
  @gaps.feed(unmatched, @record)
}

// Adds a block's completed cycles, of which its summary has only the counts and the largest.
fn Report.add_completed(edit self, summary: BlockSummary, cycles: ProofOnly<List<Cycle>>) {
  claim @found == old @found + cycles
  claim if (old self).describes(old @found)
      and are_counts_of(summary.counts, cycles)
      and are_largest_of(summary.largest, cycles)
      and cycles.all(cycle => cycle.is_whole) {
    @describes(@found)
  }

  for count in summary.counts { @count(count.range, 2 * count.cycles) }

  spec is_sound = (old self).describes(old @found)
    and are_counts_of(summary.counts, cycles)
    and are_largest_of(summary.largest, cycles)
    and cycles.all(cycle => cycle.is_whole)
  proof if is_sound {
    counts_stand_in(old @half_cycles, @half_cycles, @table, old @found, summary.counts, cycles)
  }

  @ranking.offer_largest(summary.largest, @table, @found, cycles)
  @found = proof_only(old @found + cycles)
}

fn Report.add_cycles(edit self, cycles: [Cycle]) {
  claim @found == old @found + cycles
  claim if (old self).describes(old @found) { @describes(@found) }

  for cycle in cycles {
    @count(cycle.range(), cycle.halves())
    _ = @ranking.offer(cycle, @table, @found)
    @found = proof_only(@found + [cycle])
  }
}

fn Report.count(edit self, range: Int, halves: Int) {
  claim @half_cycles.size == old @half_cycles.size
  claim every bin, total in @half_cycles {
    total == (old @half_cycles)[bin] + if @table.is_in_bin(range, bin) { halves } else { 0 }
  }

  if range > 0 { @half_cycles[@table.bin_of(range)] += halves }
}
