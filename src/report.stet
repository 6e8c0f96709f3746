// A COUNT's result, and what it means. tally.stet works one out.
import ./corrections { effect_at }
import ./damage { DamageTable }
import ./gaps { gaps_in }
import ./rainflow { Cycle, one_pass }
import ./selection { record_of, repairs_in, sample_at, Selection }
import ./state { State }
import ./summaries { comes_before, max_events }

pub type EventLimit = Int where 0 <= it <= max_events

// Cycles and damage are both counted in halves, so that they're exact.
pub data Event { cycle: Cycle, damage_halves: i128 }

pub data Report {
  table: DamageTable,
  event_limit: EventLimit,
  half_cycles: List<Int>,  // for each of the table's bins
  events: List<Event>,
  readings: Int,
  masked: Int,
  repaired: Int,
  gaps: Int,
}

pub fn Report.damage_halves(self, bin: Size) -> i128 {
  i128(@half_cycles[bin]) * @table.damage_in(bin)
}

// ## What a report means

// Whether the counts and events are those of one pass over the period's corrected readings.
pub spec fn Report.is_of(self, state: State, selection: Selection) -> Bool {
  period = selection.period
  record = record_of(state, selection, period.from, period.to)
  @describes(one_pass(record))
    and @readings == state.readings_in(selection.channel, period.from, period.to)
    and @readings - @masked == record.count(sample => sample is not none)
    and @repaired == repairs_in(state, selection, period.from, period.to).size
    and @gaps == gaps_in(record)
    and every event in @events { is_real(event.cycle, state, selection) }
}

// Whether this has the right count in each bin, and the right events, for these cycles.
pub spec fn Report.describes(self, cycles: [Cycle]) -> Bool {
  are_bins_of(@half_cycles, @table, cycles) and are_worst_of(@events, @event_limit, @table, cycles)
}

pub spec fn are_bins_of(half_cycles: [Int], table: DamageTable, cycles: [Cycle]) -> Bool {
  half_cycles.size == table.rows.size + 1
    and every bin, halves in half_cycles { halves == halves_in_bin(cycles, table, bin) }
}

spec fn halves_in(cycle: Cycle) -> Int {
  if cycle.is_whole { 2 } else { 1 }
}

spec fn halves_in_bin(cycles: [Cycle], table: DamageTable, bin: Int) -> Int {
  cycles.sum(cycle => if table.is_in_bin(cycle.exact_range(), bin) { halves_in(cycle) } else { 0 })
}

// Each event is one of the cycles, and no cycle is left out that deserves a place.
pub spec fn are_worst_of(events: [Event], limit: Int, table: DamageTable, cycles: [Cycle]) -> Bool {
  is_ranking(events, limit, table) and every cycle: Cycle {
    times_listed(events, cycle) == cycles.count_of(cycle)
      or (times_listed(events, cycle) < cycles.count_of(cycle)
        and is_outranked(cycle, events, limit, table))
  }
}

spec fn times_listed(events: [Event], cycle: Cycle) -> Int {
  events.count(event => event.cycle == cycle)
}

pub spec fn is_ranking(events: [Event], limit: Int, table: DamageTable) -> Bool {
  events.size <= limit
    and every event in events { event.damage_halves == damage_by(event.cycle, table) > 0 }
    and every j in 0..events.size {
      every i in 0..j { not is_worse(events[j].cycle, events[i].cycle, table) }
    }
}

// It does no damage, or else the list is full of cycles that are at least as bad.
pub spec fn is_outranked(cycle: Cycle, events: [Event], limit: Int, table: DamageTable) -> Bool {
  damage_by(cycle, table) == 0
    or (events.size == limit and every event in events { not is_worse(cycle, event.cycle, table) })
}

pub spec fn is_worse(a: Cycle, b: Cycle, table: DamageTable) -> Bool {
  damage_by(a, table) > damage_by(b, table)
    or (damage_by(a, table) == damage_by(b, table) and comes_before(a, b))
}

// This is in halves.
spec fn damage_by(cycle: Cycle, table: DamageTable) -> Int {
  damage = table.damage_of(cycle.exact_range())
  if cycle.is_whole { 2 * damage } else { damage }
}

// Both ends are corrected readings of the period, and so is every tick between them.
pub spec fn is_real(cycle: Cycle, state: State, selection: Selection) -> Bool {
  period = selection.period
  period.has(cycle.from.tick)
    and period.has(cycle.to.tick)
    and sample_at(state, selection, cycle.from.tick) == cycle.from
    and sample_at(state, selection, cycle.to.tick) == cycle.to
    and every tick in min(cycle.from.tick, cycle.to.tick)..max(cycle.from.tick, cycle.to.tick) {
      state.reading_at(selection.channel, tick) is not none
        and effect_at(selection.log, tick) is not :masked
    }
}

// **Gaps.** No cycle that a report counts runs across a tick that's masked or has no reading.
pub proof fn every_cycle_is_real(state: State, selection: Selection, cycle: Cycle) {
  spec period = selection.period
  spec record = record_of(state, selection, period.from, period.to)

  require one_pass(record).count_of(cycle) > 0

  claim is_real(cycle, state, selection)

  rainflow.no_reading_is_invented(record, cycle)
  prove period.has(cycle.from.tick) and period.has(cycle.to.tick)
  prove every tick in min(cycle.from.tick, cycle.to.tick)..max(cycle.from.tick, cycle.to.tick) {
    sample_at(state, selection, tick) is not none
  } by {
    spec at = tick - period.from
    if record[at] is none {
      // The cycle would then lie on one side of this tick, though it has an end on each.
      prove record == record[..at] + [none] + record[at + 1..]
      rainflow.no_cycle_crosses_a_gap(record[..at], record[at + 1..], cycle)
    }
  }
}
