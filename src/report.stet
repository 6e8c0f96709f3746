// Assembles a period's cycle counts and its most damaging events from its blocks.
import ./damage { DamageTable }
import ./period { Period }
import ./rainflow { Counter, Cycle }
import ./rejection { Rejection }
import ./session { View }
import ./state { State }
import ./stretch { Stretch }
import ./summaries { BlockSummary, max_events }

// Only a swing that grows or shrinks for a million turns reaches this. Without it, such a record
// would use up the session's memory, and its draft would be lost.
const max_unmatched = 1_000_000

pub type EventLimit = Int where 0 <= it <= max_events

// Cycles and damage are both counted in halves, so that they're exact.
pub data Event { cycle: Cycle, damage_halves: i128 }

// Returns true if this is listed first: it does more damage, or else is larger, or else is earlier.
fn Event.outranks(self, other: Event) -> Bool {
  (@damage_halves, @cycle.range(), other.cycle.from.tick)
    > (other.damage_halves, other.cycle.range(), @cycle.from.tick)
}

pub type Report {
  pub readonly table: DamageTable,
  event_limit: EventLimit,
  pub readonly readings: Int = 0,
  pub readonly masked: Int = 0,
  pub readonly half_cycles: List<Int>,  // for each of the table's bins
  pub readonly events: List<Event> = [],
}

pub fn Report.of(
  state: State,
  view: View,
  period: Period,
  table: DamageTable,
  event_limit: EventLimit,
) -> Report {
  var report = Report { table, event_limit, half_cycles: List.filled(table.bin_count(), 0) }
  plan = view.plan(state)
  var counter = Counter(), next_tick = period.from
  for row in state.summaries_in(view.channel, period) {
    span = state.block_span(row.key().1)

    // A block that has no readings isn't stored.
    if span.from > next_tick { report.add_cycles(counter.feed([none])) }
    next_tick = span.to

    part = span.shared_with(period)
    summary = row.value()
    if part == span and summary.plan == plan.within(span) {
      report.add_summary(edit counter, summary)
    } else {
      report.add_stretch(edit counter, Stretch.of(state.block(view.channel, span), part, plan))
    }

    if counter.unmatched_count() > max_unmatched { fail Rejection.unmatched }
  }

  report.add_cycles(counter.finish())
  report
}

pub fn Report.damage_halves(self, bin: Size) -> i128 {
  i128(@half_cycles[bin]) * @table.damage_in(bin)
}

fn Report.add_summary(edit self, edit counter: Counter, summary: BlockSummary) {
  @readings += summary.readings
  @masked += summary.masked
  for count in summary.counts { @count(count.range, 2 * count.cycles) }

  for cycle in summary.largest {
    if not @offer_event(cycle) { break }  // The rest rank lower still.
  }

  @add_cycles(counter.feed(summary.unmatched))
}

fn Report.add_stretch(edit self, edit counter: Counter, stretch: Stretch) {
  summary = rainflow.summarize(stretch.samples)
  @readings += stretch.readings
  @masked += stretch.masked
  @add_cycles(summary.cycles)
  @add_cycles(counter.feed(summary.unmatched))
}

fn Report.add_cycles(edit self, cycles: [Cycle]) {
  for cycle in cycles {
    @count(cycle.range(), cycle.halves())
    _ = @offer_event(cycle)
  }
}

fn Report.count(edit self, range: Int, halves: Int) {
  if range > 0 { @half_cycles[@table.bin_of(range)] += halves }
}

// Returns true if the cycle is among the most damaging so far.
fn Report.offer_event(edit self, cycle: Cycle) -> Bool {
  damage = @table.damage_in(@table.bin_of(cycle.range()))
  if damage == 0 { return false }

  event = Event { cycle, damage_halves: i128(damage) * cycle.halves() }
  if @events.size == @event_limit {
    if not (@events.last() is some(weakest) and event.outranks(weakest)) { return false }
    _ = @events.pop()
  }

  @events.insert(@events.partition_point(other => other.outranks(event)), event)
  true
}
