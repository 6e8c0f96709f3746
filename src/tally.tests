import random
import ./astm
import ./blocks { Reading }
import ./corrections { Correction, Drift, Plan }
import ./damage { Row }
import ./despikes { Despike }
import ./helpers { publish }
import ./rainflow { Point }
import ./repairs { Repairs }
import ./report { Event }
import ./session { View }
import ./summaries { max_events }

// Each range up to 80 has a bin of its own, but neighboring ones do the same damage.
const table: DamageTable = DamageTable {
  rows: List.filled_by(80, i => Row { range: i + 1, damage: i / 3 }),
}

// Cuts a record that starts at tick 0 into short loads, in no order. Some run across its gaps, and
// some miss a sample that another supplies.
fn shuffled_loads(record: [Int?], edit rng: random.Rng) -> List<(Int, List<Reading?>)> {
  var pieces = List<(Int, List<Reading?>)>(), recovered = List<(Int, List<Reading?>)>()
  has_dropouts = rng.below(2) == 0
  for tick, value in record {
    if value is none and not has_dropouts { continue }
    if tick == 0 or (record[tick - 1] is none and not has_dropouts) or rng.below(40) == 0 {
      pieces.push((tick, []))
    }

    var reading = value.map(it => i32(it))
    if has_dropouts and rng.below(20) == 0 { recovered.push((tick, [reading.take()])) }
    pieces[pieces.size - 1].1.push(reading)
  }

  pieces.append(recovered)
  rng.shuffle(edit pieces)
  pieces
}

// Publishes each correction as a revision of its own, somewhere among the loads. Summaries are
// only partly refreshed.
fn stored(record: [Int?], log: [Correction], block_size: Int, edit rng: random.Rng) -> State {
  var state = State.with_block_size(block_size)
  var loads = shuffled_loads(record, edit rng)
  var revision = 0
  while revision < log.size or not loads.is_empty() {
    if rng.below(3) == 0 { state.refresh_summaries(1 + rng.below(3)) }
    if revision < log.size and rng.below(2) == 0 {
      revision = publish(edit state, [log[revision]])
    } else if loads.pop() is some((start, values)) {
      _ = state.load("deck", start, values)
    }
  }

  state
}

fn random_record(size: Int, edit rng: random.Rng) -> List<Int?> {
  var record = List<Int?>()
  spread = 2 + rng.below(30)
  while record.size < size {
    if rng.below(size) < 3 { record.grow_by(1 + rng.below(12), none) }
    record.push(rng.below(spread) - 10)
  }

  record
}

fn random_period(size: Int, edit rng: random.Rng) -> Period {
  from = rng.below(size / 2)
  Period { from, to: from + 1 + rng.below(size - from) }
}

fn random_correction(size: Int, edit rng: random.Rng) -> Correction {
  from = rng.below(size)
  match rng.below(4) {
    0 => :mask(Period { from, to: from + 1 + rng.below(12) })
    1 => :retract(1 + rng.below(4))
    2 => :despike(Despike {
      period: random_period(size, edit rng),
      threshold: 1 + rng.below(8),
      reach: 1 + rng.below(if rng.below(4) == 0 { 50 } else { 4 }),
    })
    else => :drift(Drift {
      period: Period { from, to: from + 1 + rng.below(size / 2) },
      first: i32(rng.below(21) - 10),
      last: i32(rng.below(21) - 10),
    })
  }
}

fn is_allowed(log: [Correction]) -> Bool {
  corrections.check_log(log) catch _ { return false }
  true
}

fn random_corrections(size: Int, edit rng: random.Rng) -> List<Correction> {
  var log = List<Correction>()
  for _ in 0..rng.below(12) {
    correction = random_correction(size, edit rng)
    if is_allowed(log + [correction]) { log.push(correction) }
  }

  log
}

// Applies each mask and drift that's in force to the whole record, in the order given.
fn adjusted(raw: [Int?], log: [Correction]) -> List<Int?> {
  var record = copy raw
  for at, correction in log {
    if log.has(:retract(at + 1)) { continue }
    for tick in 0..record.size {
      value = record[tick] else continue
      match correction {
        :despike(_) | :retract(_) => {}
        :mask(period) => if period.from <= tick < period.to { record[tick] = none }
        :drift(Drift { period, first, last }) => if period.from <= tick < period.to {
          climb = F64((Int(last) - first) * (tick - period.from))
            / F64(max(period.to - 1 - period.from, 1))
          record[tick] = value - first - ((climb + 0.5).floor().to_int() else panic("it's small"))
        }
      }
    }
  }

  record
}

// Sorts the window of each reading that a despike covers.
fn plain_repairs(raw: [Int?], log: [Correction], period: Period) -> List<Point> {
  record = adjusted(raw, log)
  var repairs = List<Point>()
  for tick in period.from..period.to {
    value = record[tick] else continue
    for at, correction in log {
      :despike(despike) = correction else continue
      if log.has(:retract(at + 1)) or not (despike.period.from <= tick < despike.period.to) {
        continue
      }

      window =
        List.filled_by(2 * despike.reach + 1, i => record.get(tick - despike.reach + i) else none)
      if window.has(none) { continue }
      median = window.filter_map(it => it).sorted()[despike.reach]
      if (value - median).abs() > despike.threshold { repairs.push(Point { tick, value: median }) }
    }
  }

  repairs
}

// Ranks every cycle of one pass, with no blocks and no summaries.
fn plain_events(record: [Int?], period: Period, limit: Int) -> List<Event> {
  var counter = Counter(), cycles = List<Cycle>(), events = List<Event>()
  for tick in period.from..period.to {
    cycles += counter.feed([record[tick].map(value => Point { tick, value })])
  }

  for cycle in cycles + counter.finish() {
    damage = (cycle.range() - 1) / 3 * (if cycle.is_whole { 2 } else { 1 })
    if damage > 0 { events.push(Event { cycle, damage_halves: damage }) }
  }

  events.sort_by(event => (-event.damage_halves, -event.cycle.range(), event.cycle.from.tick))
  copy events.first_items(limit)
}

fn report_of(state: State, view: View, legs: [Period], limit: EventLimit) -> Report {
  var tally = Tally(table, limit)
  selection = Selection(state, view, legs[0].joined_with(legs[legs.size - 1]))
  for leg in legs { tally.add(state, selection, leg) }

  tally.finish()
}

// Cuts a period in up to three places, or leaves it whole.
fn random_legs(period: Period, edit rng: random.Rng) -> List<Period> {
  cuts = List.filled_by(rng.below(4), _ => period.from + rng.below(period.size()))
  var ticks = (cuts + [period.from, period.to]).sorted()
  ticks.dedup()
  List.filled_by(ticks.size - 1, i => Period { from: ticks[i], to: ticks[i + 1] })
}

fn check_report(report: Report, raw: [Int?], log: [Correction], period: Period) {
  var record = adjusted(raw, log)
  repairs = plain_repairs(raw, log, period)
  for point in repairs { record[point.tick] = point.value }

  expect report.repaired == repairs.size
  expect report.readings == raw[period.from..period.to].count(reading => reading is not none)
  expect report.readings - report.masked
    == record[period.from..period.to].count(reading => reading is not none)

  runs = record[period.from..period.to]
    .split_where(reading => reading is none)
    .filter(run => not run.is_empty())
  expect report.gaps == max(runs.size - 1, 0)

  ranges = astm.half_cycle_ranges(record[period.from..period.to])
  expect report.half_cycles
    == List.filled_by(81, bin => ranges.count(range => min(range, 80) == bin))
  expect report.events == plain_events(record, period, report.event_limit)
}

test "a report from blocks matches one pass over the corrected readings" (
  seed: u64,
  limit: EventLimit,
) {
  var rng = random.new(seed)
  record = random_record(120, edit rng)
  log = random_corrections(120, edit rng)
  published = log[..rng.below(log.size + 1)]
  state = stored(record, published, 1 + rng.below(16), edit rng)

  // The view may be of an old revision, and may leave out corrections that were published later.
  revision = rng.below(published.size + 1)
  var draft = List<Correction>()
  for correction in log[revision..] {
    if rng.below(3) > 0 and is_allowed(log[..revision] + draft + [correction]) {
      draft.push(correction)
    }
  }

  view = View { channel: "deck", revision, draft }
  period = random_period(120, edit rng)
  legs = random_legs(period, edit rng)
  check_report(report_of(state, view, legs, limit), record, log[..revision] + view.draft, period)

  var repairs = Repairs {}
  selection = Selection(state, view, period)
  for leg in legs { repairs.add(state, selection, leg) }

  expected = plain_repairs(record, log[..revision] + view.draft, period)
  expect repairs.listed.map(repair => repair.corrected) == expected
  expect repairs.listed.all(repair => record[repair.corrected.tick] == Int(repair.raw))
  expect repairs.count == expected.size
}

test "no event is missed when a block has more cycles than its summary keeps" {
  var rng = random.new(each(0..20))
  record = random_record(2_000, edit rng)
  period = Period { from: 0, to: 2_000 }
  report =
    report_of(stored(record, [], 1_000, edit rng), View { channel: "deck" }, [period], max_events)
  check_report(report, record, [], period)
}

test "refreshing ends with every summary fit for the latest revision" (seed: u64) {
  var rng = random.new(seed)
  record = random_record(120, edit rng)
  log = random_corrections(120, edit rng)
  var state = stored(record, log, 1 + rng.below(16), edit rng)
  while state.has_stale_summaries() { state.refresh_summaries(1 + rng.below(3)) }

  period = Period { from: 0, to: 120 }
  for row in state.summaries_in("deck", period) {
    expect row.value().plan == Plan.of(log).affecting(state.block_span(row.key().1))
  }

  view = View { channel: "deck", revision: log.size }
  check_report(report_of(state, view, [period], max_events), record, log, period)
}

// The first block ends in a spike that's one reading short of a window, and has a current summary.
fn with_a_spike_at_the_edge() -> State {
  var state = State.with_block_size(4)
  _ = state.load("deck", 0, [0, 0, 0, 9])
  despike = Despike { period: Period { from: 0, to: 8 }, threshold: 1, reach: 1 }
  _ = publish(edit state, [:despike(despike)])
  state.refresh_summaries(9)
  state
}

fn repaired_in_first_block(state: State, revision: Int) -> Int {
  report_of(state, View { channel: "deck", revision }, [state.block_span(0)], 0).repaired
}

test "a load completes a window for an older revision, whose summary hasn't been replaced yet" {
  var state = with_a_spike_at_the_edge()
  expect repaired_in_first_block(state, 1) == 0
  _ = publish(edit state, [:retract(1)])
  _ = state.load("deck", 4, [0])
  expect repaired_in_first_block(state, 1) == 1
  expect repaired_in_first_block(state, 2) == 0
}

test "a mask in the next block undoes a repair, before a refresh and after it" {
  var state = with_a_spike_at_the_edge()
  _ = state.load("deck", 4, [0])
  _ = publish(edit state, [:mask(Period { from: 4, to: 5 })])
  expect repaired_in_first_block(state, 2) == 0
  state.refresh_summaries(9)
  expect state.summaries_in("deck", state.block_span(0)).map(row => row.value().repaired) == [0]
  expect repaired_in_first_block(state, 1) == 1
}
