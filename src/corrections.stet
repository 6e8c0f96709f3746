// Corrections, which say how to read a record. They never touch its raw readings.
import ./blocks { Reading }
import ./despikes { Despike, max_reach }
import ./period { Period, Tick }
import ./rejection { Rejection }

// An error that goes in a straight line, from `first` at the period's first tick to `last` at its
// last. It's subtracted from the readings.
pub data Drift { period: Period, first: Reading, last: Reading }

// Rounds to the nearest integer, and upward from a half.
pub fn Drift.error_at(self, tick: Tick) -> Int {
  require @period.from <= tick < @period.to

  claim if tick == @period.from { result == @first }
  claim if tick > @period.from and tick == @period.to - 1 { result == @last }
  claim min(@first, @last) <= result <= max(@first, @last)

  // The line is the mean of `first` and `last`, weighted by how near the tick is to each. It's at
  // most a half below the result, and less than a half above it.
  spec weight = @period.size() - 1
  spec weighted = @first * (@period.to - 1 - tick) + @last * (tick - @period.from)
  claim if weight > 0 {
    (2 * result - 1) * weight <= 2 * weighted < (2 * result + 1) * weight
  }

  claim result == @line_at(tick)
  claim never panics

  if tick == @period.from { return @first }
  steps = i128(@period.size() - 1)
  rise = (i128(@last) - @first) * (tick - @period.from)
  @first + Int((2 * rise + steps).floor_div(2 * steps))
}

// The same in exact arithmetic, for other claims to use.
pub spec fn Drift.line_at(self, tick: Tick) -> Int {
  opaque

  claim min(@first, @last) <= result <= max(@first, @last)

  if tick <= @period.from or tick >= @period.to { return @first }
  steps = @period.to - 1 - @period.from
  @first + (2 * (Int(@last) - @first) * (tick - @period.from) + steps).floor_div(2 * steps)
}

// A channel's corrections are numbered from 1, in the order that they were published. A retraction
// cancels an earlier mask, drift or despike.
pub type Correction = mask(Period) | drift(Drift) | despike(Despike) | retract(number: Int)

// Returns the ticks that this covers. `log` has the corrections that came before it.
pub fn Correction.period(self, log: [Correction]) -> Period {
  target = if self is :retract(number) { log[number - 1] } else { self }
  match target {
    :mask(period) => period
    :drift(drift) => drift.period
    :despike(despike) => despike.period
    :retract(_) => panic("check_log lets no retraction be retracted")
  }
}

pub fn Correction.text(self) -> Text {
  match self {
    :mask(period) => "kind=mask {period.text()}"
    :drift(drift) => "kind=drift {drift.period.text()} first={drift.first} last={drift.last}"
    :despike(Despike { period, threshold, reach }) =>
      "kind=despike {period.text()} threshold={threshold} reach={reach}"
    :retract(number) => "kind=retract target={number}"
  }
}

// ## What a log means

spec fn is_retracted(log: [Correction], number: Int) -> Bool {
  any correction in log { correction is :retract(target) and target == number }
}

// The corrections that no other one cancels.
spec fn standing(log: [Correction]) -> [Correction] {
  range_list(0, log.size).filter(at => not is_retracted(log, at + 1)).map(at => log[at])
}

spec fn masks_in(log: [Correction]) -> [Period] {
  log.filter_map(it => if it is :mask(period) { period } else { none })
}

spec fn drifts_in(log: [Correction]) -> [Drift] {
  log.filter_map(it => if it is :drift(drift) { drift } else { none })
}

spec fn despikes_in(log: [Correction]) -> [Despike] {
  log.filter_map(it => if it is :despike(despike) { despike } else { none })
}

// What masks and drifts do to the reading at one tick.
pub spec type Effect = masked | subtract(Int)

// A mask hides a reading, whatever drift covers it too.
spec fn effect_of(masks: [Period], drifts: [Drift], tick: Tick) -> Effect {
  claim if result is :subtract(error) { i32.min_value() <= error <= i32.max_value() }

  if masks.any(mask => mask.has(tick)) { return :masked }
  drift = drifts.first_where(drift => drift.period.has(tick)) else return :subtract(0)
  :subtract(drift.line_at(tick))
}

pub spec fn effect_at(log: [Correction], tick: Tick) -> Effect {
  opaque

  claim if result is :subtract(error) { i32.min_value() <= error <= i32.max_value() }

  effect_of(masks_in(standing(log)), drifts_in(standing(log)), tick)
}

pub spec fn despike_at(log: [Correction], tick: Tick) -> Despike? {
  opaque

  despikes_in(standing(log)).first_where(despike => despike.period.has(tick))
}

// Each retraction cancels an earlier correction of another kind, which no other one has canceled.
spec fn has_valid_retractions(log: [Correction]) -> Bool {
  every at, correction in log {
    if correction is :retract(number) {
      1 <= number <= at
        and log[number - 1] is not :retract(_)
        and not is_retracted(log[..at], number)
    }
  }
}

spec fn never_overlap<T: Exact>(items: [T], period_of: fn(T) -> Period) -> Bool {
  every j in 0..items.size {
    every i in 0..j { not period_of(items[i]).overlaps(period_of(items[j])) }
  }
}

pub spec fn is_consistent(log: [Correction]) -> Bool {
  opaque

  has_valid_retractions(log)
    and never_overlap(drifts_in(standing(log)), drift => drift.period)
    and never_overlap(despikes_in(standing(log)), despike => despike.period)
}

// ## Checking a log

// Fails unless these corrections can all be in force together.
pub fn check_log(log: [Correction]) {
  claim succeeds == is_consistent(log)

  var retracted = Set<Int>()
  for at, correction in log {
    invariant has_valid_retractions(log[..at])
    invariant every number: Int { retracted.has(number) == is_retracted(log[..at], number) }

    :retract(number) = correction else continue
    if not (log[..at].get(number - 1) is some(:mask(_) | :drift(_) | :despike(_))
        and retracted.add(number)) {
      fail Rejection.not_in_force
    }
  }

  // Two engineers who notice the same drift mustn't both subtract it.
  kept = in_force(log)
  if have_overlap(sorted_drifts(kept), sorted_despikes(kept)) { fail Rejection.overlap }
}

// Whether two drifts overlap, or two despikes do. Each list has to be sorted by its first ticks.
fn have_overlap(drifts: [Drift], despikes: [Despike]) -> Bool {
  claim result
    == not (are_apart(drifts.map(drift => drift.period))
      and are_apart(despikes.map(despike => despike.period)))

  any i in 1..drifts.size { drifts[i].period.from < drifts[i - 1].period.to }
    or any i in 1..despikes.size { despikes[i].period.from < despikes[i - 1].period.to }
}

fn in_force(log: [Correction]) -> List<Correction> {
  claim result == standing(log)

  retracted = Set.of(log.filter_map(it => if it is :retract(number) { number } else { none }))
  var kept = List<Correction>()
  for at, correction in log {
    invariant kept == range_list(0, at).filter(i => not is_retracted(log, i + 1)).map(i => log[i])

    prove retracted.has(at + 1) == is_retracted(log, at + 1)
    if not retracted.has(at + 1) { kept.push(correction) }
  }

  kept
}

fn sorted_drifts(log: [Correction]) -> List<Drift> {
  claim is_permutation(result, drifts_in(log))
  claim never_overlap(drifts_in(log), drift => drift.period)
    == are_apart(result.map(drift => drift.period))

  log
    .filter_map(it => if it is :drift(drift) { drift } else { none })
    .sorted_by(drift => drift.period.from)
}

fn sorted_despikes(log: [Correction]) -> List<Despike> {
  claim is_permutation(result, despikes_in(log))
  claim never_overlap(despikes_in(log), despike => despike.period)
    == are_apart(result.map(despike => despike.period))

  log
    .filter_map(it => if it is :despike(despike) { despike } else { none })
    .sorted_by(despike => despike.period.from)
}

// ## Plans

// The effect of a list of corrections.
pub data Plan { masks: List<Period> = [], drifts: List<Drift> = [], despikes: List<Despike> = [] }

// Each list is in order of time, and has no overlaps.
pub spec fn Plan.is_in_order(self) -> Bool {
  are_apart(@masks)
    and are_apart(@drifts.map(drift => drift.period))
    and are_apart(@despikes.map(despike => despike.period))
}

spec fn are_apart(periods: [Period]) -> Bool {
  every j in 0..periods.size {
    every i in 0..j { periods[i].to <= periods[j].from }
  }
}

pub spec fn Plan.effect_at(self, tick: Tick) -> Effect {
  opaque

  claim if result is :subtract(error) { i32.min_value() <= error <= i32.max_value() }

  effect_of(@masks, @drifts, tick)
}

pub spec fn Plan.despike_at(self, tick: Tick) -> Despike? {
  opaque

  @despikes.first_where(despike => despike.period.has(tick))
}

pub spec fn Plan.is_of(self, log: [Correction]) -> Bool {
  every tick: Tick {
    @effect_at(tick) == effect_at(log, tick) and @despike_at(tick) == despike_at(log, tick)
  }
}

// The log must have passed `check_log`.
pub fn Plan.of(log: [Correction]) -> Plan {
  claim result.is_of(log)
  claim result.is_in_order()

  kept = in_force(log)
  masks = kept.filter_map(it => if it is :mask(period) { period } else { none })
  drifts = sorted_drifts(kept)
  despikes = sorted_despikes(kept)
  if have_overlap(drifts, despikes) { panic("check_log lets no drifts or despikes overlap") }
  prove every tick: Tick {
    drifts.first_where(it => it.period.has(tick))
      == drifts_in(standing(log)).first_where(it => it.period.has(tick))
  } by {
    // Sorting makes no difference, since at most one of each kind covers a tick.
    only_one_covers(drifts, drifts_in(standing(log)), it => it.period, tick)
  }

  prove every tick: Tick {
    despikes.first_where(it => it.period.has(tick))
      == despikes_in(standing(log)).first_where(it => it.period.has(tick))
  } by {
    only_one_covers(despikes, despikes_in(standing(log)), it => it.period, tick)
  }

  Plan { masks: merged(masks), drifts, despikes }
}

proof fn only_one_covers<T: Exact>(
  sorted: [T],
  items: [T],
  period_of: fn(T) -> Period,
  tick: Tick,
) {
  require is_permutation(sorted, items) and are_apart(sorted.map(item => period_of(item)))

  claim identical(
    sorted.first_where(item => period_of(item).has(tick)),
    items.first_where(item => period_of(item).has(tick)),
  )
}

fn merged(periods: [Period]) -> List<Period> {
  claim are_apart(result)
  claim every tick: Tick {
    result.any(it => it.has(tick)) == periods.any(it => it.has(tick))
  }

  var apart = List<Period>()
  sorted = periods.sorted_by(period => period.from)
  for at, period in sorted {
    invariant every tick: Tick {
      apart.any(it => it.has(tick)) == sorted[..at].any(it => it.has(tick))
    }

    invariant if apart.last() is some(last) { at > 0 and last.from <= sorted[at - 1].from }

    if apart.last() is some(last) and period.from <= last.to {
      apart[apart.size - 1] = last.joined_with(period)
    } else {
      apart.push(period)
    }
  }

  apart
}

// Returns the ticks that a period's corrected readings may depend on.
pub fn Plan.context_of(self, period: Period) -> Period {
  if @despikes.is_empty() { period } else { period.widened(max_reach) }
}

// Returns the part that affects a period. Under a despike, that takes in the masks and drifts that
// are just outside it.
pub fn Plan.affecting(self, period: Period) -> Plan {
  proved require @is_in_order()
  claim result.is_in_order()
  claim every tick in period.from..period.to { result.despike_at(tick) == @despike_at(tick) }
  claim every tick: Tick {
    if result.context_of(period).has(tick) { result.effect_at(tick) == @effect_at(tick) }
  }

  despiking = Plan { despikes: copy overlapping(@despikes, period, despike => despike.period) }
  Plan { ..@within(despiking.context_of(period)), despikes: despiking.despikes }
}

// Returns just the masks and drifts of a period. Masks are cut to fit it, so that one which grows
// elsewhere gives the same answer.
pub fn Plan.within(self, period: Period) -> Plan {
  proved require @is_in_order()
  claim result.is_in_order()
  claim every tick in period.from..period.to { result.effect_at(tick) == @effect_at(tick) }
  claim every mask in result.masks { period.from <= mask.from and mask.to <= period.to }
  claim every drift in result.drifts { drift.period.overlaps(period) }

  Plan {
    masks: overlapping(@masks, period, mask => mask).map(mask => mask.shared_with(period)),
    drifts: copy overlapping(@drifts, period, drift => drift.period),
    despikes: [],
  }
}

fn overlapping<T>(items: [T], period: Period, period_of: fn(T) -> Period) -> [T] {
  start = items.partition_point(item => period_of(item).to <= period.from)
  end = items.partition_point(item => period_of(item).from < period.to)
  items[start..end]
}
