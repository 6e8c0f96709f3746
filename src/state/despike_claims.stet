// What a despike can and can't do to a channel's record, whatever else has been loaded or
// corrected.
part of state

spec fn State.is_real_reading(self, channel: Text, log: [Correction], tick: Int) -> Bool {
  0 <= tick < max_tick
    and @reading_at(channel, tick) is not none
    and effect_at(log, tick) is not :masked
}

// Whether the tick's window has no gap, and this is its median, which is too far from its reading.
spec fn State.is_spike(
  self,
  channel: Text,
  log: [Correction],
  tick: Tick,
  despike: Despike,
  median: Int,
) -> Bool {
  from = tick - despike.reach
  to = tick + despike.reach + 1
  every other in from..to { @is_real_reading(channel, log, other) }
    and is_median(median, values_in(@window(channel, log, from, to)))
    and @adjusted_at(channel, log, tick) is some(point)
    and max(point.value - median, median - point.value) > despike.threshold
}

// **Only spikes change.** The new value is that of a real, unmasked reading in the window, and no
// gap lies between the two.
pub proof fn State.only_a_spike_changes(self, channel: Text, log: [Correction], tick: Tick) {
  require @sample_at(channel, log, tick) != @adjusted_at(channel, log, tick)

  claim despike_at(log, tick) is some(despike)
    and despike.period.has(tick)
    and @sample_at(channel, log, tick) is some(point)
    and point.tick == tick
    and @is_spike(channel, log, tick, despike, point.value)
    and any other in tick - despike.reach..tick + despike.reach + 1 {
      @adjusted_at(channel, log, other) is some(source) and source.value == point.value
    }

  if despike_at(log, tick) is some(despike) and @repair_at(channel, log, tick) is some(point) {
    spec window = @window(channel, log, tick - despike.reach, tick + despike.reach + 1)
    prove despike.repair_of(window) == point
    prove every other in tick - despike.reach..tick + despike.reach + 1 {
      @is_real_reading(channel, log, other)
    } by {
      prove window[other - tick + despike.reach] is not none
    }

    if values_in(window).find_where(value => value == point.value) is some(at) {
      prove @adjusted_at(channel, log, tick - despike.reach + at) is some(source)
        and source.value == point.value
    }
  }
}

// **No spike is missed,** if it has a whole window.
pub proof fn State.every_spike_is_repaired(
  self,
  channel: Text,
  log: [Correction],
  tick: Tick,
  despike: Despike,
  median: Int,
) {
  require despike_at(log, tick) == despike and @is_spike(channel, log, tick, despike, median)

  claim @sample_at(channel, log, tick) is some(point) and point.value == median

  spec window = @window(channel, log, tick - despike.reach, tick + despike.reach + 1)
  spec values = values_in(window)
  prove every i, sample in window { sample is not none } by {
    prove @is_real_reading(channel, log, tick - despike.reach + i)
  }

  despikes.median_is_a_value(values, median)
  if values.first_where(value => is_median(value, values)) is some(found) {
    despikes.medians_agree(values, found, median)
  }

  prove despike.repair_of(window) is some(point) and point.value == median
}

// **Gaps stay gaps,** and a despike makes no new one.
pub proof fn State.no_gap_is_filled(self, channel: Text, log: [Correction], tick: Tick) {
  claim (@sample_at(channel, log, tick) is not none) == @is_real_reading(channel, log, tick)
}

// What's counted as a repair is just what changes a reading.
pub proof fn State.each_repair_is_a_change(self, channel: Text, log: [Correction], tick: Tick) {
  claim (@repair_at(channel, log, tick) is not none)
    == (@sample_at(channel, log, tick) != @adjusted_at(channel, log, tick))
}
