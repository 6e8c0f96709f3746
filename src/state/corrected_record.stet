// Defines a channel's raw and corrected record, tick by tick, for the claims. None of this runs.
part of state

// The raw record, whichever blocks it's kept in.
pub spec fn State.reading_at(self, channel: Text, tick: Tick) -> Reading? {
  opaque

  (try @blocks.row((channel, @block_start(tick)))).reading_at(tick)
}

pub spec fn State.readings_in(self, channel: Text, from: Tick, to: Tick) -> Int {
  range_list(from, to).count(tick => @reading_at(channel, tick) is not none)
}

// A reading as the masks and drifts leave it. Outside the range of ticks there's only a gap.
pub spec fn State.adjusted_at(self, channel: Text, log: [Correction], tick: Int) -> Sample {
  if not (0 <= tick < max_tick) { return none }
  adjusted_sample(@reading_at(channel, tick), tick, effect_at(log, tick))
}

// What a despike changes that to, if anything.
pub spec fn State.repair_at(self, channel: Text, log: [Correction], tick: Tick) -> Point? {
  opaque

  claim if result is some(point) {
    point.tick == tick and @adjusted_at(channel, log, tick) is not none
  }

  despike = try despike_at(log, tick)
  despike.repair_of(@window(channel, log, tick - despike.reach, tick + despike.reach + 1))
}

// Written as a `map`, this stops the prover from accepting a report's `proof_only` record.
spec fn State.window(self, channel: Text, log: [Correction], from: Int, to: Int) -> [Sample] {
  decreases to - from

  claim result.size == max(to - from, 0)
  claim every i, sample in result { sample == @adjusted_at(channel, log, from + i) }

  if to <= from { return [] }
  @window(channel, log, from, to - 1) + [@adjusted_at(channel, log, to - 1)]
}

// What's counted at one tick, after these corrections.
pub spec fn State.sample_at(self, channel: Text, log: [Correction], tick: Tick) -> Sample {
  @repair_at(channel, log, tick) else @adjusted_at(channel, log, tick)
}

pub spec fn State.samples_in(
  self,
  channel: Text,
  log: [Correction],
  from: Tick,
  to: Tick,
) -> [Sample] {
  range_list(from, to).map(tick => @sample_at(channel, log, tick))
}

pub spec fn State.repairs_in(
  self,
  channel: Text,
  log: [Correction],
  from: Tick,
  to: Tick,
) -> [Point] {
  range_list(from, to).filter_map(tick => @repair_at(channel, log, tick))
}
