// Stores new readings.
part of state

const max_channels = 10_000

// Whether these readings have been stored, and every other tick of every channel is as it was.
spec fn State.has_loaded(self, before: State, name: Text, start: Tick, values: [Reading?]) -> Bool {
  every channel: Text {
    every tick: Tick {
      @reading_at(channel, tick)
        == if channel == name
            and start <= tick < start + values.size
            and values[tick - start] is not none {
              values[tick - start]
            } else {
              before.reading_at(channel, tick)
            }
    }
  }
}

// Whether any of these numbers is for a tick that has a different one.
spec fn State.contradicts(self, name: Text, start: Tick, values: [Reading?]) -> Bool {
  any i, given in values {
    given is some(value) and @reading_at(name, start + i) is some(raw) and raw != value
  }
}

// How many of these are numbers for ticks that have no reading, and are before `to`.
spec fn State.new_among(self, name: Text, start: Tick, values: [Reading?], to: Tick) -> Int {
  range_list(start, to).count(tick => {
    values.get(tick - start) is some(some(_)) and @reading_at(name, tick) is none
  })
}

// Stores readings for consecutive ticks, and returns how many of them are new. A none is a sample
// that the logger missed. It takes up a tick, and leaves any reading that's already there.
pub fn State.load(edit self, name: Str, start: Tick, values: [Reading?]) -> Int {
  require start + values.size <= max_tick

  claim if (old self).is_valid() { @is_valid() }

  // **Loads.** A load stores just what it was given. It's only refused if it contradicts a reading,
  // or there's no room for its channel.
  claim if (old self).is_valid() and succeeds { @has_loaded(old self, name, start, values) }
  claim if (old self).is_valid() and fails {
    ((old @channels).row(name) is none and (old @channels).size() >= max_channels)
      or (old self).contradicts(name, start, values)
  }

  // **Missed samples.** They aren't counted, and never create a channel or widen its span.
  claim if (old self).is_valid() and succeeds {
    result == (old self).new_among(name, start, values, start + values.size)
  }

  claim if values.all(value => value is none) { succeeds and identical(self, old self) }
  claim if (old self).is_valid() and succeeds and @channels.row(name) is some(after) {
    earlier = (old @channels).row(name)
    after.readings == (earlier?.readings else 0) + result
      and (earlier?.span.from == after.span.from or @reading_at(name, after.span.from) is not none)
      and (earlier?.span.to == after.span.to or @reading_at(name, after.span.to - 1) is not none)
  }

  claim identical(@commits, old @commits) and identical(@tables, old @tables)

  first = values.find_where(value => value is not none) else return 0
  last = values.find_last_where(value => value is not none) else panic("there's a first")
  period = Period { from: start + first, to: start + last + 1 }
  if not @channels.has(name) and @channels.size() >= max_channels { fail Rejection.quota }

  // Even a load that's refused partway leaves no block without its summary.
  spec before = self
  Filled { added, changed, is_contradicted } = @fill_blocks(name, start, values)
  proof if before.is_valid() { @load_spoils_little(before, name, changed) }
  if changed is some(loaded) { @summarize_load(name, loaded) }
  if is_contradicted { fail Rejection.differs }

  var channel = @channels.get(name) else Channel { span: period, readings: 0 }
  channel.span = channel.span.joined_with(period)
  channel.readings += added
  @channels.put(name, channel)
  added
}

// How many readings were new, a period that has them all, and whether one was refused.
data Filled { added: Int, changed: Period?, is_contradicted: Bool }

// Stops at the first block that already has a different reading.
fn State.fill_blocks(edit self, name: Str, start: Tick, values: [Reading?]) -> Filled {
  require start + values.size <= max_tick

  claim identical(self, State { ..old self, blocks: @blocks })
  claim if (old self).is_valid() { @has_filled(old self, name, result.changed) }
  claim if (old self).is_valid() {
    if result.is_contradicted {
      (old self).contradicts(name, start, values)
    } else {
      @has_loaded(old self, name, start, values)
        and result.added == (old self).new_among(name, start, values, start + values.size)
    }
  }

  var added = 0, tick = start
  var changed: Period? = none
  while tick < start + values.size {
    invariant start <= tick <= start + values.size
    invariant if changed is some(loaded) { start <= loaded.from and loaded.to <= tick }
    invariant if (old self).is_valid() {
      @has_blocks_in_place() and @has_loaded(old self, name, start, values[..tick - start])
    }

    invariant if (old self).is_valid() { @has_filled(old self, name, changed) }
    invariant if (old self).is_valid() { added == (old self).new_among(name, start, values, tick) }

    span = @block_span(tick)
    proof if @is_span(span) { @ticks_of_span(span) }
    end = min(span.to, start + values.size)
    var block = @block(name, span)
    added_here = block.fill(tick - span.from, values[tick - start..end - start]) catch _ {
      return Filled { added, changed, is_contradicted: true }
    }

    spec filled = block
    if added_here > 0 {
      @blocks.put((name, span.from), block)
      changed = Period { from: changed?.from else tick, to: end }
    }

    prove if (old self).is_valid() {
      every other in span.from..span.to { @reading_at(name, other) == filled.reading_at(other) }
    }

    added += added_here
    tick = end
  }

  Filled { added, changed, is_contradicted: false }
}
