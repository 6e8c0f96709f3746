// Raw readings, which are kept in blocks of consecutive ticks.
import ./period { Period, Tick }
import ./rejection { Rejection }

pub type Reading = i32

// `readings` has an item for each tick from `start` on, which is none if nothing was loaded there.
pub data Block { start: Tick, readings: List<Reading?> }

pub fn Block.empty(span: Period) -> Block {
  Block { start: span.from, readings: List<Reading?>.filled(span.size(), none) }
}

pub fn Block.span(self) -> Period { Period { from: @start, to: @start + @readings.size } }

// A tick outside the block has none.
pub spec fn Block.reading_at(self, tick: Int) -> Reading? { try @readings.get(tick - @start) }

pub fn Block.readings_for(self, part: Period) -> [Reading?] {
  @readings[part.from - @start..part.to - @start]
}

// How many of the first `count` values are numbers for ticks that have no reading.
pub spec fn Block.new_among(self, offset: Int, values: [Reading?], count: Int) -> Int {
  range_list(0, count).count(i => {
    values.get(i) is some(some(_)) and @reading_at(@start + offset + i) is none
  })
}

// Stores readings from this offset on, and returns how many of them are new. Loading the same
// reading again does nothing, so a client can safely retry. A none leaves its tick as it was.
pub fn Block.fill(edit self, offset: Size, values: [Reading?]) -> Int {
  require offset + values.size <= @readings.size

  // **Raw readings.** A load stores just what it was given, and never replaces a reading.
  claim @keeps_all_of(old self)
  claim fails == any i in 0..values.size {
    values[i] is some(value) and (old @readings)[offset + i] is some(raw) and raw != value
  }

  claim if succeeds {
    every i in 0..@readings.size {
      @readings[i]
        == if offset <= i < offset + values.size and values[i - offset] is not none {
          values[i - offset]
        } else {
          (old @readings)[i]
        }
    }
  }

  claim if succeeds { result >= 0 and (result > 0 or @readings == old @readings) }
  claim if succeeds { result == (old self).new_among(offset, values, values.size) }

  var added = 0
  for at, given in values {
    value = given else continue
    if @readings[offset + at] is some(raw) {
      if raw != value { fail Rejection.differs }
    } else {
      @readings[offset + at] = value
      added += 1
    }
  }

  added
}

pub fn Block.keeps_all_of(self, earlier: Block) -> Bool {
  @start == earlier.start
    and @readings.size == earlier.readings.size
    and every i in 0..@readings.size {
      earlier.readings[i] is none or @readings[i] == earlier.readings[i]
    }
}
