// Time is counted in ticks, each of which has room for one reading of a channel.

pub const max_tick = 1_000_000_000_000_000_000

pub type Tick = Int where 0 <= it <= max_tick

// The ticks from `from` up to `to`, which isn't included.
pub data Period { from: Tick, to: Tick } where from < to

pub fn Period.size(self) -> Int { @to - @from }

pub spec fn Period.has(self, tick: Int) -> Bool { @from <= tick < @to }

pub fn Period.overlaps(self, other: Period) -> Bool { @from < other.to and other.from < @to }

pub fn Period.shared_with(self, other: Period) -> Period {
  require @overlaps(other)

  Period { from: max(@from, other.from), to: min(@to, other.to) }
}

// Returns the shortest period that covers both.
pub fn Period.joined_with(self, other: Period) -> Period {
  Period { from: min(@from, other.from), to: max(@to, other.to) }
}

// Takes in this many more ticks on each side, as far as there are any.
pub fn Period.widened(self, margin: Size) -> Period {
  Period { from: max(@from - margin, 0), to: min(@to + margin, max_tick) }
}

pub fn Period.text(self) -> Text { "from={@from} to={@to}" }
