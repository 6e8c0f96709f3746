// Lets a query of any length read a period as it was at one moment.
//
// The store ends a snapshot that has been replaced, and under a bulk load it does so within
// seconds. A query that's caught by that begins again, and goes through its period in legs. A leg
// is a short Period, which is read on a snapshot of its own. Readings are only ever added. So if
// each leg still has as many in and around it once the last has been read, they were all just as
// they were read at that last moment.
import server/marks
import ./despikes { max_reach }
import ./period { Period, Tick }
import ./rejection { Rejection }
import ./snapshots { CrowdedOut, Unread }
import ./state { State }

// The most stored blocks in a leg. Even under a despike, this many take well under a second, so
// their snapshot usually lasts.
const blocks_per_leg = 32

const max_attempts = 3

// Loads that stay ahead of the legs would keep a query going forever. So it gives up once they've
// added more than this many blocks to its period, past where the record ended at its first leg.
const max_new_blocks = 256

// Has `add` add the period to `start`, whole or a leg at a time in order, while other connections
// carry on. It may draw on the channel's readings up to `max_reach` ticks outside its leg.
pub fn read<T: Copy + Owned>(
  channel: Str,
  period: Period,
  start: T,
  add: pure fn(edit T, State, Period) fails Rejection allowing marks.Rows,
) -> T {
  snapshots.read(state => {
    var total = copy start
    add(edit total, state, period)
    total
  }) catch Unread(_) | CrowdedOut(_) {
    for _ in 0..max_attempts {
      (total, footprints) = read_in_legs(channel, period, start, add)
      if are_of_one_moment(channel, footprints) { return total }
    }

    fail Rejection.busy
  }
}

fn read_in_legs<T: Copy + Owned>(
  channel: Str,
  period: Period,
  start: T,
  add: pure fn(edit T, State, Period) fails Rejection allowing marks.Rows,
) -> (T, List<Footprint>) {
  var total = copy start, footprints = List<Footprint>()
  var from = period.from, stride = Stride {}
  while from < period.to {
    (next_total, done_to, footprint) = stride.read((state, blocks) => {
      if footprints.first() is some(first)
          and is_outrun(state, channel, period, first.channel_end) {
        fail Rejection.busy
      }

      leg = state.first_blocks(channel, Period { from, to: period.to }, blocks)
      var sum = copy total
      add(edit sum, state, leg)
      (sum, leg.to, Footprint.of(state, channel, leg))
    })

    total = next_total
    from = done_to
    footprints.push(footprint)
  }

  (total, footprints)
}

fn is_outrun(state: State, channel: Str, period: Period, old_end: Tick) -> Bool {
  if period.to <= old_end { return false }
  ahead = Period { from: max(old_end, period.from), to: period.to }
  state.first_blocks(channel, ahead, max_new_blocks) != ahead
}

// ## The length of a leg

type Stride { blocks: Int = blocks_per_leg }

// Gives `read_leg` a snapshot, and the number of blocks to read on it. That's halved whenever a
// snapshot is lost, since a busy server may be slow over even a few, and then it grows back.
fn Stride.read<T: Copy + Owned>(
  edit self,
  read_leg: pure fn(State, Int) -> T fails Rejection allowing marks.Rows,
) -> T {
  loop {
    blocks = @blocks
    found = snapshots.read_when_there_is_room(state => read_leg(state, blocks)) catch Unread(lost) {
      if blocks == 1 { fail lost.failure }
      @blocks = blocks / 2
      continue
    }

    @blocks = min(2 * blocks, blocks_per_leg)
    return found
  }
}

// ## Whether a load has changed a leg

// How a channel stood when one of its legs was read.
data Footprint {
  context: Period,  // the ticks that the leg may have drawn on
  context_readings: Int,
  channel_readings: Int,
  channel_end: Tick,
}

fn Footprint.of(state: State, channel: Str, leg: Period) -> Footprint {
  context = leg.widened(max_reach)
  whole = state.channel(channel)
  Footprint {
    context,
    context_readings: state.count_readings(channel, context),
    channel_readings: whole.readings,
    channel_end: whole.span.to,
  }
}

fn are_of_one_moment(channel: Str, footprints: [Footprint]) -> Bool {
  last = footprints[footprints.size - 1]
  for footprint in footprints {
    if footprint.channel_readings == last.channel_readings { continue }
    (readings, _) = read_in_legs(channel, footprint.context, 0, (count, state, leg) => {
      count += state.count_readings(channel, leg)
    })

    if readings != footprint.context_readings { return false }
  }

  true
}
