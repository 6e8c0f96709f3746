// Lets a query of any length read a period as it was at one moment.
//
// The store ends a snapshot that has been replaced, and under a bulk load it does so within
// seconds. A query that's caught by that begins again, and goes through its period in short legs,
// each on a new snapshot. Readings are only ever added. So if each leg still has as many in and
// around it once the last has been read, they were all just as they were read at that last moment.
import error
import tasks
import server/marks
import server/store
import ./despikes { max_reach }
import ./period { Period, Tick }
import ./rejection { Rejection }
import ./state { Channel, database, State }

// A leg that loses its snapshot is halved, since a busy server may be slow over even this many.
const blocks_per_leg = 32

const max_walks = 3
const wait_for_room = 500ms

// Loads that stay ahead of a walk would keep it going forever. So it gives up once they've added
// more than this many blocks to its period, past where the record ended when it began.
const max_new_blocks = 256

// What was read on one snapshot. `context` is the ticks that it may have drawn on, and `readings`
// is how many those had.
data Leg { context: Period, readings: Int, channel: Channel }

// Has `add` add the period to `start`, whole or a part at a time in order, while other connections
// carry on. It may draw on the channel's readings up to `max_reach` ticks outside its part.
pub fn read<T: Copy + Owned>(
  channel: Str,
  period: Period,
  start: T,
  add: pure fn(edit T, State, Period) fails Rejection allowing marks.Rows,
) -> T {
  on_a_snapshot(state => {
    var total = copy start
    add(edit total, state, period)
    total
  }) catch Setback(_) {
    for _ in 0..max_walks {
      (total, legs) = walk(channel, period, start, add)
      if are_of_one_moment(channel, legs) { return total }
    }

    fail Rejection.busy
  }
}

fn walk<T: Copy + Owned>(
  channel: Str,
  period: Period,
  start: T,
  add: pure fn(edit T, State, Period) fails Rejection allowing marks.Rows,
) -> (T, List<Leg>) {
  var total = copy start, legs = List<Leg>()
  var from = period.from, blocks = blocks_per_leg
  while from < period.to {
    (next_total, part, leg) = on_a_snapshot(state => {
      if legs.first() is some(first) and is_outrun(state, channel, period, first.channel.span.to) {
        fail Rejection.busy
      }

      ticks = state.first_blocks(channel, Period { from, to: period.to }, blocks)
      var sum = copy total
      add(edit sum, state, ticks)
      (sum, ticks, Leg.of(state, channel, ticks))
    }) catch Setback(setback) {
      match setback {
        :unread(failure) => if blocks > 1 { blocks /= 2 } else { fail failure }
        :crowded_out => if tasks.sleep(wait_for_room) is not :woke { fail Rejection.busy }
      }

      continue
    }

    total = next_total
    legs.push(leg)
    from = part.to
    blocks = min(2 * blocks, blocks_per_leg)
  }

  (total, legs)
}

fn is_outrun(state: State, channel: Str, period: Period, old_end: Tick) -> Bool {
  if period.to <= old_end { return false }
  ahead = Period { from: max(old_end, period.from), to: period.to }
  state.first_blocks(channel, ahead, max_new_blocks) != ahead
}

fn Leg.of(state: State, channel: Str, part: Period) -> Leg {
  context = part.widened(max_reach)
  Leg { context, readings: state.count_readings(channel, context), channel: state.channel(channel) }
}

fn are_of_one_moment(channel: Str, legs: [Leg]) -> Bool {
  last = legs[legs.size - 1]
  for leg in legs {
    if leg.channel.readings == last.channel.readings { continue }
    (readings, _) = walk(channel, leg.context, 0, (count, state, part) => {
      count += state.count_readings(channel, part)
    })

    if readings != leg.readings { return false }
  }

  true
}

// ## One read

// A failure that other work may have caused. `unread` is a snapshot that the store has ended, or
// else a disk that's too slow, since it reports those alike. `crowded_out` is a want of memory,
// which other queries will give back.
type Setback = unread(error.Error) | crowded_out

fn on_a_snapshot<T: Copy + Owned>(
  query: pure fn(State) -> T fails Rejection allowing marks.Rows,
) -> T {
  _reader = Readers.join()
  tasks.isolated(() => store.read_state(database.state(), state => query(state))) catch e {
    match e {
      error.Error(failure) if failure.status == 503 and not tasks.is_canceled() =>
        fail Setback.unread(failure)
      tasks.StopReport(stop) if stop.out_of_shared_memory and Readers.count() > 1 =>
        fail Setback.crowded_out
      else => fail e
    }
  }
}

// Counts the reads that are under way.
pub shared port Readers = Crowd { join, leave, count }

default Readers = Crowd {}

pub type Crowd { size: Int = 0 }

pub unique type Reader {} cleanup Readers.leave()

fn Crowd.join(edit self) -> Reader {
  @size += 1
  Reader {}
}

fn Crowd.leave(edit self) { @size -= 1 }

fn Crowd.count(self) -> Int { @size }
