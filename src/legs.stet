// Lets a query of any length read a period as it was at one moment.
//
// The store ends a snapshot that has been replaced, and under a bulk load it does so within
// seconds. A query that's caught by that begins again, and goes through its period in short legs,
// each on a new snapshot. Readings are only ever added. So if each leg still has as many in and
// around it once the last has been read, they were all just as they were read at that last moment.
import error
import tasks
import server/marks
import server/store
import ./despikes { max_reach }
import ./period { Period }
import ./rejection { Rejection }
import ./state { database, State }

// A leg that loses its snapshot is halved, since a busy server may be slow over even this many.
const blocks_per_leg = 32

const max_walks = 3
const wait_for_room = 500ms

// Loads that stay ahead of a walk would keep it going forever. So it gives up once it has met this
// many more readings than its channel had at the start.
const max_growth = 10_000_000

// What was read on one snapshot. `context` is the ticks that it may have drawn on, `readings` is
// how many those had, and `channel_readings` is how many the whole channel had.
data Leg { context: Period, readings: Int, channel_readings: Int }

// Has `add` add the period to `start`, whole or a part at a time in order, while other connections
// carry on. It may draw on the channel's readings up to `max_reach` ticks outside its part.
pub fn read<T: Copy + Owned>(
  channel: Str,
  period: Period,
  start: T,
  add: pure fn(edit T, State, Period) fails Rejection allowing marks.Rows,
) -> T {
  on_a_snapshot(state => {
    var total = copy start
    add(edit total, state, period)
    total
  }) catch Setback(_) {
    for _ in 0..max_walks {
      (total, legs) = walk(channel, period, start, add)
      if are_of_one_moment(channel, legs) { return total }
    }

    fail Rejection.busy
  }
}

fn walk<T: Copy + Owned>(
  channel: Str,
  period: Period,
  start: T,
  add: pure fn(edit T, State, Period) fails Rejection allowing marks.Rows,
) -> (T, List<Leg>) {
  var total = copy start, legs = List<Leg>()
  var from = period.from, blocks = blocks_per_leg, readings_met = 0
  while from < period.to {
    (next_total, part, leg) = on_a_snapshot(state => {
      ticks = state.first_blocks(channel, Period { from, to: period.to }, blocks)
      var sum = copy total
      add(edit sum, state, ticks)
      (sum, ticks, Leg.of(state, channel, ticks))
    }) catch Setback(setback) {
      match setback {
        :unread(failure) => if blocks > 1 { blocks /= 2 } else { fail failure }
        :crowded_out => if tasks.sleep(wait_for_room) is not :woke { fail Rejection.busy }
      }

      continue
    }

    total = next_total
    legs.push(leg)
    from = part.to
    blocks = min(2 * blocks, blocks_per_leg)

    readings_met += leg.readings - 2 * max_reach  // Neighboring contexts overlap.
    if readings_met > legs[0].channel_readings + max_growth { fail Rejection.busy }
  }

  (total, legs)
}

fn Leg.of(state: State, channel: Str, part: Period) -> Leg {
  context = part.widened(max_reach)
  Leg {
    context,
    readings: state.count_readings(channel, context),
    channel_readings: state.channel(channel).readings,
  }
}

fn are_of_one_moment(channel: Str, legs: [Leg]) -> Bool {
  last = legs[legs.size - 1]
  for leg in legs {
    if leg.channel_readings == last.channel_readings { continue }
    (readings, _) = walk(channel, leg.context, 0, (count, state, part) => {
      count += state.count_readings(channel, part)
    })

    if readings != leg.readings { return false }
  }

  true
}

// ## One read

// A failure that other work may have caused. `unread` is a snapshot that the store has ended, or
// else a disk that's too slow, since it reports those alike. `crowded_out` is a want of memory,
// which other queries will give back.
type Setback = unread(error.Error) | crowded_out

fn on_a_snapshot<T: Copy + Owned>(
  query: pure fn(State) -> T fails Rejection allowing marks.Rows,
) -> T {
  _reader = Readers.join()
  tasks.isolated(() => store.read_state(database.state(), state => query(state))) catch e {
    match e {
      error.Error(failure) if failure.status == 503 and not tasks.is_canceled() =>
        fail Setback.unread(failure)
      tasks.StopReport(stop) if stop.out_of_shared_memory and Readers.count() > 1 =>
        fail Setback.crowded_out
      else => fail e
    }
  }
}

// Counts the reads that are under way.
pub shared port Readers = Crowd { join, leave, count }

default Readers = Crowd {}

pub type Crowd { size: Int = 0 }

pub unique type Reader {} cleanup Readers.leave()

fn Crowd.join(edit self) -> Reader {
  @size += 1
  Reader {}
}

fn Crowd.leave(edit self) { @size -= 1 }

fn Crowd.count(self) -> Int { @size }
