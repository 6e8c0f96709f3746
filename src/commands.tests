import error
import random
import system { FakeDisk }
import tasks
import server/saved_state_disk

with Fs, Disk, FileInfo, FileControl = FakeDisk.new()
with saved_state.Store = saved_state_disk.open_in(database, "data")

fn send(edit session: Session, line: Str) -> Text { run(edit session, protocol.parse(line)) }

// Runs the store, and gives the test a session that has a short record open, with a draft.
fn with_deck_open<E>(check: fn(edit Session) fails E) {
  database.upkeep().run(() => {
    var session = Session("ann")
    for line in ["TABLE steel 1:1", "LOAD deck 0 0 10 0 900 0", "OPEN deck", "MASK 3 4"] {
      _ = send(edit session, line)
    }

    check(edit session)
  })
}

// ## Ended snapshots

// A COUNT takes one snapshot for its table and one for its corrections, which are in memory and so
// can be read from an ended one. It tries its whole period on the third. So it takes this many
// ended snapshots to make every query go on in legs. READ and REPAIRS then lose their first leg
// too.
const snapshots_before_legs = 3

// Returns a snapshot whose rows can no longer be read, as a long query's may become.
fn ended_snapshot() -> Frozen<State> {
  database.erase_removed_data()  // This moves the rows to files.
  snapshot = database.state()
  _ = load("deck", 8_191, [1])
  _ = tasks.sleep(2m)
  database.erase_removed_data()
  _ = tasks.sleep(2m)
  expect store.read_state(
    copy snapshot,
    state => state.block("deck", state.block_span(0)),
  ) fails error.Error { status: 503, .. }
  snapshot
}

// The snapshots that are still to be given out. The last is given again and again.
type Script { snapshots: List<Frozen<State>> }

fn Script.next(edit self) -> Frozen<State> {
  if @snapshots.size > 1 { @snapshots.remove(0) } else { @snapshots[0] }
}

shared port Snapshots = Script { next }

// The real store, but for the snapshots that it gives.
data Scripted {}

Scripted is saved_state.Store<State> {
  fn state(self) -> Frozen<State> { Snapshots.next() }

  forward members, jobs, upload_folder, number, turn, take_step, tend_engine
}

fn send_during(snapshots: [Frozen<State>], edit session: Session, line: Str) -> Text {
  with Snapshots = Script { snapshots } {
    with saved_state.Store = Scripted {} { send(edit session, line) }
  }
}

test "a query gets its usual reply, even if the store ends its snapshot again and again" {
  query = each("COUNT 0 8192 steel", "COUNT 1 4 steel", "READ 0 9", "REPAIRS 0 9", "HISTORY")
  with_deck_open(session => {
    ended = ended_snapshot()
    usual = send(edit session, query)
    snapshots = List.filled(each(1..=snapshots_before_legs), ended) + [database.state()]
    expect send_during(snapshots, edit session, query) == usual
  })
}

test "a query whose rows can never be read gives up" {
  var opened = saved_state_disk.open_in(database, "unreadable")
  opened.fail_reads("deck")
  with saved_state.Store = edit opened {
    var session = Session("ann")
    session.switch_to(View { channel: "deck" })
    expect send(edit session, "READ 0 9") fails error.Error { status: 503, .. }
  }
}

// ## Loads during a query

// Each tick has one value, so that no two loads contradict each other.
fn reading_at(tick: Int) -> Reading? { i32(tick * tick * 7_919 % 1_009) }

// A record with a few dropouts, from tick 100 to 700, in so many blocks that its queries are long.
fn patchy_record(edit rng: random.Rng) -> (State, List<Int>) {
  var state = State.with_block_size(1 + rng.below(6))
  state.save_table("steel", database.state().damage_table("steel"))
  missed = List.filled_by(8, _ => 100 + rng.below(600))
  _ = state.load("deck", 100, List.filled_by(600, i => {
    if missed.has(100 + i) { none } else { reading_at(100 + i) }
  }))

  (state, missed)
}

fn load_ticks(edit state: State, channel: Str, start: Int, size: Int) {
  _ = state.load(channel, start, List.filled_by(size, i => reading_at(start + i)))
}

test "whatever is loaded while snapshots keep ending, a result is that of one moment" {
  set_time_limit(120s)
  seed = each(0..200)
  with_deck_open(session => {
    var rng = random.new(seed)
    _ = send(edit session, "DESPIKE 0 1000 100 {[1, 3, 50][rng.below(3)]}")
    ended = ended_snapshot()
    (first, missed) = patchy_record(edit rng)

    // These fill a dropout, or complete the windows at one end of the period.
    var near = missed.map(tick => (tick, 1)) + [(50, 50), (700, 50)]
    rng.shuffle(edit near)
    near.truncate([0, 1, 2, 10][rng.below(4)])
    may_be_busy = near.size > 2

    var moments: List<Frozen<State>> = [Frozen.of(copy first)]
    var state = first, snapshots = List.filled(snapshots_before_legs, ended) + moments
    for step in 0..50 {
      match rng.below(6) {
        0 => if near.pop() is some((start, size)) {
          load_ticks(edit state, "deck", start, size)
          moments.push(Frozen.of(copy state))
        }
        1 => load_ticks(edit state, "deck", 49 - step, 1)
        2 => load_ticks(edit state, "deck", 750 + step, 1)
        3 => load_ticks(edit state, "pier", 100 + step, 1)
        4 => snapshots.push(ended)
        else => {}
      }

      snapshots.push(Frozen.of(copy state))
    }

    query = ["COUNT 100 700 steel", "READ 100 700", "REPAIRS 100 700"][rng.below(3)]
    reply = send_during(snapshots, edit session, query) catch Rejection(reason) {
      expect reason == :busy and may_be_busy
      return
    }

    expect moments.map(moment => send_during([moment], edit session, query)).has(reply)
  })
}

// Has spikes at ticks 100 and 699, whose widest windows each lack just their outermost reading.
fn with_spikes_at_the_ends() -> State {
  var state = State.with_block_size(4)
  _ = state.load("deck", 51, List<Reading?>.filled_by(698, i => if 51 + i is 100 | 699 {
    900
  } else {
    0
  }))

  state
}

test "a load that lands during a query, just 50 ticks outside its period, is seen at both ends or neither" {
  with_deck_open(session => {
    var state = with_spikes_at_the_ends()
    _ = send(edit session, "DESPIKE 0 1000 100 50")
    var snapshots = List.filled(snapshots_before_legs, ended_snapshot())
      + List.filled(each(0..9), Frozen.of(copy state))
    for tick in [50, 749] { load_ticks(edit state, "deck", tick, 1) }
    snapshots.push(Frozen.of(state))

    reply = send_during(snapshots, edit session, "REPAIRS 100 700")
    expect reply.ends_with(" repaired=0") or reply.ends_with(" repaired=2")
  })
}

test "a long query gives up if loads keep landing behind it" {
  with_deck_open(session => {
    var state = with_spikes_at_the_ends()
    var snapshots = List.filled(snapshots_before_legs, ended_snapshot())
    for tick in 0..=50 {
      load_ticks(edit state, "deck", tick, 1)
      snapshots.push(Frozen.of(copy state))
    }

    expect send_during(snapshots, edit session, "READ 0 700") fails Rejection.busy
  })
}

test "a long query keeps up with a logger at the end of its period, but doesn't chase a bulk load" {
  with_deck_open(session => {
    var state = with_spikes_at_the_ends()
    var snapshots = List.filled(snapshots_before_legs, ended_snapshot())
    size = each(1, 400)
    for step in 0..20 {
      load_ticks(edit state, "deck", 749 + step * size, size)
      snapshots.push(Frozen.of(copy state))
    }

    query = "READ 0 100000"
    if size == 1 {
      reply = send_during(snapshots, edit session, query)
      expect snapshots[snapshots_before_legs..]
        .map(moment => send_during([moment], edit session, query))
        .has(reply)
    } else {
      expect send_during(snapshots, edit session, query) fails Rejection.busy
    }
  })
}
