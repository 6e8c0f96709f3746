import error
import system { FakeDisk }
import tasks
import server/saved_state_disk

with Fs, Disk, FileInfo, FileControl = FakeDisk.new()

fn send(edit session: Session, line: Str) -> Text { run(edit session, protocol.parse(line)) }

// Returns a snapshot whose rows can no longer be read, as a long query's may become.
fn ended_snapshot() -> Frozen<State> {
  database.erase_removed_data()  // This moves the rows to files.
  snapshot = database.state()
  _ = load("deck", 8_191, [1])
  _ = tasks.sleep(2m)
  database.erase_removed_data()
  _ = tasks.sleep(2m)
  expect store.read_state(
    copy snapshot,
    state => state.block("deck", state.block_span(0)),
  ) fails error.Error { status: 503, .. }
  snapshot
}

// The snapshots that are still to be given out. The last is given again and again.
type Script { snapshots: List<Frozen<State>> }

fn Script.next(edit self) -> Frozen<State> {
  if @snapshots.size > 1 { @snapshots.remove(0) } else { @snapshots[0] }
}

shared port Snapshots = Script { next }

// The real store, but for the snapshots that it gives.
data Scripted {}

Scripted is saved_state.Store<State> {
  fn state(self) -> Frozen<State> { Snapshots.next() }

  forward members, jobs, upload_folder, number, turn, take_step, tend_engine
}

fn send_during(snapshots: [Frozen<State>], edit session: Session, line: Str) -> Text {
  with Snapshots = Script { snapshots } {
    with saved_state.Store = Scripted {} { send(edit session, line) }
  }
}

test "a query gets its usual reply, even if the store ends its snapshot again and again" {
  query = each("COUNT 0 8192 steel", "COUNT 1 4 steel", "READ 0 9", "REPAIRS 0 9", "HISTORY")
  with saved_state.Store = saved_state_disk.open_in(database, "data") {
    database.upkeep().run(() => {
      var session = Session("ann")
      for line in ["TABLE steel 1:1", "LOAD deck 0 0 10 0 900 0", "OPEN deck", "MASK 3 4"] {
        _ = send(edit session, line)
      }

      snapshot = ended_snapshot()
      usual = send(edit session, query)
      snapshots = List.filled(each(1..=3), snapshot) + [database.state()]
      expect send_during(snapshots, edit session, query) == usual
    })
  }
}

test "a query whose rows can never be read gives up" {
  var opened = saved_state_disk.open_in(database, "data")
  opened.fail_reads("deck")
  with saved_state.Store = edit opened {
    var session = Session("ann")
    session.switch_to(View { channel: "deck" })
    expect send(edit session, "READ 0 9") fails error.Error { status: 503, .. }
  }
}
