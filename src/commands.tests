import error
import system { FakeDisk }
import tasks
import server/saved_state_disk

with Fs, Disk, FileInfo, FileControl = FakeDisk.new()

fn send(edit session: Session, line: Str) -> Text { run(edit session, protocol.parse(line)) }

// Returns a snapshot whose rows can no longer be read, as a long query's may become.
fn ended_snapshot() -> Frozen<State> {
  database.erase_removed_data()  // This moves the rows to files.
  snapshot = database.state()
  _ = load("deck", 8_191, [1])
  _ = tasks.sleep(2m)
  database.erase_removed_data()
  _ = tasks.sleep(2m)
  expect store.read_state(
    copy snapshot,
    state => state.block("deck", state.block_span(0)),
  ) fails error.Error { status: 503, .. }
  snapshot
}

type Waiting { snapshot: Frozen<State>? }

fn Waiting.next(edit self) -> Frozen<State>? { @snapshot.take() }

shared port Stale = Waiting { next }

// The real store, but for the first snapshot that it gives.
data StaleAtFirst {}

StaleAtFirst is saved_state.Store<State> {
  fn state(self) -> Frozen<State> { Stale.next() else database.state() }

  forward members, jobs, upload_folder, number, turn, take_step, tend_engine
}

test "a query gets its usual reply, even if the store ends its snapshot" {
  query = each("COUNT 0 8192 steel", "COUNT 1 4 steel", "READ 0 9", "REPAIRS 0 9", "HISTORY")
  with saved_state.Store = saved_state_disk.open_in(database, "data") {
    database.upkeep().run(() => {
      var session = Session("ann")
      for line in ["TABLE steel 1:1", "LOAD deck 0 0 10 0 900 0", "OPEN deck", "MASK 3 4"] {
        _ = send(edit session, line)
      }

      snapshot = ended_snapshot()
      usual = send(edit session, query)
      with Stale = Waiting { snapshot } {
        with saved_state.Store = StaleAtFirst {} { expect send(edit session, query) == usual }
      }
    })
  }
}

test "a query whose rows can never be read gives up" {
  var opened = saved_state_disk.open_in(database, "data")
  opened.fail_reads("deck")
  with saved_state.Store = edit opened {
    var session = Session("ann")
    session.switch_to(View { channel: "deck" })
    expect send(edit session, "READ 0 9") fails error.Error { status: 503, .. }
  }
}
