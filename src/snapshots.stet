// Reads one snapshot of the store, and tells the failures that other work may have caused from the
// rest.
import error
import tasks
import server/marks
import server/store
import ./rejection { Rejection }
import ./state { database, State }

const wait_for_room = 500ms

// The store has ended the snapshot, or else its disk is too slow, since it reports those alike.
pub data Unread { failure: error.Error }

// Memory is full, but other reads are under way, and will give some back.
pub data CrowdedOut {}

pub fn read<T: Copy + Owned>(query: pure fn(State) -> T fails Rejection allowing marks.Rows) -> T {
  _reader = Readers.join()
  tasks.isolated(() => store.read_state(database.state(), state => query(state))) catch e {
    match e {
      error.Error(failure) if failure.status == 503 and not tasks.is_canceled() => fail Unread {
        failure,
      }
      tasks.StopReport(stop)
        if stop.out_of_shared_memory and Readers.count() > 1 => fail CrowdedOut {}
      else => fail e
    }
  }
}

// Tries again, on a new snapshot, for as long as it's crowded out.
pub fn read_when_there_is_room<T: Copy + Owned>(
  query: pure fn(State) -> T fails Rejection allowing marks.Rows,
) -> T {
  loop {
    return read(query) catch CrowdedOut(_) {
      if tasks.sleep(wait_for_room) is not :woke { fail Rejection.busy }
      continue
    }
  }
}

// Counts the reads that are under way.
pub shared port Readers = Crowd { join, leave, count }

default Readers = Crowd {}

pub type Crowd { size: Int = 0 }

pub unique type Reader {} cleanup Readers.leave()

fn Crowd.join(edit self) -> Reader {
  @size += 1
  Reader {}
}

fn Crowd.leave(edit self) { @size -= 1 }

fn Crowd.count(self) -> Int { @size }
