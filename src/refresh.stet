// Brings block summaries up to date after a commit. A commit doesn't wait for this, since one drift
// may cover years of readings. Meanwhile reports are slower, but still exact.
import tasks
import ./state { change, database }

// Other writes wait while a batch is done.
const batch_size = 32

const retry_delay = 30s

// Runs until the server stops.
pub fn run() {
  while not tasks.is_canceled() {
    refresh_when_needed() catch e {
      if tasks.is_canceled() { return }
      Log.line("can't refresh block summaries: {e}")
      _ = tasks.sleep(retry_delay)
    }
  }
}

fn refresh_when_needed() {
  work = database.watch(state => state.has_stale_summaries())
  _ = work.key.wait_until(forever, () => work.is_due())
  if tasks.is_canceled() { return }
  change((state, _) => state.refresh_summaries(batch_size))
}
