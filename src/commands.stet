// Carries out each request. A write gets its reply only once it's on disk, and a read sees only
// what's on disk.
import server/store
import ./protocol { Request }
import ./queries
import ./session { Session }
import ./state { change, database }

// Returns the reply, without its last newline.
pub fn run(edit session: Session, request: Request) -> Text {
  match request {
    :save_table(name, table) => {
      change(state => state.save_table(name, table))
      "OK"
    }
    :list_tables => queries.list_tables(database.state())
    :show_table(name) => "OK {database.state().damage_table(name).text()}"
    :load(channel, start, values) =>
      "OK added={change(state => state.load(channel, start, values))}"
    :list_channels => queries.list_channels(database.state())
    :open(channel) => {
      session.open(database.state(), channel)
      "OK"
    }
    :list_readings(period) => {
      channel = session.channel()
      store.read_state(database.state(), state => queries.list_readings(state, channel, period))
    }
    :count(period, table, events) => {
      channel = session.channel()
      store.read_state(
        database.state(),
        state => queries.count(state, channel, period, table, events),
      )
    }
  }
}
