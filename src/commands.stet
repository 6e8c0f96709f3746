// Carries out each request. A write gets its reply only once it's on disk, and a read sees only
// what's on disk.
import server/marks
import server/store
import ./protocol { Request }
import ./queries
import ./rejection { Rejection }
import ./session { Session }
import ./state { change, database, State }

// Returns the reply, without its last newline.
pub fn run(edit session: Session, request: Request) -> Text {
  match request {
    :save_table(name, table) => {
      change(state => state.save_table(name, table))
      "OK"
    }
    :list_tables => queries.list_tables(database.state())
    :show_table(name) => "OK {database.state().damage_table(name).text()}"
    :load(channel, start, values) =>
      "OK added={change(state => state.load(channel, start, values))}"
    :list_channels => queries.list_channels(database.state())
    :open(channel) => edit_session(edit session, it => it.open(database.state(), channel))
    :correct(correction) => edit_session(edit session, it => it.correct(correction))
    :undo => edit_session(edit session, it => it.undo())
    :discard => edit_session(edit session, it => it.discard())
    :show_draft => queries.show_draft(session.view())
    :list_readings(period) => ask(state => queries.list_readings(state, session.view(), period))
    :count(period, table, events) =>
      ask(state => queries.count(state, session.view(), period, table, events))
  }
}

fn edit_session(edit session: Session, make_edit: fn(edit Session) fails Rejection) -> Text {
  make_edit(edit session)
  "OK {session.view().text()}"
}

// Runs a query on one snapshot of the store, while other connections carry on.
fn ask(query: pure fn(State) -> Text fails Rejection allowing marks.Rows) -> Text {
  store.read_state(database.state(), state => query(state))
}
