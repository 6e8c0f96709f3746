// Carries out each request. A write gets its reply only once it's on disk, and a read sees only
// what's on disk.
import tasks
import server/saved_state
import server/store
import ./blocks { Reading }
import ./damage { DamageTable }
import ./period { Tick }
import ./protocol { Request }
import ./queries
import ./rejection { Rejection }
import ./session { Session, View }
import ./snapshots
import ./state { change, database, State }

// Returns the reply, without its last newline.
pub fn run(edit session: Session, request: Request) -> Text
    uses Log, Random, saved_state.Store, snapshots.Readers, store.DiskReads, tasks {
  // **Drafts are private.** Connections share no data but the store. Only a COMMIT writes anything
  // from the session to it, and the other writes are given just what the request says.
  claim never uses saved_state.Store except [save_table, load, publish, saved_state.Database.state]
  claim before publish(_, channel, _) { request is :commit(named, _) and named == channel }
  claim before load(channel, start, values) {
    request is :load(a, b, c) and a == channel and b == start and c == values
  }

  claim before save_table(name, table) { request is :save_table(a, b) and a == name and b == table }

  // A request that's refused leaves the draft and the revision as they were.
  claim if fails { session == old session }

  match request {
    :save_table(name, table) => save_table(name, table)
    :list_tables => queries.list_tables(database.state())
    :show_table(name) => "OK {database.state().damage_table(name).text()}"
    :load(channel, start, values) => load(channel, start, values)
    :list_channels => queries.list_channels(database.state())
    :open(channel, revision) =>
      edit_session(edit session, it => it.open(database.state(), channel, revision))
    :correct(correction) =>
      edit_session(edit session, it => it.correct(database.state(), correction))
    :undo => edit_session(edit session, it => it.undo())
    :discard => edit_session(edit session, it => it.discard())
    :rebase => edit_session(edit session, it => it.rebase(database.state()))
    :commit(channel, note) => {
      published = publish(session, channel, note)
      edit_session(edit session, it => it.switch_to(published))
    }
    :list_history => store.read_state(
      database.state(),
      state => queries.list_history(state, session.view().channel),
    )
    :show_draft => queries.show_draft(session.view())
    :list_readings(period) => queries.list_readings(session.view(), period)
    :list_repairs(period) => queries.list_repairs(session.view(), period)
    :count(period, table, events) => queries.count(session.view(), period, table, events)
  }
}

fn save_table(name: Str, table: DamageTable) -> Text {
  change((state, _) => state.save_table(name, table))
  "OK"
}

fn load(channel: Str, start: Tick, values: [Reading?]) -> Text {
  "OK added={change((state, _) => state.load(channel, start, values))}"
}

fn publish(session: Session, channel: Text?, note: Str) -> View {
  change((state, now) => session.publish(edit state, now, channel, note))
}

fn edit_session(edit session: Session, make_edit: fn(edit Session) fails Rejection) -> Text {
  make_edit(edit session)
  "OK {session.view().text()}"
}
