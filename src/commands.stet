// Carries out each request. A write gets its reply only once it's on disk, and a read sees only
// what's on disk.
import ./protocol { Request }
import ./state { change, database }

// Returns the reply, without its last newline.
pub fn run(request: Request) -> Text {
  match request {
    :save_table(name, table) => {
      change(state => state.save_table(name, table))
      "OK"
    }
    :list_tables => database.state().tables.all().map(row => "table {row.key()}\n").join("") + "OK"
    :show_table(name) => "OK {database.state().damage_table(name).text()}"
  }
}
