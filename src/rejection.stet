// Why a request was rejected. A rejected request changes nothing.
pub table Rejection | message: Str {
  unknown           | "there's no such command"
  too_long          | "the line is too long"
  args              | "the command has the wrong number of arguments"
  bad_name          | "a name is 1 to 64 letters, digits, dots, dashes or underscores"
  bad_number        | "a number is malformed or out of range"
  bad_table         | "a table has 1 to 4096 rows of RANGE:DAMAGE, with rising ranges and no fall in damage"
  no_table          | "there's no such damage table"
  exists            | "a different damage table already has that name"
  bad_period        | "a period has to end after it starts"
  too_wide          | "READ shows at most 100000 ticks at a time"
  no_channel        | "there's no such channel"
  not_open          | "OPEN a channel first"
  wrong_channel     | "that isn't the channel that you have open"
  differs           | "one of those ticks already has a different reading"
  overlap           | "a correction of that kind already covers some of those ticks"
  unsaved           | "COMMIT or DISCARD your draft first"
  no_draft          | "your draft is empty"
  no_revision       | "there's no such revision"
  bad_note          | "a note is at most 200 bytes of printable text"
  behind            | "the channel has a newer revision, so REBASE and check your results first"
  not_in_force      | "no published mask, drift or despike with that number is in force"
  unmatched         | "over 1000000 turning points in a row are unmatched, so count a shorter period"
  quota             | "that would go over one of the server's quotas"
  busy              | "try again later"
}

pub fn Rejection.reply(self) -> Text { "ERR {@name} {@message}" }
