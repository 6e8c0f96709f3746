// Parses a line into a request. README.md lists the commands.
import ./damage { DamageTable, Row }
import ./rejection { Rejection }

const max_name_size = 64
const name_bytes = ascii_set_where(c => c is 'a'..='z' | 'A'..='Z' | '0'..='9' | '.' | '-' | '_')

pub type Request = save_table(name: Text, table: DamageTable) | list_tables | show_table(name: Text)

// Returns the token, if the line is a request to sign in.
pub fn parse_sign_in(line: [u8]) -> Text? {
  ["AUTH", token] = (try line.utf8()).words().list()[..] else return none
  token
}

pub fn parse(line: [u8]) -> Request {
  text = line.utf8() else fail Rejection.unknown
  words = text.words().list()
  match words[..] {
    ["TABLES"] => :list_tables
    ["TABLE", name] => :show_table(parse_name(name))
    ["TABLE", name, ..] => :save_table(parse_name(name), parse_table(words[2..]))
    [word, ..] if is_command(word) => fail Rejection.args
    else => fail Rejection.unknown
  }
}

fn is_command(word: Str) -> Bool { word is "TABLES" | "TABLE" }

fn parse_name(word: Str) -> Text {
  if word.size > max_name_size or word.skip(0, name_bytes) < word.size { fail Rejection.bad_name }
  word
}

fn parse_number(word: Str, low: Int, high: Int = Int.max_value()) -> Int {
  claim if succeeds { low <= result <= high }

  number = word.to_int() else fail Rejection.bad_number
  if number < low or number > high { fail Rejection.bad_number }
  number
}

fn parse_table(words: [Str]) -> DamageTable {
  DamageTable.of(words.map(word => parse_row(word))) else fail Rejection.bad_table
}

fn parse_row(word: Str) -> Row {
  (range, some(damage)) = word.cut(':') else fail Rejection.bad_table
  Row { range: parse_number(range, 1), damage: parse_number(damage, 0) }
}
