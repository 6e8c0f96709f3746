// Parses a line into a request. README.md lists the commands.
import ./blocks { Reading }
import ./corrections { Correction, Drift }
import ./damage { DamageTable, Row }
import ./despikes { Despike, max_reach }
import ./period { max_tick, Period, Tick }
import ./rejection { Rejection }
import ./report { EventLimit }
import ./summaries { max_events }

const default_events = 10
const max_read_ticks = 100_000
const max_note_size = 200
const max_name_size = 64
const name_bytes = ascii_set_where(c => c is 'a'..='z' | 'A'..='Z' | '0'..='9' | '.' | '-' | '_')

pub type Request =
  | save_table(name: Text, table: DamageTable)
  | list_tables
  | show_table(name: Text)
  | load(channel: Text, start: Tick, values: List<Reading?>)
  | list_channels
  | open(channel: Text, revision: Int?)
  | list_readings(Period)
  | list_repairs(Period)
  | count(period: Period, table: Text, events: EventLimit)
  | correct(Correction)
  | undo
  | discard
  | show_draft
  | rebase
  | commit(channel: Text?, note: Text)
  | list_history

// Returns the token, if the line is a request to sign in.
pub fn parse_sign_in(line: [u8]) -> Text? {
  ["AUTH", token] = (try line.utf8()).words().list()[..] else return none
  token
}

pub fn parse(line: [u8]) -> Request {
  text = line.utf8() else fail Rejection.unknown
  words = text.words().list()
  command = words.first() else fail Rejection.unknown
  args = words[1..]
  match command {
    "TABLES" => without_args(args, :list_tables)
    "TABLE" => match args {
      [] => fail Rejection.args
      [name] => :show_table(parse_name(name))
      [name, ..] => :save_table(parse_name(name), parse_table(args[1..]))
    }
    "LOAD" => {
      [channel, start, _, ..] = args else fail Rejection.args
      parse_load(channel, start, args[2..])
    }
    "CHANNELS" => without_args(args, :list_channels)
    "OPEN" => match args {
      [channel] => :open(parse_name(channel), none)
      [channel, revision] => :open(parse_name(channel), parse_number(revision, 0))
      else => fail Rejection.args
    }
    "READ" => {
      period = parse_period(args)
      if period.size() > max_read_ticks { fail Rejection.too_wide }
      :list_readings(period)
    }
    "REPAIRS" => :list_repairs(parse_period(args))
    "COUNT" => match args {
      [from, to, table] => :count(parse_period([from, to]), parse_name(table), default_events)
      [from, to, table, events] =>
        :count(parse_period([from, to]), parse_name(table), parse_number(events, 0, max_events))
      else => fail Rejection.args
    }
    "MASK" => :correct(:mask(parse_period(args)))
    "DRIFT" => :correct(:drift(parse_drift(args)))
    "DESPIKE" => :correct(:despike(parse_despike(args)))
    "RETRACT" => {
      [number] = args else fail Rejection.args
      :correct(:retract(parse_number(number, 1)))
    }
    "UNDO" => without_args(args, :undo)
    "DISCARD" => without_args(args, :discard)
    "DRAFT" => without_args(args, :show_draft)
    "REBASE" => without_args(args, :rebase)
    "COMMIT" => parse_commit(args)
    "HISTORY" => without_args(args, :list_history)
    else => fail Rejection.unknown
  }
}

fn without_args(args: [Str], take request: Request) -> Request {
  if not args.is_empty() { fail Rejection.args }
  request
}

fn parse_drift(args: [Str]) -> Drift {
  [from, to, first, last] = args else fail Rejection.args
  Drift { period: parse_period([from, to]), first: parse_reading(first), last: parse_reading(last) }
}

fn parse_despike(args: [Str]) -> Despike {
  [from, to, threshold, reach] = args else fail Rejection.args
  Despike {
    period: parse_period([from, to]),
    threshold: parse_number(threshold, 1, i32.max_value()),
    reach: parse_number(reach, 1, max_reach),
  }
}

fn parse_name(word: Str) -> Text {
  if not (1 <= word.size <= max_name_size) or word.skip(0, name_bytes) < word.size {
    fail Rejection.bad_name
  }

  word
}

fn parse_commit(words: [Str]) -> Request {
  claim if succeeds and words.size > 0 and words[0].starts_with("channel=") {
    result is :commit(some(channel), _) and words[0].bytes == "channel=".bytes + channel.bytes
  }

  if words.first() is some(first) and first.strip_prefix("channel=") is some(name) {
    return :commit(parse_name(name), parse_note(words[1..]))
  }

  :commit(none, parse_note(words))
}

fn parse_note(words: [Str]) -> Text {
  note = words.join(" ")
  if note.size > max_note_size or note.char_list().any(c => c.is_unsafe_to_print()) {
    fail Rejection.bad_note
  }

  note
}

fn parse_number(word: Str, low: Int, high: Int = Int.max_value()) -> Int {
  claim if succeeds { low <= result <= high }

  number = word.to_int() else fail Rejection.bad_number
  if number < low or number > high { fail Rejection.bad_number }
  number
}

fn parse_reading(word: Str) -> Reading { i32(parse_number(word, i32.min_value(), i32.max_value())) }

// A logger writes NAN where it missed a sample. Looking for that first would slow every load.
fn parse_reading_or_nan(word: Str) -> Reading? {
  if word.to_int() is some(number) and i32.of(number) is some(reading) { return reading }
  if word is not "NAN" | "NaN" | "nan" { fail Rejection.bad_number }
  none
}

fn parse_period(words: [Str]) -> Period {
  [from_word, to_word] = words else fail Rejection.args
  from = parse_number(from_word, 0, max_tick)
  to = parse_number(to_word, 0, max_tick)
  if from >= to { fail Rejection.bad_period }
  Period { from, to }
}

fn parse_load(channel: Str, start: Str, values: [Str]) -> Request {
  // Each word takes up one tick, as the number that it spells or else as a NAN.
  claim if succeeds {
    result is :load(_, first_tick, readings)
      and start.to_int() == first_tick
      and readings.size == values.size
      and every i, word in values {
        if readings[i] is some(reading) {
          word.to_int() == Int(reading)
        } else {
          word is "NAN" | "NaN" | "nan"
        }
      }
  }

  :load(
    parse_name(channel),
    parse_number(start, 0, max_tick - values.size),
    values.map(word => parse_reading_or_nan(word)),
  )
}

fn parse_table(words: [Str]) -> DamageTable {
  DamageTable.of(words.map(word => parse_row(word))) else fail Rejection.bad_table
}

fn parse_row(word: Str) -> Row {
  (range, some(damage)) = word.cut(':') else fail Rejection.bad_table
  Row { range: parse_number(range, 1), damage: parse_number(damage, 0) }
}
