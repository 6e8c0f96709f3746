// A plain model of the whole server, written from README.md and NOTES.md, for main.tests to compare
// with. It has no blocks or summaries, and a reply is made from the asker's own draft alone.
import ./astm
import ./rejection { Rejection }

type Fix =
  | mask(from: Int, to: Int)
  | drift(from: Int, to: Int, first: Int, last: Int)
  | despike(from: Int, to: Int, threshold: Int, reach: Int)
  | retract(Int)

data Revision { author: Text, note: Text, fixes: List<Fix> }

data Gauge { readings: Map<Int, Int> = Map(), revisions: List<Revision> = [] }

data Desk { engineer: Text, channel: Text? = none, revision: Int = 0, draft: List<Fix> = [] }

pub type Model {
  tables: Map<Text, List<(Int, Int)>> = Map(),
  gauges: Map<Text, Gauge> = Map(),
  desks: Map<Text, Desk> = Map(),
}

pub fn Model.new() -> Model { Model {} }

// Opens a connection, or replaces the one with this name.
pub fn Model.connect(edit self, connection: Str, engineer: Str) {
  @desks[connection] = Desk { engineer }
}

// Returns the whole reply to a well-formed request, but for the times in a HISTORY. A COUNT has to
// ask for no events.
pub fn Model.reply(edit self, connection: Str, request: Str) -> Text {
  var desk = @desks[connection]
  reply = @run(edit desk, request.words().list()) catch reason {
    return "ERR {reason.name} {reason.message}"
  }

  @desks[connection] = desk
  reply
}

fn Model.run(edit self, edit desk: Desk, words: [Str]) -> Text fails Rejection {
  match words {
    ["TABLE", name, ..] => return @save_table(name, words[2..])
    ["LOAD", name, start, ..] => return @load(name, number(start), words[3..])
    ["CHANNELS"] => return @list_channels()
    ["OPEN", name, ..] => {
      if not desk.draft.is_empty() { fail Rejection.unsaved }
      latest = (@gauges.get(name) else fail Rejection.no_channel).revisions.size
      desk.revision = words.get(2).map(it => number(it)) else latest
      if desk.revision > latest { fail Rejection.no_revision }
      desk.channel = name
      return "OK {desk.text()}"
    }
    else => {}
  }

  channel = copy desk.channel else fail Rejection.not_open
  edit gauge = @gauges[channel]
  match words {
    ["DRAFT"] => return "{desk.draft_lines()}OK {desk.text()}"
    ["HISTORY"] => return "{gauge.history()}OK channel={channel} latest={gauge.revisions.size}"
    ["READ", from, to] => return gauge.read(desk, number(from), number(to))
    ["REPAIRS", from, to] => return gauge.repairs(desk, number(from), number(to))
    ["COUNT", from, to, name, "0"] => {
      rows = @tables.get(name) else fail Rejection.no_table
      return gauge.count(desk, number(from), number(to), name, rows)
    }
    ["MASK", from, to] => desk.draft.push(:mask(number(from), number(to)))
    ["DRIFT", from, to, first, last] =>
      desk.draft.push(:drift(number(from), number(to), number(first), number(last)))
    ["DESPIKE", from, to, threshold, reach] =>
      desk.draft.push(:despike(number(from), number(to), number(threshold), number(reach)))
    ["RETRACT", target] => {
      if number(target) > gauge.published(desk.revision).size { fail Rejection.not_in_force }
      desk.draft.push(:retract(number(target)))
    }
    ["UNDO"] => _ = desk.draft.pop() else fail Rejection.no_draft
    ["DISCARD"] => desk.draft.clear()
    ["REBASE"] => desk.revision = gauge.revisions.size
    ["COMMIT", ..] => {
      is_named = words.size > 1 and words[1].starts_with("channel=")
      if is_named and words[1] != "channel={channel}" { fail Rejection.wrong_channel }
      note = words[(if is_named { 2 } else { 1 })..].join(" ")
      if desk.draft.is_empty() { fail Rejection.no_draft }
      if desk.revision < gauge.revisions.size { fail Rejection.behind }
      gauge.revisions.push(Revision { author: desk.engineer, note, fixes: desk.draft })
      desk.revision += 1
      desk.draft.clear()
    }
    else => panic("the model doesn't know {words}")
  }

  check_fixes(gauge.published(desk.revision) + desk.draft)
  "OK {desk.text()}"
}

fn number(word: Str) -> Int { word.to_int() else panic("the request is well formed") }

// ## Tables and readings

fn Model.save_table(edit self, name: Str, words: [Str]) -> Text fails Rejection {
  rows = words.map(word => (number(word.cut(':').0), number(word.cut(':').1 else "")))
  if @tables.get_or_insert(name, rows) != rows { fail Rejection.exists }
  "OK"
}

fn Model.load(edit self, name: Str, start: Int, words: [Str]) -> Text fails Rejection {
  var gauge = @gauges.get(name) else Gauge {}
  size_before = gauge.readings.size
  for at, word in words {
    if ["NAN", "NaN", "nan"].has(word) { continue }
    value = number(word)
    if gauge.readings.get_or_insert(start + at, value) != value { fail Rejection.differs }
  }

  if gauge.readings.size > 0 { @gauges[name] = gauge }
  "OK added={gauge.readings.size - size_before}"
}

fn Model.list_channels(self) -> Text {
  var reply = ""
  for name in @gauges.keys().sorted() {
    ticks = @gauges[name].readings.keys().sorted()
    reply.add("channel name={name} from={ticks[0]} to={ticks[ticks.size - 1] + 1}")
    reply.add(" readings={ticks.size} latest={@gauges[name].revisions.size} summaries=current\n")
  }

  reply + "OK"
}

// ## Corrections

fn Fix.text(self) -> Text {
  match self {
    :mask(from, to) => "kind=mask from={from} to={to}"
    :drift(from, to, first, last) => "kind=drift from={from} to={to} first={first} last={last}"
    :despike(from, to, threshold, reach) =>
      "kind=despike from={from} to={to} threshold={threshold} reach={reach}"
    :retract(target) => "kind=retract target={target}"
  }
}

fn Desk.text(self) -> Text {
  "channel={@channel else ""} revision={@revision} draft={@draft.size}"
}

fn Desk.draft_lines(self) -> Text { @draft.map(fix => "draft {fix.text()}\n").join("") }

fn Gauge.published(self, revision: Int) -> List<Fix> {
  @revisions[..revision].flat_map(it => copy it.fixes)
}

fn Gauge.history(self) -> Text {
  var lines = ""
  for at, revision in @revisions {
    lines.add("commit revision={at + 1} author={revision.author} note={revision.note}\n")
    for i, fix in revision.fixes {
      lines.add("correction number={@published(at).size + i + 1} {fix.text()}\n")
    }
  }

  lines
}

fn check_fixes(fixes: [Fix]) fails Rejection {
  for fix in fixes {
    :retract(target) = fix else continue
    if fixes[target - 1] is :retract(_) or fixes.count(it => it == fix) > 1 {
      fail Rejection.not_in_force
    }
  }

  var covered = List<(Text, Int, Int)>()
  for at, fix in fixes {
    (kind, from, to) = match fix {
      :drift(from, to, _, _) => ("drift", from, to)
      :despike(from, to, _, _) => ("despike", from, to)
      :mask(_, _) | :retract(_) => continue
    }

    if fixes.has(:retract(at + 1)) { continue }
    if covered.any(other => other.0 == kind and max(from, other.1) < min(to, other.2)) {
      fail Rejection.overlap
    }

    covered.push((kind, from, to))
  }
}

fn Gauge.corrected(self, desk: Desk, tick: Int) -> Int? {
  @repair(desk, tick) else @adjusted(desk, tick)
}

fn Gauge.repair(self, desk: Desk, tick: Int) -> Int? {
  fixes = @published(desk.revision) + desk.draft
  for at, fix in fixes {
    :despike(from, to, threshold, reach) = fix else continue
    if fixes.has(:retract(at + 1)) or tick < from or tick >= to { continue }
    var window = List<Int>()
    for other in tick - reach..=tick + reach { window.push(try @adjusted(desk, other)) }

    median = window.sorted()[reach]
    if (window[reach] - median).abs() > threshold { return median }
  }

  none
}

// A reading as the masks and drifts leave it.
fn Gauge.adjusted(self, desk: Desk, tick: Int) -> Int? {
  var value = try @readings.get(tick)
  fixes = @published(desk.revision) + desk.draft
  for at, fix in fixes {
    if fixes.has(:retract(at + 1)) { continue }
    if fix is :mask(from, to) and from <= tick < to { return none }
    if fix is :drift(from, to, first, last) and from <= tick < to {
      climb = F64((last - first) * (tick - from)) / F64(max(to - 1 - from, 1))
      value -= first + ((climb + 0.5).floor().to_int() else panic("it's small"))
    }
  }

  value
}

// ## Results

fn Gauge.ticks_in(self, from: Int, to: Int) -> List<Int> {
  @readings.keys().filter(tick => from <= tick < to).sorted()
}

fn Gauge.read(self, desk: Desk, from: Int, to: Int) -> Text {
  var reply = desk.draft_lines()
  for tick in @ticks_in(from, to) {
    corrected = @corrected(desk, tick).map(value => "{value}") else "masked"
    reply.add("reading tick={tick} raw={@readings[tick]} corrected={corrected}\n")
  }

  reply + "OK {desk.text()} from={from} to={to}"
}

fn Gauge.repairs(self, desk: Desk, from: Int, to: Int) -> Text {
  lines = @ticks_in(from, to).filter_map(tick => {
    "repair tick={tick} raw={@readings[tick]} corrected={try @repair(desk, tick)}\n"
  })

  desk.draft_lines()
    + lines.first_items(1_000).join("")
    + "OK {desk.text()} from={from} to={to} repaired={lines.size}"
}

fn Gauge.count(self, desk: Desk, from: Int, to: Int, name: Str, rows: [(Int, Int)]) -> Text {
  ticks = @ticks_in(from, to)
  var record = List<Int?>()
  for tick in ticks {
    if not ticks.has(tick - 1) { record.push(none) }
    record.push(@corrected(desk, tick))
  }

  var reply = desk.draft_lines(), total = 0.0
  ranges = astm.half_cycle_ranges(record)
  bins = [(1, 0)] + rows
  for at, (lowest, damage) in bins {
    end = bins.get(at + 1).map(next => next.0) else Int.max_value()
    cycles = F64(ranges.count(range => lowest <= range < end)) / 2.0
    if cycles > 0.0 {
      reply.add("bin range={lowest} cycles={cycles} damage={cycles * F64(damage)}\n")
    }

    total += cycles * F64(damage)
  }

  masked = ticks.count(tick => @corrected(desk, tick) is none)
  repaired = ticks.count(tick => @repair(desk, tick) is not none)
  unmasked = ticks.filter(tick => @corrected(desk, tick) is not none)
  var gaps = 0
  for at in 1..unmasked.size {
    if unmasked[at] - unmasked[at - 1] > 1 { gaps += 1 }
  }

  reply.add("OK {desk.text()} table={name} from={from} to={to} readings={ticks.size}")
  reply.add(" masked={masked} repaired={repaired}")
  reply + " cycles={F64(ranges.size) / 2.0} damage={total} gaps={gaps}"
}
