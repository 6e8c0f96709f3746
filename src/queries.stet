// The requests that only read. Each returns its reply, without the last newline.
import server/saved_state
import ./legs
import ./period { Period }
import ./repairs { Repairs }
import ./report { Event, EventLimit }
import ./selection { Selection }
import ./session { View }
import ./state { database, State }
import ./stretch { Stretch }
import ./tally { Tally }

pub fn list_tables(state: State) -> Text {
  state.tables.all().map(row => "table name={row.key()}\n").join("") + "OK"
}

pub fn list_channels(state: State) -> Text {
  var reply = ""
  for row in state.channels.all() {
    channel = row.value()
    reply.add("channel name={row.key()} {channel.span.text()} readings={channel.readings}")
    summaries = if state.stale.has(row.key()) { "refreshing" } else { "current" }
    reply.add(" latest={state.latest_revision(row.key())} summaries={summaries}\n")
  }

  reply + "OK"
}

pub fn list_readings(view: View, period: Period) -> Text {
  selection = Selection(database.state(), view, period)
  lines = legs.read(view.channel, period, draft_lines(view), (reply, state, leg) => {
    add_readings(edit reply, state, selection, leg)
  })

  lines + "OK {view.text()} {period.text()}"
}

fn add_readings(edit reply: Text, state: State, selection: Selection, leg: Period) {
  for key in state.blocks_in(selection.channel, leg).keys() {
    part = state.block_span(key.1).shared_with(leg)
    local = selection.plan.affecting(part)
    excerpt = state.excerpt(selection.channel, local.context_of(part))
    for at, sample in Stretch.of(excerpt, part, local).samples {
      tick = part.from + at
      raw = excerpt.readings[tick - excerpt.start] else continue
      corrected = if sample is some(point) { "{point.value}" } else { "masked" }
      reply.add("reading tick={tick} raw={raw} corrected={corrected}\n")
    }
  }
}

pub fn list_repairs(view: View, period: Period) -> Text {
  // **Named corrections.** Every leg is repaired under those that the view names.
  claim before Repairs.add(_, _, given, _) {
    any saved_state.Database<State>.state returned state { given.is_of(state, view, period) }
  }

  selection = Selection(database.state(), view, period)
  repairs = legs.read(view.channel, period, Repairs {}, (found, state, leg) => {
    found.add(state, selection, leg)
  })

  var reply = draft_lines(view)
  for repair in repairs.listed {
    point = repair.corrected
    reply.add("repair tick={point.tick} raw={repair.raw} corrected={point.value}\n")
  }

  reply + "OK {view.text()} {period.text()} repaired={repairs.count}"
}

pub fn count(view: View, period: Period, table: Str, events: EventLimit) -> Text {
  // **Named corrections.** Every leg is counted under those that the view names.
  claim before Tally.add(_, _, given, _) {
    any saved_state.Database<State>.state returned state { given.is_of(state, view, period) }
  }

  empty = Tally(database.state().damage_table(table), events)
  selection = Selection(database.state(), view, period)
  whole = legs.read(view.channel, period, empty, (tally, state, leg) => {
    tally.add(state, selection, leg)
  })

  report = whole.finish()
  var reply = draft_lines(view), damage_halves: i128 = 0
  for bin, halves in report.half_cycles {
    if halves == 0 { continue }
    damage_halves += report.damage_halves(bin)
    reply.add("bin range={report.table.lowest_range_in(bin)} cycles={halved(halves)}")
    reply.add(" damage={halved(report.damage_halves(bin))}\n")
  }

  for event in report.events { reply.add("event {event_text(event)}\n") }

  reply.add("OK {view.text()} table={table} {period.text()}")
  reply.add(" readings={report.readings} masked={report.masked} repaired={report.repaired}")
  reply.add(" cycles={halved(report.half_cycles.sum())} damage={halved(damage_halves)}")
  reply + " gaps={report.gaps}"
}

// Lists all of a channel's revisions, including any that are newer than the session's.
pub fn list_history(state: State, channel: Str) -> Text {
  var reply = "", number = 0
  for row in state.commits.all().under(channel) {
    commit = row.value()
    reply.add(
      "commit revision={row.key().1} author={commit.author} time={commit.time} note={commit.note}\n"
    )
    for correction in commit.corrections {
      number += 1
      reply.add("correction number={number} {correction.text()}\n")
    }
  }

  reply + "OK channel={channel} latest={state.latest_revision(channel)}"
}

pub fn show_draft(view: View) -> Text { draft_lines(view) + "OK {view.text()}" }

// A draft has no name that would outlast its session, so a result spells it out.
fn draft_lines(view: View) -> Text {
  view.draft.map(correction => "draft {correction.text()}\n").join("")
}

fn event_text(event: Event) -> Text {
  cycle = event.cycle
  "range={cycle.range()} cycles={halved(cycle.halves())} damage={halved(event.damage_halves)}"
    + " start={cycle.from.tick}:{cycle.from.value} turn={cycle.to.tick}:{cycle.to.value}"
}

fn halved(halves: i128) -> Text {
  if halves % 2 == 0 { "{halves / 2}" } else { "{halves / 2}.5" }
}
