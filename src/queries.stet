// The requests that only read. Each returns its reply, without the last newline.
import ./period { Period }
import ./report { Event, EventLimit, Report }
import ./state { State }

pub fn list_tables(state: State) -> Text {
  state.tables.all().map(row => "table name={row.key()}\n").join("") + "OK"
}

pub fn list_channels(state: State) -> Text {
  var reply = ""
  for row in state.channels.all() {
    channel = row.value()
    reply.add("channel name={row.key()} {channel.span.text()} readings={channel.readings}\n")
  }

  reply + "OK"
}

pub fn list_readings(state: State, channel: Str, period: Period) -> Text {
  var reply = ""
  for row in state.blocks_in(channel, period) {
    block = row.value()
    part = block.span().shared_with(period)
    for tick in part.from..part.to {
      raw = block.readings[tick - block.start] else continue
      reply.add("reading tick={tick} raw={raw}\n")
    }
  }

  reply + "OK channel={channel} {period.text()}"
}

pub fn count(state: State, channel: Str, period: Period, table: Str, events: EventLimit) -> Text {
  report = Report.of(state, channel, period, state.damage_table(table), events)
  var reply = "", damage_halves: i128 = 0
  for bin, halves in report.half_cycles {
    if halves == 0 { continue }
    damage_halves += report.damage_halves(bin)
    reply.add("bin range={report.table.lowest_range_in(bin)} cycles={halved(halves)}")
    reply.add(" damage={halved(report.damage_halves(bin))}\n")
  }

  for event in report.events { reply.add("event {event_text(event)}\n") }

  reply.add("OK channel={channel} {period.text()} table={table} readings={report.readings}")
  reply + " cycles={halved(report.half_cycles.sum())} damage={halved(damage_halves)}"
}

fn event_text(event: Event) -> Text {
  cycle = event.cycle
  "range={cycle.range()} cycles={halved(cycle.halves())} damage={halved(event.damage_halves)}"
    + " start={cycle.from.tick}:{cycle.from.value} turn={cycle.to.tick}:{cycle.to.value}"
}

fn halved(halves: i128) -> Text {
  if halves % 2 == 0 { "{halves / 2}" } else { "{halves / 2}.5" }
}
