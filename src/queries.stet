// The requests that only read. Each returns its reply, without the last newline.
import ./period { Period }
import ./state { State }

pub fn list_tables(state: State) -> Text {
  state.tables.all().map(row => "table name={row.key()}\n").join("") + "OK"
}

pub fn list_channels(state: State) -> Text {
  var reply = ""
  for row in state.channels.all() {
    channel = row.value()
    reply.add("channel name={row.key()} {channel.span.text()} readings={channel.readings}\n")
  }

  reply + "OK"
}

pub fn list_readings(state: State, channel: Str, period: Period) -> Text {
  var reply = ""
  for row in state.blocks_in(channel, period) {
    block = row.value()
    part = block.span().shared_with(period)
    for tick in part.from..part.to {
      raw = block.readings[tick - block.start] else continue
      reply.add("reading tick={tick} raw={raw}\n")
    }
  }

  reply + "OK channel={channel} {period.text()}"
}
