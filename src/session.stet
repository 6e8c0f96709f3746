// What one connection is working on. Nothing here is saved, or seen by any other connection.
import ./rejection { Rejection }
import ./state { State }

pub type Session { opened: Text? = none }

pub fn Session.new() -> Session { Session {} }

pub fn Session.channel(self) -> Text { @opened else fail Rejection.not_open }

pub fn Session.open(edit self, state: State, channel: Str) {
  _ = state.channel(channel)
  @opened = channel
}
