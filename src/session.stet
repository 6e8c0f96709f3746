// What one connection is working on. Nothing here is saved, or seen by any other connection.
import ./corrections { Correction, Plan }
import ./rejection { Rejection }
import ./state { State }

const max_draft_size = 10_000

// A way of seeing a channel: with a draft of private corrections.
pub data View { channel: Text, draft: List<Correction> = [] }

pub fn View.plan(self) -> Plan { Plan.of(@draft) }

pub fn View.text(self) -> Text { "channel={@channel} draft={@draft.size}" }

pub type Session { opened: View? = none }

pub fn Session.new() -> Session { Session {} }

pub fn Session.view(self) -> read View fails Rejection { @opened else fail Rejection.not_open }

fn Session.view_to_edit(edit self) -> edit View fails Rejection {
  edit view = @opened else fail Rejection.not_open
  view
}

pub fn Session.open(edit self, state: State, channel: Str) {
  if @opened is some(view) and not view.draft.is_empty() { fail Rejection.unsaved }
  _ = state.channel(channel)
  @opened = View { channel }
}

pub fn Session.correct(edit self, correction: Correction) {
  edit view = @view_to_edit()
  if view.draft.size >= max_draft_size { fail Rejection.quota }
  corrections.check_next(view.draft, correction)
  view.draft.push(correction)
}

pub fn Session.undo(edit self) { _ = @view_to_edit().draft.pop() else fail Rejection.no_draft }

pub fn Session.discard(edit self) { @view_to_edit().draft.clear() }
