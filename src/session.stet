// What one connection is working on. Nothing here is saved, or seen by any other connection.
import ./corrections { Correction, Plan }
import ./rejection { Rejection }
import ./state { Commit, State }

const max_draft_size = 10_000

// A way of seeing a channel: one published revision, and then a draft of private corrections.
pub data View { channel: Text, revision: Int = 0, draft: List<Correction> = [] }

// The corrections that a result names, by its revision and its draft.
pub spec fn View.named(self, state: State) -> [Correction] {
  state.published(@channel, @revision) + @draft
}

fn View.log(self, state: State) -> List<Correction> { state.log(@channel, @revision) + @draft }

pub fn View.plan(self, state: State) -> Plan {
  claim result.is_of(@named(state))
  claim result.is_in_order()

  Plan.of(@log(state))
}

pub fn View.text(self) -> Text {
  "channel={@channel} revision={@revision} draft={@draft.size}"
}

pub type Session { engineer: Text, opened: View? = none }

pub fn Session.new(engineer: Str) -> Session { Session { engineer } }

pub fn Session.view(self) -> read View fails Rejection { @opened else fail Rejection.not_open }

fn Session.view_to_edit(edit self) -> edit View fails Rejection {
  edit view = @opened else fail Rejection.not_open
  view
}

// Opens the latest revision, unless it's given another. Later commits don't change what it sees.
pub fn Session.open(edit self, state: State, channel: Str, wanted: Int?) {
  if @opened is some(view) and not view.draft.is_empty() { fail Rejection.unsaved }
  _ = state.channel(channel)
  latest = state.latest_revision(channel)
  revision = wanted else latest
  if revision > latest { fail Rejection.no_revision }
  @opened = View { channel, revision }
}

pub fn Session.correct(edit self, state: State, correction: Correction) {
  edit view = @view_to_edit()
  if view.draft.size >= max_draft_size { fail Rejection.quota }

  // A draft's own corrections have no numbers yet, since a rebase would change them.
  if correction is :retract(number) and number > state.log(view.channel, view.revision).size {
    fail Rejection.not_in_force
  }

  // A mask can't clash with anything, and clients send them by the thousand.
  if correction is not :mask(_) { corrections.check_log(view.log(state) + [correction]) }
  view.draft.push(correction)
}

pub fn Session.undo(edit self) { _ = @view_to_edit().draft.pop() else fail Rejection.no_draft }

pub fn Session.discard(edit self) { @view_to_edit().draft.clear() }

// Moves the draft onto the latest revision.
pub fn Session.rebase(edit self, state: State) {
  edit view = @view_to_edit()
  latest = state.latest_revision(view.channel)
  corrections.check_log(state.log(view.channel, latest) + view.draft)
  view.revision = latest
}

// Publishes the draft, and returns the view that then takes its place. `channel` is the one
// that the COMMIT named, if any.
pub fn Session.publish(self, edit state: State, time: Moment, channel: Text?, note: Str) -> View {
  // Whoever opens the new revision has just the corrections that its author had.
  claim if succeeds {
    @opened is some(drafted)
      and result.channel == drafted.channel
      and result.draft.is_empty()
      and result.named(state) == drafted.named(old state)
  }

  // **Named commits.** One that names a channel never publishes to another.
  claim if channel is some(name) {
    every key: (Text, Int) {
      if key.0 != name { state.commits.row(key) == (old state).commits.row(key) }
    }
  }

  claim (fails Rejection.wrong_channel)
    == (channel is some(name) and @opened is some(opened) and name != opened.channel)

  view = @view()
  if channel is some(name) and name != view.channel { fail Rejection.wrong_channel }
  commit = Commit { author: @engineer, time, note, corrections: view.draft }
  View { channel: view.channel, revision: state.publish(view.channel, view.revision, commit) }
}

pub fn Session.switch_to(edit self, take view: View) { @opened = view }
