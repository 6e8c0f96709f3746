// For the tests that edit a State directly.
import ./corrections { Correction }
import ./state { Commit, State }

pub fn commit_of(corrections: [Correction]) -> Commit {
  Commit { author: "ann", time: Moment.epoch(), note: "", corrections }
}

// Publishes these as the next revision of `deck`, and returns its number.
pub fn publish(edit state: State, corrections: [Correction]) -> Int {
  state.publish("deck", state.latest_revision("deck"), commit_of(corrections))
}
