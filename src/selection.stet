// What a COUNT, READ or REPAIRS asks about.
import ./corrections { Correction, Plan }
import ./period { Period, Tick }
import ./rainflow { Point, Sample }
import ./session { View }
import ./state { State }

// A period of one channel, under the corrections in `log`. A revision never changes, so one of
// these serves every leg of a query, whichever snapshot that's read on.
pub type Selection {
  pub readonly channel: Text,
  pub readonly period: Period,
  pub readonly plan: Plan,
  pub readonly log: ProofOnly<List<Correction>>,
}
  claim @plan.is_of(@log) and @plan.is_in_order()

// Whether this is that period of the view's channel, under the corrections that the view names.
pub spec fn Selection.is_of(self, state: State, view: View, period: Period) -> Bool {
  @channel == view.channel and @period == period and @log == view.named(state)
}

pub fn Selection.new(state: State, view: View, period: Period) -> Selection {
  claim result.is_of(state, view, period)

  Selection {
    channel: view.channel,
    period,
    plan: view.plan(state),
    log: proof_only(view.named(state)),
  }
}

// The record tick by tick, after the selection's corrections.
pub spec fn record_of(state: State, selection: Selection, from: Tick, to: Tick) -> [Sample] {
  range_list(from, to).map(tick => sample_at(state, selection, tick))
}

// Written out in the closure above, this stops the prover from accepting a `proof_only` record.
pub spec fn sample_at(state: State, selection: Selection, tick: Tick) -> Sample {
  state.sample_at(selection.channel, selection.log, tick)
}

pub spec fn repairs_in(state: State, selection: Selection, from: Tick, to: Tick) -> [Point] {
  state.repairs_in(selection.channel, selection.log, from, to)
}
