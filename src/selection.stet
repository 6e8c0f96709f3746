// What a COUNT, READ or REPAIRS asks about.
import ./corrections { Correction, Plan }
import ./period { Period, Tick }
import ./rainflow { Point, Sample }
import ./session { View }
import ./state { State }
import ./stretch { Stretch }

// A period of one channel, under the corrections in `log`. A revision never changes, so one of
// these serves every leg of a query, whichever snapshot that's read on.
pub type Selection {
  pub readonly channel: Text,
  pub readonly period: Period,
  pub readonly plan: Plan,
  pub readonly log: ProofOnly<List<Correction>>,
}
  claim @plan.is_of(@log) and @plan.is_in_order()

// Whether this is that period of the view's channel, under the corrections that the view names.
pub spec fn Selection.is_of(self, state: State, view: View, period: Period) -> Bool {
  @channel == view.channel and @period == period and @log == view.named(state)
}

pub fn Selection.new(state: State, view: View, period: Period) -> Selection {
  claim result.is_of(state, view, period)

  Selection {
    channel: view.channel,
    period,
    plan: view.plan(state),
    log: proof_only(view.named(state)),
  }
}

// Corrects some or all of one block.
pub fn Selection.stretch(self, state: State, part: Period) -> Stretch {
  claim result.readings - result.masked == result.samples.count(sample => sample is not none)
  claim if state.is_valid() {
    result.samples == record_of(state, self, part.from, part.to)
      and result.readings == state.readings_in(@channel, part.from, part.to)
      and result.repairs == repairs_in(state, self, part.from, part.to)
  }

  state.stretch(@channel, part, @plan, @log)
}

// The record tick by tick, after the selection's corrections.
pub spec fn record_of(state: State, selection: Selection, from: Tick, to: Tick) -> [Sample] {
  range_list(from, to).map(tick => sample_at(state, selection, tick))
}

// Written out in the closure above, this stops the prover from accepting a `proof_only` record.
pub spec fn sample_at(state: State, selection: Selection, tick: Tick) -> Sample {
  state.sample_at(selection.channel, selection.log, tick)
}

pub spec fn repairs_in(state: State, selection: Selection, from: Tick, to: Tick) -> [Point] {
  state.repairs_in(selection.channel, selection.log, from, to)
}

// A period's record, readings and repairs are those of its two parts.
pub proof fn record_splits(state: State, selection: Selection, from: Tick, middle: Tick, to: Tick) {
  require from <= middle <= to

  claim record_of(state, selection, from, to)
    == record_of(state, selection, from, middle) + record_of(state, selection, middle, to)
  claim state.readings_in(selection.channel, from, to)
    == state.readings_in(selection.channel, from, middle)
      + state.readings_in(selection.channel, middle, to)
  claim repairs_in(state, selection, from, to)
    == repairs_in(state, selection, from, middle) + repairs_in(state, selection, middle, to)
}
