// Goes through a period block by block, for COUNT and REPAIRS, and decides which saved summaries
// still hold.
import server/marks
import ./period { Period, Tick }
import ./selection { record_of, repairs_in, Selection }
import ./state { BlockKey, State }
import ./summaries { BlockSummary }

// What the store has for one part of a period.
pub type Piece =
  | gap                       // one or more blocks that have no readings, and so aren't stored
  | summarized(BlockSummary)  // a whole block, whose summary holds for these corrections
  | unsummarized              // some or all of one block, whose readings have to be gone through

pub spec fn Piece.stands_for(self, state: State, selection: Selection, part: Period) -> Bool {
  match self {
    :gap => is_gap(state, selection, part.from, part.to)
    :summarized(summary) => summary.stands_for(
      record_of(state, selection, part.from, part.to),
      state.readings_in(selection.channel, part.from, part.to),
    ) and summary.repaired == repairs_in(state, selection, part.from, part.to).size
    :unsummarized => state.block_start(part.from) == state.block_start(part.to - 1)
  }
}

spec fn is_gap(state: State, selection: Selection, from: Tick, to: Tick) -> Bool {
  record_of(state, selection, from, to).all(sample => sample is none)
    and record_of(state, selection, from, to).count(sample => sample is not none) == 0
    and state.readings_in(selection.channel, from, to) == 0
    and repairs_in(state, selection, from, to).size == 0
}

// A result that's built up a piece at a time, in order.
pub trait Total {
  // Whether this is right for the selection's period, up to `to`.
  spec covers(self, state: State, selection: Selection, to: Tick) -> Bool

  add_piece(
    edit self,
    state: State,
    selection: Selection,
    part: Period,
    piece: Piece,
  ) allowing marks.Rows
    claim if state.is_valid()
        and piece.stands_for(state, selection, part)
        and (old self).covers(state, selection, part.from) {
          @covers(state, selection, part.to)
        }

  // Whether this holds too much to go on. It's asked at the end of each stored block.
  is_too_large(self) -> Bool
}

// Adds a leg's pieces to the total, unless that grows too large. Returns the tick that it reached.
pub fn add_leg<T: Total>(edit total: T, state: State, selection: Selection, leg: Period) -> Tick {
  spec is_sound = state.is_valid() and (old total).covers(state, selection, leg.from)
  claim if is_sound {
    leg.from <= result <= leg.to and total.covers(state, selection, result)
  }

  claim result == leg.to or total.is_too_large()

  var done_to = leg.from
  spec var next_start = state.block_start(leg.from)
  proof if state.is_valid() { state.summaries_cover_the_record(selection.channel) }
  for row in state.summaries_in(selection.channel, leg) {
    invariant if is_sound { total.covers(state, selection, done_to) }
    invariant if state.is_valid() {
      is_position(state, leg, done_to, next_start) and every key: BlockKey {
        _rest.rows_left().has(key) == is_ahead(state, selection.channel, leg, next_start, key)
      }
    }

    span = state.block_span(row.key().1)
    part = span.shared_with(leg)
    proof if state.is_valid() {
      walk_goes_on(state, selection, leg, done_to, next_start, span)
    }

    if done_to < part.from {
      total.add_piece(state, selection, Period { from: done_to, to: part.from }, :gap)
    }

    total.add_piece(state, selection, part, Piece.of(state, selection, span, part, row.value()))
    done_to = part.to
    spec next_start = span.to
    if total.is_too_large() { return done_to }
  }

  proof if state.is_valid() {
    no_blocks_are_a_gap(state, selection, done_to, leg.to, next_start, leg.to)
  }

  if done_to < leg.to {
    total.add_piece(state, selection, Period { from: done_to, to: leg.to }, :gap)
  }

  leg.to
}

// `summary` is the saved one of the block whose ticks are `span`.
fn Piece.of(
  state: State,
  selection: Selection,
  span: Period,
  part: Period,
  take summary: BlockSummary,
) -> Piece {
  spec is_sound = state.is_valid()
    and state.is_span(span)
    and state.summary_at((selection.channel, span.from)) == (old summary)
    and span.from <= part.from
    and part.to <= span.to
  claim if is_sound { result.stands_for(state, selection, part) }

  if part != span or summary.plan != selection.plan.affecting(span) { return :unsummarized }
  proof if is_sound {
    state.summary_is_true(selection.channel, selection.log, span, summary)
  }

  :summarized(summary)
}

// ## Proof that no block is missed

// The leg is done up to `tick`, and the block that has that tick begins at `start`.
spec fn is_position(state: State, leg: Period, tick: Tick, start: Int) -> Bool {
  leg.from <= tick <= leg.to
    and (tick == leg.to or start == state.block_start(tick))
    and (tick == leg.from or tick <= start)
}

spec fn is_ahead(state: State, channel: Text, leg: Period, start: Int, key: BlockKey) -> Bool {
  state.summary_at(key) is not none and key.0 == channel and start <= key.1 < leg.to
}

// Only a gap lies before a leg's next stored block.
proof fn walk_goes_on(
  state: State,
  selection: Selection,
  leg: Period,
  tick: Tick,
  start: Int,
  span: Period,
) {
  spec channel = selection.channel

  require state.is_valid() and is_position(state, leg, tick, start) and state.is_span(span)
  require is_ahead(state, channel, leg, start, (channel, span.from))
  require every skipped in start..span.from { state.summary_at((channel, skipped)) is none }

  spec from = max(span.from, leg.from)
  spec to = min(span.to, leg.to)
  claim tick <= from <= to and is_position(state, leg, to, span.to)
  claim is_gap(state, selection, tick, from)
  claim every key: BlockKey {
    is_ahead(state, channel, leg, span.to, key)
      == (is_ahead(state, channel, leg, start, key) and key.1 != span.from)
  }

  no_blocks_are_a_gap(state, selection, tick, from, start, span.from)
}

proof fn no_blocks_are_a_gap(
  state: State,
  selection: Selection,
  from: Tick,
  to: Tick,
  first_start: Int,
  end: Int,
) {
  require state.is_valid()
    and (from == to or (from < to and first_start == state.block_start(from) and to <= end))
  require every start in first_start..end { state.summary_at((selection.channel, start)) is none }

  claim is_gap(state, selection, from, to)

  prove every tick in from..to { state.reading_at(selection.channel, tick) is none }
}
