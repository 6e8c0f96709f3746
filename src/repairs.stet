// Lists what despikes did to a period, so that an engineer can see whether a real load was clipped.
import ./blocks { Block, Reading }
import ./corrections { Plan }
import ./period { Period, Tick }
import ./rainflow { Point }
import ./report { is_ahead, is_position }
import ./selection { record_of, repairs_in, sample_at, Selection }
import ./state { BlockKey, State }
import ./summaries { BlockSummary }

const max_listed = 1_000

pub data Repair { raw: Reading, corrected: Point }

// `listed` has the earliest repairs, in order, and `count` counts them all.
pub data Repairs { listed: List<Repair> = [], count: Int = 0 }

// Whether this counts these repairs of a channel, and lists the first of them.
spec fn Repairs.describes(self, state: State, channel: Text, points: [Point]) -> Bool {
  @count == points.size
    and @listed.size == min(points.size, max_listed)
    and every i, repair in @listed {
      repair.corrected == points[i]
        and state.reading_at(channel, repair.corrected.tick) == repair.raw
    }
}

// Adds the repairs in the next leg of the selection's period.
pub fn Repairs.add(edit self, state: State, selection: Selection, leg: Period) {
  spec from = selection.period.from

  // **Repairs.** They're those of the period's readings, whichever summaries are out of date.
  spec is_sound = state.is_valid()
    and from <= leg.from
    and (old self).describes(state, selection.channel, repairs_in(state, selection, from, leg.from))
  claim if is_sound {
    @describes(state, selection.channel, repairs_in(state, selection, from, leg.to))
  }

  spec var next_tick = leg.from
  spec var next_start = state.block_start(leg.from)
  proof if is_sound { state.summaries_cover_the_record(selection.channel) }
  for row in state.summaries_in(selection.channel, leg) {
    invariant 0 <= next_tick <= leg.to
    invariant if is_sound {
      is_position(state, leg, next_tick, next_start)
        and @describes(state, selection.channel, repairs_in(state, selection, from, next_tick))
        and every key: BlockKey {
          _rest.rows_left().has(key) == is_ahead(state, selection, leg, next_start, key)
        }
    }

    span = state.block_span(row.key().1)
    part = span.shared_with(leg)
    proof if is_sound {
      report.walk_goes_on(state, selection, from, leg, next_tick, next_start, span)
    }

    prove if is_sound {
      repairs_in(state, selection, from, part.from) == repairs_in(state, selection, from, next_tick)
    }

    @add_block(state, selection, span, part, row.value())
    spec next_tick = part.to
    spec next_start = span.to
  }

  proof if is_sound {
    report.walk_ends(state, selection, from, leg, next_tick, next_start)
  }
}

// Adds the repairs in one block's part of the selection's period.
fn Repairs.add_block(
  edit self,
  state: State,
  selection: Selection,
  span: Period,
  part: Period,
  summary: BlockSummary,
) {
  spec earlier = repairs_in(state, selection, selection.period.from, part.from)
  spec added = repairs_in(state, selection, part.from, part.to)
  spec is_sound = state.is_valid()
    and state.is_span(span)
    and state.summary_at((selection.channel, span.from)) == summary
    and span.from <= part.from
    and part.to <= span.to
    and (old self).describes(state, selection.channel, earlier)
  claim if is_sound { @describes(state, selection.channel, earlier + added) }

  local = selection.plan.affecting(part)
  if local.despikes.is_empty() {
    prove every tick in part.from..part.to { local.despike_at(tick) is none }
    prove if is_sound {
      every tick in part.from..part.to {
        state.repair_at(selection.channel, selection.log, tick) is none
      }
    }

    prove if is_sound { added.is_empty() }
    return
  }

  // A summary only counts its repairs, which is enough if none of them is to be listed.
  room = max_listed - @listed.size
  if part == span and summary.plan == local and (summary.repaired == 0 or room == 0) {
    proof if is_sound {
      state.summary_is_true(selection.channel, selection.log, span, summary)
    }

    @count += summary.repaired
    return
  }

  found = state.stretch(selection.channel, part, selection.plan, selection.log).repairs
  block = state.block(selection.channel, span)
  @listed.append(found.first_items(room).map(point => Repair.of(block, point)))
  @count += found.size
}

fn Repair.of(block: Block, corrected: Point) -> Repair {
  claim result.corrected == corrected and block.reading_at(corrected.tick) == result.raw

  raw = block.readings[corrected.tick - block.start] else panic("only a reading is repaired")
  Repair { raw, corrected }
}
