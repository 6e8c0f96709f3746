// Lists what despikes did to a period, so that an engineer can see whether a real load was clipped.
import ./blocks { Block, Reading }
import ./corrections { Plan }
import ./period { Period, Tick }
import ./rainflow { Point }
import ./report { is_ahead, is_position, repairs_in }
import ./session { View }
import ./state { BlockKey, State }
import ./summaries { BlockSummary }

const max_listed = 1_000

pub data Repair { raw: Reading, corrected: Point }

// `listed` has the earliest repairs, in order, and `count` counts them all.
pub data Repairs { listed: List<Repair> = [], count: Int = 0 }

// Whether this counts these repairs of a channel, and lists the first of them.
spec fn Repairs.describes(self, state: State, channel: Text, points: [Point]) -> Bool {
  @count == points.size
    and @listed.size == min(points.size, max_listed)
    and every i, repair in @listed {
      repair.corrected == points[i]
        and state.reading_at(channel, repair.corrected.tick) == repair.raw
    }
}

// Adds the repairs in the next leg of a period, which begins at `from`.
pub fn Repairs.add(
  edit self,
  state: State,
  view: View,
  plan: Plan,
  leg: Period,
  from: ProofOnly<Tick>,
) {
  proved require plan.is_in_order()

  // **Repairs.** They're those of the period's readings, whichever summaries are out of date.
  spec is_sound = state.is_valid()
    and plan.is_of(view.named(state))
    and from <= leg.from
    and (old self).describes(state, view.channel, repairs_in(state, view, from, leg.from))
  claim if is_sound {
    @describes(state, view.channel, repairs_in(state, view, from, leg.to))
  }

  spec var next_tick = leg.from
  spec var next_start = state.block_start(leg.from)
  proof if is_sound { state.summaries_cover_the_record(view.channel) }
  for row in state.summaries_in(view.channel, leg) {
    invariant 0 <= next_tick <= leg.to
    invariant if is_sound {
      is_position(state, leg, next_tick, next_start)
        and @describes(state, view.channel, repairs_in(state, view, from, next_tick))
        and every key: BlockKey {
          _rest.rows_left().has(key) == is_ahead(state, view, leg, next_start, key)
        }
    }

    span = state.block_span(row.key().1)
    part = span.shared_with(leg)
    proof if is_sound {
      report.walk_goes_on(state, view, from, leg, next_tick, next_start, span)
    }

    prove if is_sound {
      repairs_in(state, view, from, part.from) == repairs_in(state, view, from, next_tick)
    }

    @add_block(state, view, plan, span, part, row.value(), from)
    spec next_tick = part.to
    spec next_start = span.to
  }

  proof if is_sound {
    report.walk_ends(state, view, from, leg, next_tick, next_start)
  }
}

// Adds the repairs in one block's part of a period, which begins at `from`.
fn Repairs.add_block(
  edit self,
  state: State,
  view: View,
  plan: Plan,
  span: Period,
  part: Period,
  summary: BlockSummary,
  from: ProofOnly<Tick>,
) {
  proved require plan.is_in_order()
  spec earlier = repairs_in(state, view, from, part.from)
  spec added = repairs_in(state, view, part.from, part.to)
  spec is_sound = state.is_valid()
    and plan.is_of(view.named(state))
    and state.is_span(span)
    and state.summary_at((view.channel, span.from)) == summary
    and span.from <= part.from
    and part.to <= span.to
    and (old self).describes(state, view.channel, earlier)
  claim if is_sound { @describes(state, view.channel, earlier + added) }

  local = plan.affecting(part)
  if local.despikes.is_empty() {
    prove every tick in part.from..part.to { local.despike_at(tick) is none }
    prove if is_sound {
      every tick in part.from..part.to {
        state.repair_at(view.channel, view.named(state), tick) is none
      }
    }

    prove if is_sound { added.is_empty() }
    return
  }

  // A summary only counts its repairs, which is enough if none of them is to be listed.
  room = max_listed - @listed.size
  if part == span and summary.plan == local and (summary.repaired == 0 or room == 0) {
    proof if is_sound {
      state.summary_is_true(view.channel, view.named(state), span, summary)
    }

    @count += summary.repaired
    return
  }

  found = state.stretch(view.channel, part, plan, proof_only(view.named(state))).repairs
  block = state.block(view.channel, span)
  @listed.append(found.first_items(room).map(point => Repair.of(block, point)))
  @count += found.size
}

fn Repair.of(block: Block, corrected: Point) -> Repair {
  claim result.corrected == corrected and block.reading_at(corrected.tick) == result.raw

  raw = block.readings[corrected.tick - block.start] else panic("only a reading is repaired")
  Repair { raw, corrected }
}
