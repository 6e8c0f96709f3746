// Lists what despikes did to a period, so that an engineer can see whether a real load was clipped.
import ./blocks { Block, Reading }
import ./period { Period, Tick }
import ./rainflow { Point }
import ./selection { record_splits, repairs_in, Selection }
import ./state { State }
import ./walk { Piece }

const max_listed = 1_000

pub data Repair { raw: Reading, corrected: Point }

// `listed` has the earliest repairs, in order, and `count` counts them all.
pub data Repairs { listed: List<Repair> = [], count: Int = 0 }

// Whether this counts these repairs of a channel, and lists the first of them.
spec fn Repairs.describes(self, state: State, channel: Text, points: [Point]) -> Bool {
  @count == points.size
    and @listed.size == min(points.size, max_listed)
    and every i, repair in @listed {
      repair.corrected == points[i]
        and state.reading_at(channel, repair.corrected.tick) == repair.raw
    }
}

// Adds the repairs in the next leg of the selection's period.
pub fn Repairs.add(edit self, state: State, selection: Selection, leg: Period) {
  // **Repairs.** They're those of the period's readings, whichever summaries are out of date.
  spec is_sound = state.is_valid() and (old self).covers(state, selection, leg.from)
  claim if is_sound { @covers(state, selection, leg.to) }

  _ = walk.add_leg(edit self, state, selection, leg)
}

Repairs is walk.Total {
  spec fn covers(self, state: State, selection: Selection, to: Tick) -> Bool {
    from = selection.period.from
    from <= to and @describes(state, selection.channel, repairs_in(state, selection, from, to))
  }

  fn add_piece(edit self, state: State, selection: Selection, part: Period, piece: Piece) {
    proof if selection.period.from <= part.from {
      record_splits(state, selection, selection.period.from, part.from, part.to)
    }

    match piece {
      :gap => {}

      // A summary only counts its repairs, which is enough if none of them is to be listed.
      :summarized(summary) if summary.repaired == 0 or @listed.size == max_listed =>
        @count += summary.repaired
      :summarized(_) | :unsummarized => @add_from_readings(state, selection, part)
    }
  }

  fn is_too_large(self) -> Bool { false }
}

// The part is some or all of one block.
fn Repairs.add_from_readings(edit self, state: State, selection: Selection, part: Period) {
  spec earlier = repairs_in(state, selection, selection.period.from, part.from)
  spec added = repairs_in(state, selection, part.from, part.to)
  spec is_sound = state.is_valid()
    and state.block_start(part.from) == state.block_start(part.to - 1)
    and (old self).describes(state, selection.channel, earlier)
  claim if is_sound { @describes(state, selection.channel, earlier + added) }

  local = selection.plan.affecting(part)
  if local.despikes.is_empty() {
    prove every tick in part.from..part.to { local.despike_at(tick) is none }
    prove every tick in part.from..part.to {
      state.repair_at(selection.channel, selection.log, tick) is none
    }

    prove added.is_empty()
    return
  }

  found = selection.stretch(state, part).repairs
  span = state.block_span(part.from)
  block = state.block(selection.channel, span)
  @listed.append(found.first_items(max_listed - @listed.size).map(point => Repair.of(block, point)))
  @count += found.size
}

fn Repair.of(block: Block, corrected: Point) -> Repair {
  claim result.corrected == corrected and block.reading_at(corrected.tick) == result.raw

  raw = block.readings[corrected.tick - block.start] else panic("only a reading is repaired")
  Repair { raw, corrected }
}
