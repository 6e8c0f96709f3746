// Lists what despikes did to a period, so that an engineer can see whether a real load was clipped.
import ./blocks { Block, Reading }
import ./period { Period }
import ./rainflow { Point }
import ./session { View }
import ./state { State }

const max_listed = 1_000

pub data Repair { raw: Reading, corrected: Point }

// `listed` has the earliest repairs, in order, and `count` counts them all.
pub data Repairs { listed: List<Repair> = [], count: Int = 0 }

pub fn Repairs.of(state: State, view: View, period: Period) -> Repairs {
  plan = view.plan(state)
  var repairs = Repairs {}
  for row in state.summaries_in(view.channel, period) {
    span = state.block_span(row.key().1)
    part = span.shared_with(period)
    local = plan.affecting(part)
    if local.despikes.is_empty() { continue }

    // A summary only counts its repairs, which is enough if none of them is to be listed.
    summary = row.value()
    room = max_listed - repairs.listed.size
    if part == span and summary.plan == local and (summary.repaired == 0 or room == 0) {
      repairs.count += summary.repaired
      continue
    }

    found = state.stretch(view.channel, part, plan, proof_only(view.named(state))).repairs
    block = state.block(view.channel, span)
    repairs.listed.append(found.first_items(room).map(point => Repair.of(block, point)))
    repairs.count += found.size
  }

  repairs
}

fn Repair.of(block: Block, corrected: Point) -> Repair {
  raw = block.readings[corrected.tick - block.start] else panic("only a reading is repaired")
  Repair { raw, corrected }
}
