// Keeps the most damaging of the cycles that a count has found.
import ./damage { DamageTable }
import ./rainflow { Cycle }
import ./report { are_worst_of, Event, EventLimit, is_outranked, is_ranking, is_worse }
import ./summaries { are_largest_of, comes_before }

pub type Ranking { pub readonly limit: EventLimit, pub readonly events: List<Event> = [] }

pub fn Ranking.new(limit: EventLimit) -> Ranking { Ranking { limit } }

// Returns true if `a` is listed first: it does more damage, or else is larger, or else is earlier.
fn outranks(a: Event, b: Event) -> Bool {
  (a.damage_halves, a.cycle.range(), b.cycle.from.tick)
    > (b.damage_halves, b.cycle.range(), a.cycle.from.tick)
}

// Returns true if the cycle is among the most damaging so far. `earlier` is those that came before.
pub fn Ranking.offer(
  edit self,
  cycle: Cycle,
  table: DamageTable,
  earlier: ProofOnly<List<Cycle>>,
) -> Bool {
  claim if are_worst_of(old @events, @limit, table, earlier) {
    are_worst_of(@events, @limit, table, earlier + [cycle])
  }

  claim if is_ranking(old @events, @limit, table) and not result {
    is_outranked(cycle, @events, @limit, table)
  }

  // It takes the place after those that are at least as bad, or a higher one.
  claim if is_ranking(old @events, @limit, table) and result {
    every ahead in 0..old @events.size + 1 {
      if ahead == 0 or not is_worse(cycle, (old @events)[ahead - 1].cycle, table) {
        @events.size > ahead and not is_worse(cycle, @events[ahead].cycle, table)
      }
    }
  }

  damage = table.damage_in(table.bin_of(cycle.range()))
  if damage == 0 { return false }

  event = Event { cycle, damage_halves: i128(damage) * cycle.halves() }
  if @events.size == @limit {
    if not (@events.last() is some(weakest) and outranks(event, weakest)) { return false }
    _ = @events.pop()
  }

  place = @events.partition_point(other => outranks(other, event))
  prove if is_ranking(old @events, @limit, table) and place > 0 {
    is_worse(@events[place - 1].cycle, cycle, table)
  }

  prove if is_ranking(old @events, @limit, table) and place < @events.size {
    not is_worse(@events[place].cycle, cycle, table)
  }

  @events.insert(place, event)
  true
}

// Ranks all of a block's completed `cycles`, given just the largest, which its summary keeps.
pub fn Ranking.offer_largest(
  edit self,
  largest: [Cycle],
  table: DamageTable,
  earlier: ProofOnly<List<Cycle>>,
  cycles: ProofOnly<List<Cycle>>,
) {
  spec is_sound = are_worst_of(old @events, old @limit, table, earlier)
    and are_largest_of(largest, cycles)
    and cycles.all(cycle => cycle.is_whole)
  claim if is_sound { are_worst_of(@events, @limit, table, earlier + cycles) }

  proof if is_sound { largest_are_worst(largest, cycles, table) }
  spec var offered = 0
  for at, cycle in largest {
    invariant if is_sound {
      are_worst_of(@events, @limit, table, earlier + largest[..at])
    }

    invariant if is_sound and at > 0 {
      @events.size >= at and not is_worse(largest[at - 1], @events[at - 1].cycle, table)
    }

    spec offered += 1

    // If this one is turned down, the rest rank lower still.
    if not @offer(cycle, table, proof_only(earlier + largest[..at])) { break }
  }

  proof if is_sound {
    rest_are_outranked(@events, @limit, table, earlier, largest, offered, cycles)
  }
}

// ## Proof that the largest are enough

// Of two whole cycles, the one that a summary puts first is never the less damaging.
proof fn order_is_kept(a: Cycle, b: Cycle, table: DamageTable) {
  require a.is_whole and b.is_whole and not comes_before(b, a)

  claim not is_worse(b, a, table)

  // This is why a table's damage may not fall as the range grows.
  table.larger_does_more(b.exact_range(), a.exact_range())
}

proof fn largest_are_worst(largest: [Cycle], cycles: [Cycle], table: DamageTable) {
  require are_largest_of(largest, cycles) and cycles.all(cycle => cycle.is_whole)

  claim every cycle in largest { cycle.is_whole }
  claim every j in 0..largest.size {
    every i in 0..j { not is_worse(largest[j], largest[i], table) }
  }
}

// A ranking stops at the first cycle that it turns down, or else has taken all that the summary
// has.
proof fn rest_are_outranked(
  events: [Event],
  limit: EventLimit,
  table: DamageTable,
  found: [Cycle],
  largest: [Cycle],
  offered: Int,
  cycles: [Cycle],
) {
  require are_largest_of(largest, cycles) and cycles.all(cycle => cycle.is_whole)
  require 0 <= offered <= largest.size
    and are_worst_of(events, limit, table, found + largest[..offered])
  require (offered > 0 and is_outranked(largest[offered - 1], events, limit, table))
    or (offered == largest.size
      and (offered == 0
        or (events.size >= offered
          and not is_worse(largest[offered - 1], events[offered - 1].cycle, table))))

  claim are_worst_of(events, limit, table, found + cycles)

  largest_are_worst(largest, cycles, table)
  prove every cycle: Cycle {
    if largest[..offered].count_of(cycle) < cycles.count_of(cycle) {
      is_outranked(cycle, events, limit, table)
    }
  } by {
    order_is_kept(largest[offered - 1], cycle, table)
  }
}
