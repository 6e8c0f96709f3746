# Notes

## Open questions about the spec
- **Is a masked reading a gap?** Here it is, since nobody knows what the bridge did at that tick. So a mask in the middle of a load cycle breaks it into half cycles, which may do less damage than the whole one. Joining the readings on either side would keep that cycle, but could invent one.
- **What becomes of turning points that are never matched?** At a gap, and at each end of the period, they count as half cycles, as in ASTM E1049. So the counts of two adjoining periods needn't add up to the count of both together.
- **Is a swing that returns exactly to where it began one event, or two?** Here the later of two equal readings counts as higher, so it depends on the direction. In `1000 0 900 0` the 900 is two half cycles, each ranked below the half cycle of 1000. In `-1000 0 -900 0` it's one whole cycle, and ranks first, as ASTM E1049 has it in both. Totals are the same either way, but a record with a steady baseline has many such ties. Joining those halves would change the events that old revisions give.
- **What if two engineers correct the same channel at once?** The second to commit is refused, and has to move their draft onto the new revision first. Nothing is published on top of corrections that its author never had in force.
- **Does damage depend on a cycle's mean strain?** Here it depends on the range alone, and can't fall as the range grows.
- **Should a draft outlive its connection?** Here it's lost with a dropped link or a restart, unless the client kept what DRAFT lists. Saving drafts would mean naming them, and keeping them private in the store.
- **Are 100,000 corrections enough for a channel's whole life?** Here a retraction counts toward that, so at the limit a wrong mask can't be canceled. A higher limit would slow each load and count, which go through them all.
- **Does "any period" include a swing that grows or shrinks for a million turns?** Here such a COUNT is refused, to bound its memory. A real gauge is unlikely to give one.

## Rules that must always hold
1. The counts for a period are exactly those of one pass over its corrected readings, wherever the blocks begin and end.
2. No cycle is invented across a gap in the record.
3. Nobody else sees my corrections until I commit them, and then they see all of them.
4. A raw reading is never changed or lost, whatever is corrected or loaded later.
5. Every result names the corrections and the damage table that produced it, and those names never come to mean something else.
6. A load or a commit that was confirmed survives a crash, and one that wasn't is saved whole or not at all.
7. Each block has a summary, which is true to its readings under the corrections that it records. A count uses it only if the session has the same ones for that block.

## Other rules
- A draft belongs to one connection, and is lost when that closes, or after 8 idle hours.
- OPEN is refused while the draft has anything in it.
- A session stays on its revision, but sees new readings as soon as they're loaded. Corrections apply to readings that are loaded later, too.
- Drifts that are in force can't overlap, so replacing one means retracting it. Masks can overlap anything.
- A drift is rounded to the nearest integer, and upward from a half. One that covers a single tick subtracts `first`.
- Only a published mask or drift can be retracted, and only once. A retraction counts toward the limit on corrections.
- A half cycle does half the damage of a whole one. A swing whose range is 0 isn't counted.
- Of two equal readings the later counts as higher. So a flat peak is at its last tick and a flat valley at its first.
- Events are ranked by damage, then by range, and then earliest first. A cycle that does no damage isn't an event.
- A COUNT is refused if it finds over a million turning points in a row unmatched at the end of a block, which takes a swing that grows or shrinks for that long.
- A result shows the readings of one moment. If the store compacts itself during a long COUNT, as it does a minute after starting, the count begins again, once. A COUNT runs to its end even if its client has left.
- After a commit, CHANNELS says `summaries=refreshing` until the summaries have caught up. Counts are slower meanwhile, but the same.
- A first line that doesn't sign in closes the connection. After that a mistyped command, an overlong line or a request that runs out of memory doesn't, so that it can't cost a draft.
- Nothing that was loaded can be deleted. A wrong load can only be masked, or loaded again under another channel's name.
