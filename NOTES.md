# Notes

## Open questions about the spec
- **Is a masked reading a gap?** Here it is, since nobody knows what the bridge did at that tick. So a mask in the middle of a load cycle breaks it into half cycles, which may do less damage than the whole one. Joining the readings on either side would keep that cycle, but could invent one.
- **What becomes of turning points that are never matched?** At a gap, and at each end of the period, they count as half cycles, as in ASTM E1049. So the counts of two adjoining periods needn't add up to the count of both together.
- **What if two engineers correct the same channel at once?** The second to commit is refused, and has to move their draft onto the new revision first. Nothing is published on top of corrections that its author never had in force.
- **Does damage depend on a cycle's mean strain?** Here it depends on the range alone, and can't fall as the range grows.

## Rules that must always hold
1. The counts for a period are exactly those of one pass over its corrected readings, wherever the blocks begin and end.
2. No cycle is invented across a gap in the record.
3. Nobody else sees my corrections until I commit them, and then they see all of them.
4. A raw reading is never changed or lost, whatever is corrected or loaded later.
5. Every result names the corrections and the damage table that produced it, and those names never come to mean something else.
6. A load or a commit that was confirmed survives a crash, and one that wasn't is saved whole or not at all.
