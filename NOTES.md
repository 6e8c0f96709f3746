# Notes

## Rules that must always hold
1. A period's counts, including its `gaps`, are exactly those of one pass over its corrected readings, wherever the blocks begin and end, in whatever order the readings were loaded, and whether or not the summaries have caught up.
2. No cycle is invented across a gap in the record.
3. Nobody else sees my corrections until I commit them, and then they see all of them.
4. A raw reading is never changed or lost, whatever is corrected or loaded later.
5. Every result names the corrections and the damage table that produced it, and those names never come to mean something else.
6. A load or a commit that was confirmed survives a crash, and one that wasn't is saved whole or not at all.
7. Each block has a summary, which is true to its readings under the corrections that it records. Under a despike, that takes in the readings, masks and drifts just outside the block. A count uses it only if the session has the same corrections there.
8. A despike changes only a reading that's more than its threshold from its window's median, and gives it the value of a real, unmasked reading in that window. It never fills a gap, or draws on a reading across one.
9. Each number in a load goes to its own tick, however many NANs come before it, and a NAN is never stored or counted as a number.
10. Whatever others count or load meanwhile, a result is exactly that of the readings at one moment.
11. A COMMIT that names a channel never publishes to another.

## Other rules
### Connections and drafts
- A first line that doesn't sign in closes the connection. After that a mistyped command, an overlong line or a request that runs out of memory doesn't, so that it can't cost a draft.
- OPEN is refused while the draft has anything in it.
- A COMMIT is checked for `bad_name`, `bad_note`, `not_open`, `wrong_channel`, `no_draft` and `behind`, in that order.

### Loads
- A session sees new readings as soon as they're loaded, and its corrections apply to those too.
- A load that has no number needs no room for a channel, so it's accepted even when the server has its limit of them. Its name and ticks still have to be valid.
- Nothing that was loaded can be deleted. A wrong load can only be masked, or loaded again under another channel's name.

### Corrections
- Drifts that are in force can't overlap each other, and nor can despikes, so replacing one means retracting it. Any other two corrections can overlap.
- Only a published mask, drift or despike can be retracted, and only once.
- A drift is rounded to the nearest integer, and upward from a half. One that covers a single tick subtracts `first`.
- A despike's window never holds a repaired value, and masks and drifts apply to it even if they were added later. It may extend past the despike's period and the request's, so a tick's corrected value is the same in every request.
- A later load may complete a window, and so cause a repair beside it. A window that goes outside the range of ticks is never complete.
- A despike is one correction, however much it repairs.

### Counts
- Turning points that are never matched count as half cycles, at a gap and at each end of the period. So the counts of two adjoining periods needn't add up to the count of both together.
- Damage depends on a cycle's range alone, and not on its mean strain. It can't fall as the range grows.
- A half cycle does half the damage of a whole one. A swing whose range is 0 isn't counted.
- Of two equal readings the later counts as higher. So a flat peak is at its last tick and a flat valley at its first. In `1000 0 900 0` the 900 is two half cycles, each ranked below the half cycle of 1000, and in `-1000 0 -900 0` it's one whole cycle, which ranks first. Totals are the same either way.
- Events are ranked by damage, then by range, and then earliest first. A cycle that does no damage isn't an event.
- A COUNT is refused if it finds over a million turning points in a row unmatched at the end of a block, which takes a swing that grows or shrinks for that long.
- After a commit, CHANNELS says `summaries=refreshing` until the summaries have caught up. Counts are slower meanwhile, but the same. Summaries follow the latest revision, so an older one stays slow wherever its corrections differ. Later loads never put the summaries behind again, even under a despike.

### Long queries
- If the store compacts itself during a long query, as it does a minute after starting and often during a bulk load, the query begins again, in short legs that outlast that. It gives `ERR busy` if three times running a load adds a reading within 50 ticks of what it has gone through, or if loads meanwhile lengthen the record by over 256 blocks inside its period.
- A query that finds memory full while others are running waits for room. It gives `ERR busy` if it doesn't fit when it's alone.
- A COUNT runs to its end even if its client has left.
