# Bridge fatigue history

This is a TCP server for engineers who estimate how much fatigue a bridge has suffered. It stores the readings of each strain gauge, and counts their load cycles over any period by the rainflow method, which pairs peaks with valleys. You supply a table of the damage that each size of cycle does, and it gives the total damage and the worst events.

Gauges spike and drift. So you can mask bad readings, repair spikes and correct drift in a private *draft*, see what that does to the damage, and then publish the draft as a *revision*. The raw readings and every earlier revision stay readable.

## Running it
Build the server and start it:

    stet build
    TOKENS=ann:replace-with-a-random-token tmp/main --listen 127.0.0.1:7400 --data data

TOKENS is a list of `name:token` pairs, with commas between them. Every engineer may do everything. The connection isn't encrypted, so reach it from other machines through a tunnel.

In another terminal, connect with any line-based client, such as `nc 127.0.0.1 7400`, and type what follows each `>`. This session saves a damage table, and loads seven readings from tick 0 into the *channel* `deck`. It counts their cycles, masks the spike of 900, counts again and publishes the mask:

    > AUTH replace-with-a-random-token
    OK engineer=ann
    > TABLE steel 5:1 100:1000
    OK
    > LOAD deck 0 0 10 0 900 0 10 0
    OK added=7
    > OPEN deck
    OK channel=deck revision=0 draft=0
    > COUNT 0 7 steel 1
    bin range=5 cycles=2 damage=2
    bin range=100 cycles=1 damage=1000
    event range=900 cycles=0.5 damage=500 start=0:0 turn=3:900
    OK channel=deck revision=0 draft=0 table=steel from=0 to=7 readings=7 masked=0 repaired=0 cycles=3 damage=1002 gaps=0
    > MASK 3 4
    OK channel=deck revision=0 draft=1
    > COUNT 0 7 steel 0
    draft kind=mask from=3 to=4
    bin range=5 cycles=2 damage=2
    OK channel=deck revision=0 draft=1 table=steel from=0 to=7 readings=7 masked=1 repaired=0 cycles=2 damage=2 gaps=1
    > COMMIT lightning strike
    OK channel=deck revision=1 draft=0

The table says that a cycle with a range of 5 or more does 1 unit of damage, and one of 100 or more does 1,000. So the spike accounted for 1,000 of the 1,002. The other examples on this page carry on from this session.

## Publishing safely
**In a script, name the channel in each COMMIT.** A refused OPEN leaves the earlier channel open, so after a typo a plain COMMIT would publish there:

    > OPEN peir
    ERR no_channel there's no such channel
    > MASK 3 4
    OK channel=deck revision=1 draft=1
    > COMMIT channel=pier lightning strike
    ERR wrong_channel that isn't the channel that you have open
    > DISCARD
    OK channel=deck revision=1 draft=0

If someone else has published to the channel since you opened it, COMMIT gives `ERR behind`. Send REBASE to move your draft onto their revision, check your counts, and commit again.

**If REBASE gives `ERR overlap`,** one of your drifts or despikes overlaps one of theirs, which HISTORY shows. List your draft with DRAFT, then send DISCARD and REBASE, and send its corrections again without the one that clashes.

## Loading a record with dropouts
Where the logger missed a sample, leave its `NAN` in the load. That takes up one tick and stores nothing, so it leaves an ordinary gap, which a later load may fill:

    > LOAD pier 0 0 10 0 NAN 900 890 900
    OK added=6
    > OPEN pier
    OK channel=pier revision=0 draft=0
    > READ 2 5
    reading tick=2 raw=0 corrected=0
    reading tick=4 raw=900 corrected=900
    OK channel=pier revision=0 draft=0 from=2 to=5
    > LOAD pier 3 450
    OK added=1

`added` counts the numbers that were new. A load that has no number doesn't create a channel. A NAN never removes a reading, so sending the first load again would give `OK added=0` and keep the 450.

**Each gap can hide damage,** since it cuts the cycle that it falls in. With 1 sample in 500 missing, a day of slow swings showed 43% of its damage under a cubic table. A gap can also let a spike through a despike, which repairs nothing within its reach of one.

So check `gaps`, at the end of a COUNT's last line. It counts each unbroken stretch of ticks that are masked or have no reading, with an unmasked reading of the period on both sides. A stretch at either end of the period isn't counted, and a mask that touches a dropout makes one gap with it.

## Repairing spikes
A mask is a gap, so it cuts the cycle that it falls in. A despike keeps that cycle, and one can cover a gauge's whole future:

    > LOAD truck 0 0 10 20 900 40 50 40 30 20 10 0
    OK added=11
    > OPEN truck
    OK channel=truck revision=0 draft=0
    > DESPIKE 0 11 100 1
    OK channel=truck revision=0 draft=1
    > REPAIRS 0 11
    draft kind=despike from=0 to=11 threshold=100 reach=1
    repair tick=3 raw=900 corrected=40
    OK channel=truck revision=0 draft=1 from=0 to=11 repaired=1
    > COUNT 0 11 steel 0
    draft kind=despike from=0 to=11 threshold=100 reach=1
    bin range=5 cycles=1 damage=1
    OK channel=truck revision=0 draft=1 table=steel from=0 to=11 readings=11 masked=0 repaired=1 cycles=1 damage=1 gaps=0

A reading's *window* is its own tick and `reach` ticks on each side, as the masks and drifts leave them. If the reading is more than `threshold` from the window's median, it's *repaired*, and counts as that median.

**A despike misses** a spike within `reach` of a gap, whether that's a mask, a missing reading or an end of the record, and a burst that's longer than `reach`. It also can't tell a spike from a real peak that's as sharp, so check with REPAIRS that no truck was clipped.

## The protocol
A request is one line of words. A reply is any number of data lines, and then a line that begins with `OK`, or else just `ERR word explanation`.

A *channel* is one gauge's record. Time is in *ticks*, from 0 to 10^18, with one tick for each sample, so a tick that has no reading is a gap. A period includes `from` but not `to`. Readings are signed 32-bit integers.

| Request | What it does |
|-|-|
| `AUTH token` | Signs in. It has to come first. |
| `LOAD channel tick reading…` | Stores readings for consecutive ticks, in any order of loads. Repeating a reading is harmless, and contradicting one is refused. A sample that was missed is `NAN`, `NaN` or `nan`. |
| `CHANNELS` | Lists the channels, each with the period from its first reading through its last. |
| `TABLE name range:damage…` | Saves a damage table, for good. Each row gives the damage of one whole cycle from that range up to the next row's, as an integer in your own units. Smaller ranges do none. |
| `TABLE name`, `TABLES` | Shows a table, or lists them all. |
| `OPEN channel [revision]` | Puts the session on that revision, or the latest, where it stays. Revision 0 is the raw record. |
| `COUNT from to table [events]` | Gives the cycles and damage for each row of the table that has any, and the most damaging cycles (10 by default), each with the `tick:value` of its two turning points. Its last line has the totals, and the number of gaps. |
| `READ from to` | Lists the raw and corrected readings. |
| `REPAIRS from to` | Lists the period's first 1,000 repairs in order of tick, and counts them all. |
| `MASK from to` | Adds a mask to the draft, which makes those ticks a gap. |
| `DRIFT from to first last` | Adds a drift, which subtracts `first` at the period's first tick, `last` at its last, and a straight line between. |
| `DESPIKE from to threshold reach` | Adds a despike, which repairs the period's spikes. `threshold` is 1 to 2147483647, and `reach` is 1 to 50. |
| `RETRACT number` | Adds the canceling of a published mask, drift or despike. |
| `DRAFT`, `UNDO`, `DISCARD` | Shows the draft, drops its last correction, or drops them all. |
| `COMMIT [channel=NAME] [note]` | Publishes the draft as the next revision. It's refused unless the session is on the latest, or if it names any channel but the open one. Only the first word can name one. |
| `REBASE` | Moves the session and its draft to the latest revision. |
| `HISTORY` | Lists the channel's revisions and their numbered corrections. |

A result names its revision and table, neither of which ever changes, and lists its draft in full. Readings can only be added, so the same request gives the same result as long as `readings` and `repaired` are the same.

After `ERR unsure` or no reply, a write may or may not have been saved. A LOAD or a TABLE can just be sent again, and HISTORY shows whether a COMMIT went through. Any other error changes nothing. `ERR busy` means that the server is short of memory or connections, or that loads kept changing what a query was reading.

A COUNT, READ or REPAIRS shows the readings of one moment. However long it runs, it isn't failed by other queries, by loads to other channels, or by loads more than 50 ticks outside its period. If loads keep landing nearer than that, a long one may give `ERR busy`. Ask again once they've finished, or end the period over 50 ticks before them. A store that really fails gives `ERR down`.

## Limits and speed
The limits are 1 MiB a line, 100 events a COUNT, 100,000 ticks a READ, 4,096 rows a table, 10,000 corrections a draft, and 10,000 each of channels and tables. A channel can have 100,000 masks, drifts and despikes, including retracted ones, so a retraction needs no room there, and frees none.

**Time.** A draft belongs to one connection, and is lost when that closes or the server restarts. The server closes a connection, with no `ERR`, if its client does any of these:
- It sends nothing for 30 s, either partway through a line or before it has signed in.
- It takes over 2 minutes to send one line.
- It reads none of a large reply for 60 s.
- It's idle for 8 hours.

**Memory.** Give the server at least 256 MB, or it may drop a connection, with its draft, for want of room for one line or reply. Readings stay on disk, but tables and corrections are held in memory, and can't be deleted. So 256 MB fills at about 2,870 of the largest tables or 4.3 million corrections, and commits then give `ERR down`.

**Speed.** Readings are kept in blocks of 8,192 ticks, each with a summary of its completed cycles and unmatched turning points. A count merges those, and only goes through the readings at the period's ends and where the session's corrections differ. For 100 million readings, we measured 7 s to load and 0.1 s to count. A count took 4 s under a draft drift that covered them all, and about 10 s under a draft despike. Once a despike is published and the summaries have caught up, a count takes no longer than one without it, and a load takes up to twice as long.

## What's proved, and what's only tested
**These are proved for every input:**
- **Counts equal one pass.** The cycles in each row, the worst events, and the `readings`, `masked`, `repaired` and `gaps` totals are those of one pass over the corrected readings. REPAIRS finds the earliest repairs in order, and counts them all. Neither depends on where blocks end, the order of loads, or whether summaries are up to date.
- **No cycle crosses a gap,** and both of its ends are corrected readings of the period.
- **COUNT and REPAIRS use the session's corrections,** which are those of its revision and its draft, less any that are retracted. Masks, drifts and despikes do just what this page says, so a despike never fills a gap, makes one or draws on a reading across one.
- **A load stores each number at its own tick,** changes no other reading, and counts just the new ones in `added`. It's only refused for a contradiction, or at the limit on channels.
- **A commit publishes the whole draft as the next revision,** and never to another channel than the one that it names. It's refused exactly when it names the wrong channel, or its draft is empty, is behind, overlaps, has an invalid retraction or adds too much to the channel.
- **No write changes a raw reading, a revision or a damage table,** which the server also checks as it runs. Each write leaves every summary true to its readings, and only a load adds a reading.
- **Only a COMMIT saves anything from a draft,** and a refused request leaves the session as it was.

**The proofs take some things for granted.** They assume that the store works as it says, and that the files which the server starts with are sound. The store refuses a damaged file, but after a crash it accepts a log whose end has been cut off, and goes on without those writes. The proofs' one pass uses the code's own tests for a turning point and an enclosed cycle. Any request can also fail because it's malformed, lacks a channel or a table, or meets a busy server, a failing store or a panic.

**These are only tested:**
- One pass finds as many cycles of each range as the standard ASTM E1049 does. Where two readings are equal, an event may be one whole cycle here and two halves there, or the other way round.
- Signing in works, and requests are parsed and carried out with the right session, period and table. Of parsing, only a load's numbers and a commit's channel name are proved.
- Each reply is written correctly, including its sums of damage and the names of its corrections and table. That covers all that READ, CHANNELS and HISTORY list, and the limit of 1,000 in REPAIRS.
- OPEN, REBASE and the draft's commands change a session as they should, and no reply depends on anyone else's draft. Replies to generated requests are compared with a plain model's.
- A long query that's read in parts takes in its whole period, and shows one moment. It's only proved that the cuts make no difference, and that a part is unchanged if it has gained no reading within 50 ticks.
- A gap restarts the run of a million unmatched points that gives `ERR unmatched`. It's only proved that the period has that many, counting each gap as one.
- Confirmed writes survive crashes, power loss and a full disk, a refused write saves nothing, only one of two racing commits succeeds, and summaries catch up after a commit.
- A draft outlives an overlong line or a lack of memory, counts wait for room, and signing in stays prompt during long queries.

To check all of this, run `stet prove --thorough` and `stet test --thorough --scripts`. The scripts in slow/ take minutes, and are run by hand.
