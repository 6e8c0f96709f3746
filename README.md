# Bridge fatigue history

A TCP server that keeps strain readings and counts their load cycles, by the rainflow method, over any period. An engineer can mask bad readings, repair spikes and correct drift in a private draft, see what that does to the damage, and then publish it as a revision. The raw readings and every earlier revision stay readable.

Readings are kept in blocks of 8,192 ticks, each with a summary of its completed cycles and unmatched turning points. A count merges those, and only goes through the readings at the period's ends and where the session's corrections differ. For 100 million readings, we measured 7 s to load, 0.1 s to count, and 4 s to count under a draft drift that covered them all. A draft despike over them all takes about 10 s to count. Once it's published and the summaries have caught up, a count takes no longer than one without it, and a load takes up to twice as long.

## Running it

    stet build
    TOKENS=ann:replace-with-a-random-token tmp/main --listen 127.0.0.1:7400 --data data

TOKENS is a list of `name:token` pairs, with commas between them. Every engineer may do everything. The connection isn't encrypted, so reach it from other machines through a tunnel.

Connect with any line-based client, such as `nc 127.0.0.1 7400`, and type what follows each `>`:

    > AUTH replace-with-a-random-token
    OK engineer=ann
    > TABLE steel 5:1 100:1000
    OK
    > LOAD deck 0 0 10 0 900 0 10 0
    OK added=7
    > OPEN deck
    OK channel=deck revision=0 draft=0
    > COUNT 0 7 steel 1
    bin range=5 cycles=2 damage=2
    bin range=100 cycles=1 damage=1000
    event range=900 cycles=0.5 damage=500 start=0:0 turn=3:900
    OK channel=deck revision=0 draft=0 table=steel from=0 to=7 readings=7 masked=0 repaired=0 cycles=3 damage=1002 gaps=0
    > MASK 3 4
    OK channel=deck revision=0 draft=1
    > COUNT 0 7 steel 0
    draft kind=mask from=3 to=4
    bin range=5 cycles=2 damage=2
    OK channel=deck revision=0 draft=1 table=steel from=0 to=7 readings=7 masked=1 repaired=0 cycles=2 damage=2 gaps=1
    > COMMIT lightning strike
    OK channel=deck revision=1 draft=0

**In a script, name the channel in each COMMIT.** A refused OPEN leaves the earlier channel open, so after a typo a plain COMMIT would publish there:

    > OPEN peir
    ERR no_channel there's no such channel
    > MASK 3 4
    OK channel=deck revision=1 draft=1
    > COMMIT channel=pier lightning strike
    ERR wrong_channel that isn't the channel that you have open
    > DISCARD
    OK channel=deck revision=1 draft=0

If someone else has published to the channel since you opened it, COMMIT gives `ERR behind`. Send REBASE to move your draft onto their revision, check your counts, and commit again.

**If REBASE gives `ERR overlap`,** one of your drifts or despikes overlaps one of theirs, which HISTORY shows. List your draft with DRAFT, then send DISCARD and REBASE, and send its corrections again without the one that clashes.

## Loading a record with dropouts
Where the logger missed a sample, leave its `NAN` in the load. That takes up one tick and stores nothing, so it leaves an ordinary gap, which a later load may fill:

    > LOAD pier 0 0 10 0 NAN 900 890 900
    OK added=6
    > OPEN pier
    OK channel=pier revision=0 draft=0
    > READ 2 5
    reading tick=2 raw=0 corrected=0
    reading tick=4 raw=900 corrected=900
    OK channel=pier revision=0 draft=0 from=2 to=5
    > LOAD pier 3 450
    OK added=1

`added` counts the numbers that were new. A load that has no number doesn't create a channel. A NAN never removes a reading, so sending the first load again would give `OK added=0` and keep the 450.

**Each gap can hide damage,** since it cuts the cycle that it falls in. With 1 sample in 500 missing, a day of slow swings showed 43% of its damage under a cubic table. A gap can also let a spike through a despike, which repairs nothing within its reach of one.

So check `gaps`, at the end of a COUNT's last line. It counts each unbroken stretch of ticks that are masked or have no reading, with an unmasked reading of the period on both sides. A stretch at either end of the period isn't counted, and a mask that touches a dropout makes one gap with it.

## Repairing spikes
A mask is a gap, so it cuts the cycle that it falls in. A despike keeps that cycle, and one can cover a gauge's whole future:

    > LOAD truck 0 0 10 20 900 40 50 40 30 20 10 0
    OK added=11
    > OPEN truck
    OK channel=truck revision=0 draft=0
    > DESPIKE 0 11 100 1
    OK channel=truck revision=0 draft=1
    > REPAIRS 0 11
    draft kind=despike from=0 to=11 threshold=100 reach=1
    repair tick=3 raw=900 corrected=40
    OK channel=truck revision=0 draft=1 from=0 to=11 repaired=1
    > COUNT 0 11 steel 0
    draft kind=despike from=0 to=11 threshold=100 reach=1
    bin range=5 cycles=1 damage=1
    OK channel=truck revision=0 draft=1 table=steel from=0 to=11 readings=11 masked=0 repaired=1 cycles=1 damage=1 gaps=0

A reading's *window* is its own tick and `reach` ticks on each side, as the masks and drifts leave them. If the reading is more than `threshold` from the window's median, it's *repaired*, and counts as that median.

**A despike misses** a spike within `reach` of a gap, whether that's a mask, a missing reading or an end of the record, and a burst that's longer than `reach`. It also can't tell a spike from a real peak that's as sharp, so check with REPAIRS that no truck was clipped.

## The protocol
A request is one line of words. A reply is any number of data lines, and then a line that begins with `OK`, or else just `ERR word explanation`.

A *channel* is one gauge's record. Time is in *ticks*, from 0 to 10^18, with one tick for each sample, so a tick that has no reading is a gap. A period includes `from` but not `to`. Readings are signed 32-bit integers.

| Request | What it does |
|-|-|
| `AUTH token` | Signs in. It has to come first. |
| `LOAD channel tick reading…` | Stores readings for consecutive ticks, in any order of loads. Repeating a reading is harmless, and contradicting one is refused. A sample that was missed is `NAN`, `NaN` or `nan`. |
| `CHANNELS` | Lists the channels, each with the period from its first reading through its last. |
| `TABLE name range:damage…` | Saves a damage table, for good. Each row gives the damage of one whole cycle from that range up to the next row's, as an integer in your own units. Smaller ranges do none. |
| `TABLE name`, `TABLES` | Shows a table, or lists them all. |
| `OPEN channel [revision]` | Puts the session on that revision, or the latest, where it stays. Revision 0 is the raw record. |
| `COUNT from to table [events]` | Gives the cycles and damage for each row of the table that has any, and the most damaging cycles (10 by default), each with the `tick:value` of its two turning points. Its last line has the totals, and the number of gaps. |
| `READ from to` | Lists the raw and corrected readings. |
| `REPAIRS from to` | Lists the period's first 1,000 repairs in order of tick, and counts them all. |
| `MASK from to` | Adds a mask to the draft, which makes those ticks a gap. |
| `DRIFT from to first last` | Adds a drift, which subtracts `first` at the period's first tick, `last` at its last, and a straight line between. |
| `DESPIKE from to threshold reach` | Adds a despike, which repairs the period's spikes. `threshold` is 1 to 2147483647, and `reach` is 1 to 50. |
| `RETRACT number` | Adds the canceling of a published mask, drift or despike. |
| `DRAFT`, `UNDO`, `DISCARD` | Shows the draft, drops its last correction, or drops them all. |
| `COMMIT [channel=NAME] [note]` | Publishes the draft as the next revision. It's refused unless the session is on the latest, or if it names any channel but the open one. Only the first word can name one. |
| `REBASE` | Moves the session and its draft to the latest revision. |
| `HISTORY` | Lists the channel's revisions and their numbered corrections. |

A result names its revision and table, neither of which ever changes, and lists its draft in full. Readings can only be added, so the same request gives the same result as long as `readings` and `repaired` are the same.

After `ERR unsure` or no reply, a write may or may not have been saved. A LOAD or a TABLE can just be sent again, and HISTORY shows whether a COMMIT went through. Any other error changes nothing. `ERR busy` means that the server is short of memory or connections, or that loads kept changing what a query was reading.

A COUNT, READ or REPAIRS shows the readings of one moment. However long it runs, it isn't failed by other queries, by loads to other channels, or by loads more than 50 ticks outside its period. If loads keep landing nearer than that, a long one may give `ERR busy`. Ask again once they've finished, or end the period over 50 ticks before them. A store that really fails gives `ERR down`.

## Limits
The limits are 1 MiB a line, 100 events a COUNT, 100,000 ticks a READ, 4,096 rows a table, 10,000 corrections a draft, and 10,000 each of channels and tables. A channel can have 100,000 masks, drifts and despikes, including retracted ones, so a retraction needs no room there, and frees none.

**Time.** A draft belongs to one connection, and is lost when that closes or the server restarts. The server closes a connection, with no `ERR`, if its client does any of these:
- It sends nothing for 30 s, either partway through a line or before it has signed in.
- It takes over 2 minutes to send one line.
- It reads none of a large reply for 60 s.
- It's idle for 8 hours.

**Memory.** Give the server at least 256 MB, or it may drop a connection, with its draft, for want of room for one line or reply. Readings stay on disk, but tables and corrections are held in memory, and can't be deleted. So 256 MB fills at about 2,870 of the largest tables or 4.3 million corrections, and commits then give `ERR down`.

## What's proved, and what isn't
**Proved,** for every input:
- **Counts.** A COUNT finds just what one pass over the period's corrected readings would: the cycles in each row, the most damaging events in order, and the `readings`, `masked`, `repaired` and `gaps` totals. That holds wherever blocks begin and end, whichever are missing, in whatever order they were loaded, and whichever summaries are out of date.
- **Refused counts.** `ERR unmatched` takes over a million unmatched turning points in a row. What's proved is that it takes that many in the whole period, counting each gap as one. That a gap starts the tally again, as a long record with dropouts needs, is only tested.
- **Gaps.** Both ends of each counted cycle are corrected readings of the period, and no tick between them is masked or lacks a reading.
- **Corrections.** A count applies the commits up to the session's revision and then its draft, leaving out whatever is retracted. A masked reading is a gap, and any other has its drift subtracted, and may then be repaired. A drift is the straight line from `first` to `last`, rounded to the nearest integer and upward from a half.
- **Despikes.** A reading is repaired exactly when a despike covers it, every tick of its window has an unmasked reading, and it's more than the threshold from that window's median. It then counts as that median, which is one of the window's readings less its drift. So a despike never fills a gap, makes one or draws on a reading across one.
- **Repairs.** REPAIRS finds the period's earliest repairs in order, each with its raw reading, and its total counts them all, whichever summaries are out of date.
- **One moment.** If part of a period, with 50 ticks on each side, has as many readings as it had earlier, then its corrected readings and its repairs are the same too. Counts and repairs are the same however a period is cut into such parts.
- **Loads.** A load that succeeds stores each of its numbers at its own tick, and leaves every other tick as it was, including a NAN's. One is only refused if a number contradicts a reading, or it's for a new channel when the server has its limit of them. Saving a table, committing and refreshing summaries never add a reading, and a load adds no revision or table.
- **Missed samples.** `added` counts just the numbers whose ticks had no reading, and the channel's total grows by that much. A load that has no number is accepted, and changes nothing. If a load moves a channel's `from` or `to`, there's a real reading at that end. That a first load creates its channel, and that `from` and `to` take in every reading, is only tested.
- **Commits.** A commit publishes the whole draft as the next revision, and alters no earlier one. One that names a channel never publishes to another. It's refused exactly when it names one that isn't open, the draft is empty or behind, it would give the channel too many masks, drifts and despikes, a retraction is invalid or two drifts or two despikes overlap. A draft of just retractions is never refused for the channel's limit.
- **Every write,** including any that's added later, leaves the raw readings, revisions and damage tables that it found unchanged, and adds a revision only after its channel's latest. It leaves each block with a summary that's true to its readings, and to any beside it that a despike draws on.
- **Drafts.** Only a COMMIT saves anything from a session, and a request that's refused leaves the session as it was. The compiler checks that a connection's code reaches no shared state but the store, the sign-in throttle, a count of the running queries, and the log.

**Where the proofs stop:**
- They cover the counting, correcting and storing. That a command hands that code the right channel, period, table and corrections, and writes its answer correctly, is only tested.
- The proofs of counts and repairs are about one snapshot of the store. That a query which reads its parts from several checks them properly, and so shows one moment, is only tested.
- Of parsing, just two things are proved. Once a load's readings have been picked out of its line, each takes one tick, as the number that it spells or as a NAN. And once a COMMIT's words have, a first one that begins with `channel=` names the channel that it spells.
- Whatever is said above about refusals, a request can also fail because it's malformed, has no open channel or names an unknown table, or because loads keep landing in a long query's period, the store fails, memory runs out or the code panics.
- The proofs of counts, repairs and loads take the saved blocks and summaries to be right. That's proved of a new server and kept by every write, but it isn't checked of the files that a server starts with. A test notices if a new build would summarize one sample block differently.
- They take the store's word for how its tables behave, and say nothing of crashes or of how long a reply takes. The store refuses to read a damaged file. But after a crash it accepts a log whose end has been cut off, and goes on without the writes that were there.
- The one pass of the proofs shares with the code its tests for a turning point and for an enclosed cycle.

**Also checked as the server runs:** a write isn't saved if it changes a raw reading, a revision, a damage table or the size of a block, or adds a revision out of turn. Nor is it if it leaves a block or a summary without the other, or the two disagree on how many readings there are. Drifts or despikes that overlap each other are never applied.

**Only tested:**
- That one pass gives as many cycles of each range as ASTM E1049 does. It's compared with plain versions of that standard's method, over generated records and over 2 million readings in the built server. The events are the standard's too where no two readings are equal. Elsewhere one may be a whole cycle here and two halves there, or the other way round.
- Parsing, signing in, multiplying a row's cycles by its damage and adding those up, and the text of each reply, including the names of a result's corrections and table.
- That REPAIRS stops listing at 1,000, how READ finds and puts together the readings that it corrects, what CHANNELS and HISTORY list, and how OPEN, REBASE and the draft's commands change a session.
- That no reply depends on another session's draft. Three sessions make generated requests, through power losses, and each whole reply is compared with that of a plain model in which drafts are private.
- That a draft outlives an overlong line or a request that runs out of memory, that counts which don't fit in memory together wait for room, and that an AUTH is answered within 2 s while 25 long queries run.
- That a query outlives the store's compactions, and that it then counts each part's readings again, and begins again if any has gained one. Generated loads land between its parts, and its reply has to be that of one moment. The scripts in slow/ try long counts on the built server, and aren't part of the gate.
- That a refused write saves nothing, that a refresh catches up and later loads keep it so, that only one of two racing commits succeeds, and that confirmed writes survive crashes, power loss and a full disk.
