# Reviews

## 2027-01-07, of 9c164a9
**No bug found.** All of this was tried on the built server:
- **Answers.** About 6,900 sets of COUNT, READ and REPAIRS, on 719 generated channels, agreed with a separate model that counts by ASTM E1049. They mixed NANs, repeated and contradicting loads, every kind of correction, old revisions and kills just after a commit, mostly at the edges of blocks and of the ranges of ticks and readings.
- **Text.** Signs, tabs, CRLF, no-break spaces, bad UTF-8, near misses of `NAN`, a channel named `NAN`, odd notes, 2,000 requests sent without waiting, and a last line cut short.
- **Size.** A year at 50 Hz with dropouts, counted under a draft despike, during its refresh and during other loads. Lines of nearly 1 MiB, and 100,000 drifts and despikes in one channel.
- **Callers.** 30 long counts at once during loads. In 256 MB, 64 large loads or reads at once, and 600 strangers. None cost a draft.
- **Files.** Each saved file cut short or removed, a flipped bit in the log, the folder reached through a link, and a second server on it.

### For the owner to decide
README.md or NOTES.md allows each of these, or it's the server library's way. But each could hurt a user. The worst is first.

1. **A few dropouts can hide most of the damage.** Each NAN is a gap, as the ticket asks, so it cuts the cycle that it falls in. With `TABLE steel 5:1 100:1000`, the record `0 40 80 120 80 40 0` has `damage=1000`, and `0 40 NAN 120 80 40 0` has 500.5. A made-up day at 50 Hz, with a large swing every 50 s and a cubic table, lost **68%** of its damage when 1 sample in 500 was missing, which is the ticket's rate. The only sign was that `readings` was 0.2% lower. Should COUNT say how many gaps it met, or README.md warn of this?
2. **Dropouts also let spikes through a despike.** With 1,000 spikes added to that day, a reach of 50 repaired 825, and a reach of 5 repaired 977. Without dropouts both repaired all. The 175 that stayed made the damage nearly 6 times that of the same day without spikes. Should REPAIRS say how many readings it couldn't judge?
3. **At 100,000 corrections, a wrong one is permanent.** With a mask over the whole channel among them, `RETRACT 1` is accepted, and its COMMIT gives `ERR quota`. Should retractions be exempt?
4. **A stalled client loses its draft.** Two clients paused for 135 s, one partway through sending a line and one before reading the reply to `READ 0 100000`. Both were disconnected with no `ERR`. NOTES.md says that a draft goes with its connection, but the only time limit that it gives is 8 idle hours. Should drafts outlive a connection?
5. **Ties change the worst event.** With the table above, it's a half cycle with `damage=500` for `1000 0 900 0`, and a whole one with `damage=1000` for `-1000 0 -900 0`. The totals agree. Is it acceptable that a gauge's sign changes the ranking?
6. **Older revisions get slow.** Once a despike over the year was published, its revision took 4 s to count, and revision 0 took about a minute, each time. Should the raw record keep its summaries?
7. **Many long counts hold up signing in.** With 12 or 24 running, some AUTHs waited over 5 s. slow/long_counts.py failed its one run, because one waited over 60 s. That seems to be the listener holding off new callers, since clients that had signed in were answered at once. Should new callers wait?
8. **After a crash, a log that's been cut short loses confirmed writes.** I killed the server and cut 1,000 bytes off its log, as a bad copy might. It started without the last confirmed load, and only logged that it had removed incomplete lines. After a clean stop, it refuses the same cut. Is that enough warning?

Two other named gaps behaved as NOTES.md says, and seem harmless: a NAN at a tick that has a reading keeps that reading, and `ERR unmatched` keeps the draft.

## 2027-01-08, of ea97f58
**One bug found.** This review looked where the last one didn't.

### Bug: a COUNT fails with `ERR down` while others count and a bulk load runs
**Input.** Start a new server with `STET_MEMORY=256MB`, which README.md says is enough.
1. Send `TABLE steel 1:1 500:100`. Load 10 million random readings from 0 to 999 into `deck`, 200,000 to a line.
2. On each of 4 connections, send `OPEN deck` and `DESPIKE 0 10000000 400 50`. Then repeat `COUNT 0 10000000 steel` for 3 minutes, waiting for each reply.
3. Meanwhile, on a fifth, load another channel in order, 200,000 readings to a line, waiting for each reply.

**The right answer** is the one that this COUNT gives alone, in about 1 s. The request is valid, `deck` doesn't change, the disk is sound and has room, and the server isn't out of memory. README.md allows an error when the store fails, but here every load succeeded. NOTES.md says that a count caught by a compaction begins again, once, and doesn't warn that an ordinary load can defeat it.

**What it did.** In two runs, 8 of 45 counts and 20 of 39 gave `ERR down the store failed, and nothing was saved`, mostly after 10 to 30 s. The first came within 30 s. For such a count, the log has "saved rows weren't read in time". The other counts were right, and the drafts were kept.

| Memory | Counting | Loading | Counts that gave `ERR down`, in each run |
|-|-|-|-|
| 256 MB | 4 | 1 | 8 of 45, 20 of 39 |
| 256 MB | 12 | 4 | 42 of 79, 54 of 113, 34 of 73 |
| 256 MB | 2 | 1 | 0 of 48 |
| 256 MB | 12 | 0 | 0 of 118 |
| no limit | 4 | 1 | 1 of 44 |
| no limit | 24 | 8 | 3 of 59, 0 of 70, 14 of 65 |

Most runs shared the machine with one or two others, but the one with 34 of 73 had it to itself.

### What else was tried
All of this was on the built server, and gave no wrong answer:
- **Upgrades.** Data from the builds before DESPIKE and before NAN, after a stop and after a kill, gave the same replies as new data. Going back, the build before DESPIKE refuses to start once one is published, and harms nothing.
- **Stops while busy.** 48 rounds of SIGTERM, SIGINT, SIGHUP or a limit on file size, during loads and commits. After the restart every `OK` had been saved, no `ERR down` had, and no load was partial.
- **Files.** 60 table files with a flipped bit, a zeroed page or another's contents, or cut short while in use. Each gave the right count, `ERR down` or no start. When the folder was moved, removed or replaced while in use, writes were refused within about a second.
- **Live loggers.** 464,000 small loads to 200 channels in 256 MB, beside counts that took up to 3 minutes. All were there after a kill.
- **Limits.** 10,000 tables of 4,096 rows, 10,000 channels with a despike on nearly all, 20,000 revisions of one channel, and restarts with memory full.
- **Text.** Other spellings of numbers, names that begin with other names, odd TOKENS, and a client that closes its sending side before a long count.

### For the owner to decide
1. **A typo in a piped script publishes to the wrong channel.** With `deck` open, `OPEN peir` gives `ERR no_channel` and leaves `deck` open. The `MASK 3 4` and `COMMIT` that were sent behind it then became a revision of `deck`. It can be retracted, if someone notices. Should COMMIT be able to name its channel?
2. **256 MB doesn't hold what the limits allow.** It filled at about 4.3 million corrections, or 2,870 of the largest tables. Commits then gave `ERR down`, not `ERR busy`, even after a restart, and nothing can be deleted to make room. Counts and loads to an existing channel still worked. With 10,000 such tables, saved under more memory, it didn't start in 256 MB. Should README.md say how memory grows?
3. **One clash can cost a whole draft.** If a draft's first drift overlaps one that someone else has since published, REBASE gives `ERR overlap` and doesn't say which. UNDO only drops the last correction, so all the later ones have to be dropped and sent again. Should one correction be removable?
