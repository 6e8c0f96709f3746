# Reviews

## 2027-01-07, of 9c164a9
**No bug found.** All of this was tried on the built server:
- **Answers.** About 6,900 sets of COUNT, READ and REPAIRS, on 719 generated channels, agreed with a separate model that counts by ASTM E1049. They mixed NANs, repeated and contradicting loads, every kind of correction, old revisions and kills just after a commit, mostly at the edges of blocks and of the ranges of ticks and readings.
- **Text.** Signs, tabs, CRLF, no-break spaces, bad UTF-8, near misses of `NAN`, a channel named `NAN`, odd notes, 2,000 requests sent without waiting, and a last line cut short.
- **Size.** A year at 50 Hz with dropouts, counted under a draft despike, during its refresh and during other loads. Lines of nearly 1 MiB, and 100,000 drifts and despikes in one channel.
- **Callers.** 30 long counts at once during loads. In 256 MB, 64 large loads or reads at once, and 600 strangers. None cost a draft.
- **Files.** Each saved file cut short or removed, a flipped bit in the log, the folder reached through a link, and a second server on it.

### For the owner to decide
README.md or NOTES.md allows each of these, or it's the server library's way. But each could hurt a user. The worst is first.

1. **A few dropouts can hide most of the damage.** Each NAN is a gap, as the ticket asks, so it cuts the cycle that it falls in. With `TABLE steel 5:1 100:1000`, the record `0 40 80 120 80 40 0` has `damage=1000`, and `0 40 NAN 120 80 40 0` has 500.5. A made-up day at 50 Hz, with a large swing every 50 s and a cubic table, lost **68%** of its damage when 1 sample in 500 was missing, which is the ticket's rate. The only sign was that `readings` was 0.2% lower. Should COUNT say how many gaps it met, or README.md warn of this?
2. **Dropouts also let spikes through a despike.** With 1,000 spikes added to that day, a reach of 50 repaired 825, and a reach of 5 repaired 977. Without dropouts both repaired all. The 175 that stayed made the damage nearly 6 times that of the same day without spikes. Should REPAIRS say how many readings it couldn't judge?
3. **At 100,000 corrections, a wrong one is permanent.** With a mask over the whole channel among them, `RETRACT 1` is accepted, and its COMMIT gives `ERR quota`. Should retractions be exempt?
4. **A stalled client loses its draft.** Two clients paused for 135 s, one partway through sending a line and one before reading the reply to `READ 0 100000`. Both were disconnected with no `ERR`. NOTES.md says that a draft goes with its connection, but the only time limit that it gives is 8 idle hours. Should drafts outlive a connection?
5. **Ties change the worst event.** With the table above, it's a half cycle with `damage=500` for `1000 0 900 0`, and a whole one with `damage=1000` for `-1000 0 -900 0`. The totals agree. Is it acceptable that a gauge's sign changes the ranking?
6. **Older revisions get slow.** Once a despike over the year was published, its revision took 4 s to count, and revision 0 took about a minute, each time. Should the raw record keep its summaries?
7. **Many long counts hold up signing in.** With 12 or 24 running, some AUTHs waited over 5 s. slow/long_counts.py failed its one run, because one waited over 60 s. That seems to be the listener holding off new callers, since clients that had signed in were answered at once. Should new callers wait?
8. **After a crash, a log that's been cut short loses confirmed writes.** I killed the server and cut 1,000 bytes off its log, as a bad copy might. It started without the last confirmed load, and only logged that it had removed incomplete lines. After a clean stop, it refuses the same cut. Is that enough warning?

Two other named gaps behaved as NOTES.md says, and seem harmless: a NAN at a tick that has a reading keeps that reading, and `ERR unmatched` keeps the draft.
