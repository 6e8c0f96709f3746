// Publishes a channel's revisions, and reads their corrections back.
part of state

const max_corrections = 100_000  // in one channel

// A mask, a drift or a despike counts even once it has been retracted.
fn counts_toward_the_limit(correction: Correction) -> Bool { correction is not :retract(_) }

pub fn State.latest_revision(self, channel: Str) -> Int { @commits.count_under(channel) }

// A revision has the corrections of each commit up to its own.
pub spec fn State.published(self, channel: Text, revision: Int) -> [Correction] {
  decreases revision

  if revision <= 0 { return [] }
  earlier = @published(channel, revision - 1)
  if @commits.row((channel, revision)) is some(commit) {
    earlier + commit.corrections
  } else {
    earlier
  }
}

// Returns a revision's corrections, in the order that they were published.
pub fn State.log(self, channel: Str, revision: Int) -> List<Correction> {
  claim result == @published(channel, revision)

  var log = List<Correction>()
  spec var done = 0
  for row in @commits.all().from((channel, 1)).through((channel, revision)) {
    invariant 0 <= done <= max(revision, 0) and log == @published(channel, done)
    invariant every key: (Text, Int) {
      _rest.rows_left().has(key)
        == (@commits.row(key) is not none and key.0 == channel and done < key.1 <= revision)
    }

    spec number = row.key().1
    proof @nothing_is_published(channel, done, number - 1)
    log.extend(row.value().corrections)
    spec done = number
  }

  proof @nothing_is_published(channel, done, max(revision, 0))
  log
}

fn State.latest_plan(self, channel: Str) -> Plan {
  Plan.of(@log(channel, @latest_revision(channel)))
}

// Publishes corrections that were drafted on top of revision `base`, and returns the new revision.
pub fn State.publish(edit self, channel: Str, base: Int, commit: Commit) -> Int {
  // **Commits.** The new revision is its base and then the whole draft, and no other is affected.
  spec drafted = (old self).published(channel, base) + commit.corrections
  claim if succeeds {
    result == base + 1 and @published(channel, result) == drafted
  }

  claim every other: Text {
    every revision: Int {
      if other != channel or revision <= base {
        @published(other, revision) == (old self).published(other, revision)
      }
    }
  }

  claim succeeds
    == (base == (old self).latest_revision(channel)
      and not commit.corrections.is_empty()
      and (commit.corrections.all(it => it is :retract(_))
        or drafted.count(it => it is :mask(_) | :drift(_) | :despike(_)) <= max_corrections)
      and corrections.is_consistent(drafted))

  // No mistake is permanent, however full its channel is.
  claim if commit.corrections.all(it => it is :retract(_)) { never (fails Rejection.quota) }

  // The rules let any write add a reading, which would fill a gap with what nobody measured.
  claim identical(self, State { ..old self, commits: @commits, stale: @stale })

  if commit.corrections.is_empty() { fail Rejection.no_draft }
  if base != @latest_revision(channel) { fail Rejection.behind }

  log = @log(channel, base) + commit.corrections
  needs_room = commit.corrections.any(counts_toward_the_limit)
  if needs_room and log.count(counts_toward_the_limit) > max_corrections { fail Rejection.quota }

  corrections.check_log(log)
  @commits.insert((channel, base + 1), commit)

  var stale = @stale.get(channel) else commit.corrections[0].period(log)
  for correction in commit.corrections {
    // A mask or a drift is also in the windows of the readings beside it.
    stale = stale.joined_with(correction.period(log).widened(max_reach))
  }

  @stale.put(channel, stale)
  base + 1
}
