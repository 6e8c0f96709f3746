// Keeps each block's summary up to date, after a load or a commit.
part of state

fn State.summarize(edit self, channel: Str, span: Period, plan: Plan) {
  proved require plan.is_in_order()
  claim identical(self, State { ..old self, summaries: @summaries })
  claim @has_summarized(old self, channel, span)

  local = plan.affecting(span)
  excerpt = @excerpt(channel, local.context_of(span))
  summary = BlockSummary.of(excerpt, span, local)
  proof if @has_blocks_in_place() and @is_span(span) {
    @summary_is_borne_out(channel, span, excerpt, summary)
  }

  @summaries.put((channel, span.from), summary)
  proof @same_blocks_bear_out(old self)
}

// Summarizes the blocks that were loaded, and any beside them whose windows may now be complete.
fn State.summarize_load(edit self, channel: Str, loaded: Period) {
  claim identical(self, State { ..old self, summaries: @summaries })
  spec is_sound = (old self).awaits_summaries(channel, loaded, 0)
  claim if is_sound { @is_valid() }

  plan = @latest_plan(channel)
  near = loaded.widened(max_reach)
  var tick = @block_span(near.from).from
  proof if is_sound { @none_is_affected_before(channel, loaded, tick) }
  while tick < near.to {
    invariant identical(self, State { ..old self, summaries: @summaries })
    invariant if is_sound { @awaits_summaries(channel, loaded, tick) }
    invariant if is_sound and tick < max_tick { @block_start(tick) == tick }

    span = @block_span(tick)
    spec before = self

    // A long outage can leave a load without some of its blocks. Beside the load, a summary's own
    // plan decides, since one that's out of date still serves an older revision.
    if (span.overlaps(loaded) and @blocks.has((channel, span.from)))
        or (@summaries.get((channel, span.from)) is some(summary)
          and summary.plan.context_of(span).overlaps(loaded)) {
      @summarize(channel, span, plan)
    }

    proof if is_sound { @one_less_awaits(before, channel, loaded, span) }
    tick = span.to
  }

  proof if is_sound { @none_is_affected_after(channel, loaded, tick) }
}

pub fn State.has_stale_summaries(self) -> Bool { @stale.size() > 0 }

// Makes up to `limit` summaries match their channel's latest revision.
pub fn State.refresh_summaries(edit self, limit: Int) {
  claim if (old self).is_valid() { @is_valid() }
  claim identical(self, State { ..old self, summaries: @summaries, stale: @stale })

  [(channel, stale)] = @stale.all().limit(1).to_list()[..] else return
  plan = @latest_plan(channel)
  batch = @summaries_in(channel, stale).limit(limit).to_list()
  var done_to = stale.from
  for (key, summary) in batch {
    invariant if (old self).is_valid() { @is_valid() }

    span = @block_span(key.1)
    prove if (old self).is_valid() {
      key.0 == channel
        and (old self).is_valid_at(key)
        and @blocks.row(key) is not none
        and span.from == key.1
    }

    if summary.plan != plan.affecting(span) { @summarize(channel, span, plan) }
    done_to = span.to
  }

  if batch.size == limit and done_to < stale.to {
    @stale.put(channel, Period { from: done_to, to: stale.to })
  } else {
    @stale.remove(channel)
  }
}
