// The terms in which a review is proved to decide each call as timing.stet says.
part of review

pub spec fn Sight.is_of(self, look: Look) -> Bool {
  shows(@page.nodes, look.tree)
    and @revision == look.revision
    and @now == look.now
    and @now == look.until
    and every it: Handle { @disturbed.has(it) == look.disturbs(it) }
}

spec fn Search.is_as_of(self, now: Millis) -> Bool {
  if @new_period is some(period) {
    period.matches.value == @matches.value and period.since == now
  } else {
    true
  }
}

// Whether the call wasn't already due, when the page was last looked at.
pub spec fn is_in_time(call: Call, now: Int) -> Bool {
  (call.deadline else now) >= now
    and if call.goal is :settle(quiet) and call.quiet_period is some(period) {
      period.since <= now <= period.since + quiet and not period.matches.value.is_empty()
    } else {
      true
    }
}

spec fn is_due_verdict(verdict: Verdict, call: Call, time: Int, revision: Int) -> Bool {
  if verdict.time != time or verdict.revision != revision { return false }

  if call.goal is :settle(quiet)
      and call.quiet_period is some(period)
      and period.since + quiet == time {
    verdict.outcome is :settled and verdict.handles.value == period.matches.value
  } else {
    verdict.outcome is :timed_out and verdict.handles.value.is_empty()
  }
}

// Whether these calls have been decided, and the others left alone.
pub spec fn has_decided(look: Look, ids: [CallId], before: Calls, after: Calls) -> Bool {
  after.follows(before) and every id: CallId {
    if before.waiting.get(id) is some(call) {
      if ids.has(id) {
        look.decides(id, call, after)
      } else {
        identical(after.waiting.get(id), some(call))
      }
    }
  }
}

// It does no harm to look at a call twice.
proof fn decides_one_more(
  look: Look,
  ids: [CallId],
  id: CallId,
  start: Calls,
  before: Calls,
  after: Calls,
) {
  require has_decided(look, ids, start, before),
    after.only_changes(before, id),
    if before.waiting.get(id) is some(call) { look.decides(id, call, after) } else { true }
  claim has_decided(look, ids + [id], start, after)

  if start.waiting.get(id) is some(call) and before.waiting.get(id) is some(kept) and ids.has(id) {
    prove look.met_at(kept) == look.met_at(call)
  }
}
