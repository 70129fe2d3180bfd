// When a call has to end, and how. page.stet is proved to agree with this.
import ./calls { Call, CallId, Calls, Verdict }
import ./changes { Handle }
import ./difference { is_disturbed }
import ./fresh { found }
import ./tree { Tree }

// Whether a call is right to be waiting: the page isn't as it asks, and its time hasn't run out.
pub spec fn is_pending(call: Call, tree: Tree, now: Int) -> Bool {
  matches = found(tree, call.selector.value)
  (if call.deadline is some(deadline) { now < deadline } else { true }) and match call.goal {
    :appear => matches.is_empty()
    :vanish => not matches.is_empty()
    :settle(quiet) => if call.quiet_period is some(period) {
      not matches.is_empty()
        and period.matches.value == matches
        and period.since <= now < period.since + quiet
    } else {
      matches.is_empty()
    }
  }
}

// What the calls see in one request. At `now` the page is `tree`, and it stays so up to `until`. If
// the request is a batch, `earlier` is the tree from before it.
pub spec data Look { earlier: Tree?, tree: Tree, revision: Int, now: Int, until: Int }

pub spec fn Look.disturbs(self, handle: Handle) -> Bool {
  @earlier is some(before) and is_disturbed(before, @tree, handle)
}

// Since when the call's matches, and all that's in or below them, have been as they are.
pub spec fn Look.quiet_since(self, call: Call) -> Int {
  matches = found(@tree, call.selector.value)
  period = call.quiet_period else return @now
  is_quiet = period.matches.value == matches
    and every it: Handle { not (matches.has(it) and @disturbs(it)) }
  if is_quiet { period.since } else { @now }
}

// When the call gets what it asked for, if the page stays as it is.
pub spec fn Look.met_at(self, call: Call) -> Int? {
  is_there = not found(@tree, call.selector.value).is_empty()
  match call.goal {
    :appear => if is_there { @now } else { none }
    :vanish => if is_there { none } else { @now }
    :settle(quiet) => if is_there { @quiet_since(call) + quiet } else { none }
  }
}

// A call ends when it's met or at its deadline, whichever is first. On a tie, it has been met.
pub spec fn Look.earns(self, call: Call, verdict: Verdict) -> Bool {
  Verdict { outcome, handles, revision, time } = verdict
  is_met = @met_at(call) == time
    and (call.deadline else time) >= time
    and handles.value == found(@tree, call.selector.value)

  revision == @revision and @now <= time <= @until and match outcome {
    :appeared => call.goal is :appear and is_met
    :vanished => call.goal is :vanish and is_met
    :settled => call.goal is :settle(_) and is_met
    :timed_out =>
      call.deadline == time and (@met_at(call) else time + 1) > time and handles.value.is_empty()
    :canceled => false
  }
}

// Whether the call goes on waiting, as `kept`.
pub spec fn Look.keeps(self, call: Call, kept: Call) -> Bool {
  identical(kept, Call { ..call, quiet_period: kept.quiet_period })
    and is_pending(kept, @tree, @until)
    and if call.goal is :settle(_) and kept.quiet_period is some(period) {
      period.since == @quiet_since(call)
    } else {
      true
    }
}

// Whether the call is rightly still among `calls`, or else has the ending that it has earned.
pub spec fn Look.decides(self, id: CallId, call: Call, calls: Calls) -> Bool {
  if calls.waiting.get(id) is some(kept) { return @keeps(call, kept) }
  any ending in calls.ended {
    ending.call == id and ending.client == call.client and @earns(call, ending.verdict)
  }
}

pub spec fn Look.decides_all(self, before: Calls, after: Calls) -> Bool {
  after.follows(before) and every id: CallId {
    if before.waiting.get(id) is some(call) { @decides(id, call, after) }
  }
}
