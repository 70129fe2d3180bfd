// Ends the calls that have what they waited for, or whose time is up.
import ./calls { Call, CallId, Calls, Calm, Matches, Millis, Verdict }
import ./changes { Handle }
import ./fresh { found }
import ./search
import ./selector { Selector }
import ./snapshot { Snapshot, shows }
import ./timing { Look, is_pending }

// `disturbed` has the elements in or below which something has just changed.
pub data Sight { page: Frozen<Snapshot>, disturbed: Set<Handle>, revision: Int, now: Millis }

pub spec fn Sight.is_of(self, look: Look) -> Bool {
  shows(@page.nodes, look.tree)
    and @revision == look.revision
    and @now == look.now
    and @now == look.until
    and every it: Handle { @disturbed.has(it) == look.disturbs(it) }
}

// Whether the call wasn't already due, when the page was last looked at.
pub spec fn is_in_time(call: Call, now: Int) -> Bool {
  (call.deadline else now) >= now
    and if call.goal is :settle(quiet) and call.calm is some(calm) {
      calm.since <= now <= calm.since + quiet and not calm.matches.value.is_empty()
    } else {
      true
    }
}

// Searches the page for each of these calls, and ends those that have what they waited for.
pub fn review(edit calls: Calls, ids: [CallId], sight: Sight, look: ProofOnly<Look>) {
  proved require sight.is_of(look)
  proved require every id: CallId {
    if calls.waiting.get(id) is some(call) { is_in_time(call, sight.now) }
  }

  claim has_decided(look, ids, old calls, calls)

  spec start = calls
  var searched = Map<Selector, Matches>()
  for done, id in ids {
    invariant has_decided(look, ids[..done], start, calls)
    invariant every selector, known in searched { known.value == found(look.tree, selector) }

    selector = copy calls.waiting.at(id).selector
    matches = copy searched.get_or_insert_by(
      selector.value,
      () => Frozen.of(search.find(sight.page.value, selector.value)),
    )
    spec before = calls
    review_one(edit calls, id, matches, sight, look)
    proof decides_one_more(look, ids[..done], id, start, before, calls)
  }
}

fn review_one(
  edit calls: Calls,
  id: CallId,
  take matches: Matches,
  sight: Sight,
  look: ProofOnly<Look>,
) {
  proved require sight.is_of(look)
  proved require calls.waiting.get(id) is some(call)
    and is_in_time(call, sight.now)
    and matches.value == found(look.tree, call.selector.value)
  claim calls.only_changes(old calls, id) and look.decides(id, (old calls).waiting.at(id), calls)

  Call { goal, calm, .. } = copy calls.waiting.at(id)
  Sight { disturbed, revision, now, .. } = sight
  is_there = not matches.value.is_empty()
  match goal {
    :appear => if is_there {
      return calls.end(id, Verdict { outcome: :appeared, handles: matches, revision, time: now })
    }
    :vanish => if not is_there {
      return calls.end(id, Verdict { outcome: :vanished, revision, time: now })
    }
    :settle(_) => if calm?.matches != matches or matches.value.any(it => disturbed.has(it)) {
      calls.set_calm(id, if is_there { Calm { matches, since: now } } else { none })
    }
  }

  end_if_due(edit calls, id, now, revision)
}

// Ends the calls that fall due up to `limit`, in order of time.
pub fn end_all_due(edit calls: Calls, limit: Millis, revision: Int, look: ProofOnly<Look>) {
  proved require look.earlier is none
    and look.revision == revision
    and look.now <= look.until
    and look.until == limit
  proved require every id: CallId {
    if calls.waiting.get(id) is some(call) { is_pending(call, look.tree, look.now) }
  }

  claim look.decides_all(old calls, calls)

  spec start = calls
  due = calls.due_by(limit).sorted_by(id => calls.waiting.at(id).due() else panic("it's due"))
  for done, id in due {
    invariant has_decided(look, due[..done], start, calls)

    spec before = calls
    end_if_due(edit calls, id, limit, revision)
    prove if before.waiting.get(id) is some(call) { is_pending(call, look.tree, look.now) }
    prove if before.waiting.get(id) is some(call) { look.decides(id, call, calls) }
    proof decides_one_more(look, due[..done], id, start, before, calls)
  }

  prove every id: CallId {
    if start.waiting.get(id) is some(call) and not due.has(id) { look.keeps(call, call) }
  }
}

// A call that settles just as its time runs out has settled.
fn end_if_due(edit calls: Calls, id: CallId, limit: Millis, revision: Int) {
  claim calls.only_changes(old calls, id)
  claim if (old calls).waiting.get(id) is some(call) {
    if due_time(call) is some(time) and time <= limit {
      not calls.waiting.has(id)
        and calls.ended.last() is some(ending)
        and ending.call == id
        and ending.client == call.client
        and ending.verdict.time == time
        and ending.verdict.revision == revision
        and if call.goal is :settle(quiet)
            and call.calm is some(calm)
            and calm.since + quiet == time {
              ending.verdict.outcome is :settled
                and ending.verdict.handles.value == calm.matches.value
            } else {
              ending.verdict.outcome is :timed_out and ending.verdict.handles.value.is_empty()
            }
    } else {
      identical(calls, old calls)
    }
  }

  call = copy calls.waiting.get(id) else return
  time = call.due() else return
  if time > limit { return }

  if call.calm is some(calm) and call.settles_at() == time {
    calls.end(id, Verdict { outcome: :settled, handles: calm.matches, revision, time })
  } else {
    calls.end(id, Verdict { outcome: :timed_out, revision, time })
  }
}

spec fn due_time(call: Call) -> Int? { call.due() }

// Whether these calls have been decided, and the others left alone.
pub spec fn has_decided(look: Look, ids: [CallId], before: Calls, after: Calls) -> Bool {
  after.follows(before) and every id: CallId {
    if before.waiting.get(id) is some(call) {
      if ids.has(id) {
        look.decides(id, call, after)
      } else {
        identical(after.waiting.get(id), some(call))
      }
    }
  }
}

// It does no harm to look at a call twice.
proof fn decides_one_more(
  look: Look,
  ids: [CallId],
  id: CallId,
  start: Calls,
  before: Calls,
  after: Calls,
) {
  require has_decided(look, ids, start, before),
    after.only_changes(before, id),
    if before.waiting.get(id) is some(call) { look.decides(id, call, after) } else { true }
  claim has_decided(look, ids + [id], start, after)

  if start.waiting.get(id) is some(call) and before.waiting.get(id) is some(kept) and ids.has(id) {
    prove look.met_at(kept) == look.met_at(call)
  }
}
