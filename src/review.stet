// Ends the calls that have what they waited for, or whose time is up.
part review_proof

import ./calls { Call, CallId, Calls, Matches, Millis, QuietPeriod, Verdict }
import ./changes { Handle }
import ./fresh { found }
import ./search
import ./selector { Selector }
import ./snapshot { Snapshot, shows }
import ./timing { Look, is_pending }

// `disturbed` has the elements in or below which something has just changed.
pub data Sight { page: Frozen<Snapshot>, disturbed: Set<Handle>, revision: Int, now: Millis }

// What the calls with one selector share, so that it's searched for and stored only once.
data Search { matches: Matches, new_period: QuietPeriod? = none }

// It's only made if a call needs it, since it takes a sorted copy of the matches.
fn Search.period_from(edit self, now: Millis) -> QuietPeriod {
  proved require @is_as_of(now)
  claim @is_as_of(now) and identical(@matches, old @matches)
  claim result.matches.value == @matches.value and result.since == now

  period = @new_period else QuietPeriod(@matches, now)
  @new_period = period
  period
}

// Searches the page for each of these calls, and ends those that have what they waited for.
pub fn review(edit calls: Calls, ids: [CallId], sight: Sight, look: ProofOnly<Look>) {
  proved require sight.is_of(look)
  proved require every id: CallId {
    if calls.waiting.get(id) is some(call) { is_in_time(call, sight.now) }
  }

  claim has_decided(look, ids, old calls, calls)

  spec start = calls
  var searched = Map<Selector, Search>()
  for done, id in ids {
    invariant has_decided(look, ids[..done], start, calls)
    invariant every selector, known in searched {
      known.matches.value == found(look.tree, selector) and known.is_as_of(sight.now)
    }

    selector = copy calls.waiting.at(id).selector
    edit seen = searched.get_or_insert_by(selector.value, () => Search {
      matches: Frozen.of(search.find(sight.page.value, selector.value)),
    })

    spec before = calls
    review_one(edit calls, id, edit seen, sight, look)
    proof decides_one_more(look, ids[..done], id, start, before, calls)
  }
}

fn review_one(
  edit calls: Calls,
  id: CallId,
  edit seen: Search,
  sight: Sight,
  look: ProofOnly<Look>,
) {
  proved require sight.is_of(look)
  proved require calls.waiting.get(id) is some(call)
    and is_in_time(call, sight.now)
    and seen.matches.value == found(look.tree, call.selector.value)
    and seen.is_as_of(sight.now)
  claim calls.only_changes(old calls, id) and look.decides(id, (old calls).waiting.at(id), calls)
  claim seen.is_as_of(sight.now) and identical(seen.matches, old seen.matches)

  Call { goal, quiet_period, .. } = copy calls.waiting.at(id)
  Sight { disturbed, revision, now, .. } = sight
  matches = copy seen.matches
  is_there = not matches.value.is_empty()
  match goal {
    :appear => if is_there {
      return calls.end(id, Verdict { outcome: :appeared, handles: matches, revision, time: now })
    }
    :vanish => if not is_there {
      return calls.end(id, Verdict { outcome: :vanished, revision, time: now })
    }
    :settle(_) => {
      is_quiet =
        quiet_period is some(period) and period.matches == matches and not period.has_any(disturbed)
      if not is_quiet {
        calls.set_quiet_period(id, if is_there { seen.period_from(now) } else { none })
      }
    }
  }

  end_if_due(edit calls, id, now, revision)
}

// Starts the quiet period again for each of these calls that has a disturbed match. Their lists of
// matches are as they were, so this needs no search, and none of them can end.
pub fn restart_disturbed(
  edit calls: Calls,
  ids: [CallId],
  disturbed: Set<Handle>,
  now: Millis,
  look: ProofOnly<Look>,
) {
  proved require look.now == now and look.until == now
  proved require ids.is_empty() or every it: Handle { disturbed.has(it) == look.disturbs(it) }
  proved require every id in ids {
    calls.waiting.get(id) is some(call) and is_pending(call, look.tree, now)
  }

  claim has_decided(look, ids, old calls, calls)

  spec start = calls
  for done, id in ids {
    invariant has_decided(look, ids[..done], start, calls)
    invariant every it in ids {
      calls.waiting.get(it) is some(call) and is_pending(call, look.tree, now)
    }

    spec before = calls
    if calls.waiting.at(id).quiet_period is some(period) and period.has_any(disturbed) {
      calls.set_quiet_period(id, period.restarted(now))
    }

    proof decides_one_more(look, ids[..done], id, start, before, calls)
  }
}

// Ends the calls that fall due up to `limit`, in order of time.
pub fn end_all_due(edit calls: Calls, limit: Millis, revision: Int, look: ProofOnly<Look>) {
  proved require look.earlier is none
    and look.revision == revision
    and look.now <= look.until
    and look.until == limit
  proved require every id: CallId {
    if calls.waiting.get(id) is some(call) { is_pending(call, look.tree, look.now) }
  }

  claim look.decides_all(old calls, calls)

  spec start = calls
  due = calls.due_by(limit).sorted_by(id => calls.waiting.at(id).due() else panic("it's due"))
  for done, id in due {
    invariant has_decided(look, due[..done], start, calls)

    spec before = calls
    end_if_due(edit calls, id, limit, revision)
    prove if before.waiting.get(id) is some(call) { is_pending(call, look.tree, look.now) }
    prove if before.waiting.get(id) is some(call) { look.decides(id, call, calls) }
    proof decides_one_more(look, due[..done], id, start, before, calls)
  }

  prove every id: CallId {
    if start.waiting.get(id) is some(call) and not due.has(id) { look.keeps(call, call) }
  }
}

// A call that settles just as its time runs out has settled.
fn end_if_due(edit calls: Calls, id: CallId, limit: Millis, revision: Int) {
  claim calls.only_changes(old calls, id)
  claim if (old calls).waiting.get(id) is some(call) {
    if call.due() is some(time) and time <= limit {
      not calls.waiting.has(id)
        and calls.ended.last() is some(ending)
        and ending.call == id
        and ending.client == call.client
        and is_due_verdict(ending.verdict, call, time, revision)
    } else {
      identical(calls, old calls)
    }
  }

  call = copy calls.waiting.get(id) else return
  time = call.due() else return
  if time > limit { return }

  if call.quiet_period is some(period) and call.settles_at() == time {
    calls.end(id, Verdict { outcome: :settled, handles: period.matches, revision, time })
  } else {
    calls.end(id, Verdict { outcome: :timed_out, revision, time })
  }
}
