// Keeps track of a page's calls, so that each ends exactly once. When to end them is up to the
// page.
import shared_state { Table, Visitor }
import ./changes { Handle }
import ./footprint { Footprint, Interest, Scope }
import ./refusal { Refusal }
import ./selector { Selector }

pub const max_waiting = 10_000

// In milliseconds. JavaScript can still hold this exactly.
pub const max_time = 1_000_000_000_000_000

pub type Millis = Int where 0 <= it <= max_time
pub type CallId = Int
pub type ClientId = Int

// `settle` holds how long the matches have to stay quiet.
pub type Goal = appear | vanish | settle(Millis)

pub fn Goal.scope(self) -> Scope {
  if self is :settle(_) { :with_insides } else { :match_list }
}

pub data Call {
  client: ClientId,
  selector: Frozen<Selector>,
  interest: Frozen<Interest>,
  goal: Goal,
  deadline: Int?,
  quiet_period: QuietPeriod? = none,  // only for a call that waits to settle, while it has matches
}

// Calls with the same selector share one list, if the same request searched for them.
pub type Matches = Frozen<List<Handle>>

// Nothing in or below these matches has changed since this time. `sorted` has them by handle, and
// is the same list unless that differs from page order.
pub type QuietPeriod { pub readonly matches: Matches, sorted: Matches, pub readonly since: Millis }
  claim @sorted.value.is_sorted()
  claim every it: Handle { @sorted.value.has(it) == @matches.value.has(it) }

pub fn QuietPeriod.new(take matches: Matches, since: Millis) -> QuietPeriod {
  claim identical(result.matches, matches) and result.since == since

  sorted = if matches.value.is_sorted() { copy matches } else { Frozen.of(matches.value.sorted()) }
  QuietPeriod { matches, sorted, since }
}

pub fn QuietPeriod.restarted(self, since: Millis) -> QuietPeriod { QuietPeriod { ..self, since } }

// It goes through whichever has fewer, so that a small batch costs little however many match.
pub fn QuietPeriod.has_any(self, handles: Set<Handle>) -> Bool {
  claim result == any it in @matches.value { handles.has(it) }

  sorted = @sorted.value
  if sorted.size <= handles.size { return sorted.any(it => handles.has(it)) }
  handles.any(handle => sorted.get(sorted.partition_point(it => it < handle)) == handle)
}

pub type Outcome = appeared | vanished | settled | timed_out | canceled

// How a call ended, and at which revision and time of the page.
pub data Verdict { outcome: Outcome, handles: Matches = Frozen.of([]), revision: Int, time: Int }

pub data Ending { call: CallId, client: ClientId, verdict: Verdict }

// When the call will end, if no batch disturbs it.
pub fn Call.due(self) -> Int? {
  settling = @settles_at() else return @deadline
  min(settling, @deadline else settling)
}

pub fn Call.settles_at(self) -> Int? {
  :settle(quiet) = @goal else return none
  (try @quiet_period).since + quiet
}

// `ended` has the endings that haven't been taken yet, in the order that they happened.
pub type Calls {
  pub readonly waiting: Table<CallId, Call> = Table(),
  pub readonly ended: List<Ending> = [],
  pub readonly last_id: CallId = 0,
  taken: ProofOnly<List<CallId>> = proof_only([]),
  waiting_ids: ProofOnly<List<CallId>> = proof_only([]),
}
  claim @last_id >= 0
  claim @waiting.size() == @waiting_ids.size
  claim every id: CallId {
    if @waiting.has(id) { @waiting_ids.has(id) }
  }
  claim every id: CallId {
    if @waiting.get(id) is some(call) { call.interest.is_of(call.selector.value) }
  }
  // A call that has been opened is waiting, or else has exactly one ending. No other has any.
  claim every id: CallId {
    ending_count = @taken.count(it => it == id) + @ended.count(it => it.call == id)
    if 1 <= id <= @last_id {
      ending_count == if @waiting.has(id) { 0 } else { 1 }
    } else {
      ending_count == 0 and not @waiting.has(id)
    }
  }

pub fn Calls.new() -> Calls { Calls {} }

// Whether no call has been opened since `earlier`, and no ending has been changed or taken.
pub spec fn Calls.follows(self, earlier: Calls) -> Bool {
  @last_id == earlier.last_id
    and earlier.ended.is_prefix_of(@ended)
    and every id: CallId { earlier.waiting.has(id) or not @waiting.has(id) }
}

pub spec fn Calls.only_changes(self, earlier: Calls, id: CallId) -> Bool {
  @follows(earlier) and every other: CallId {
    other == id or identical(@waiting.get(other), earlier.waiting.get(other))
  }
}

pub fn Calls.visit_tables(edit self, edit visitor: Visitor) {
  claim identical(@ended, old @ended)
  claim every id: CallId { identical(@waiting.get(id), (old @waiting).get(id)) }

  @waiting.visit(edit visitor)
}

pub fn Calls.open(edit self, take call: Call) -> CallId {
  proved require call.interest.is_of(call.selector.value)
  claim fails == ((old @waiting).size() >= max_waiting)
  claim if succeeds { result == old @last_id + 1 and @waiting.has(result) }
  claim if succeeds {
    identical(@waiting.get(result), some(call)) and not (old @waiting).has(result)
  }

  claim if fails { identical(self, old self) }
  claim identical(@ended, old @ended)
  claim every id: CallId {
    id == old @last_id + 1 or identical(@waiting.get(id), (old @waiting).get(id))
  }

  if @waiting.size() >= max_waiting {
    fail Refusal(:over_limit, "a page can have at most {max_waiting} waiting calls")
  }

  @last_id += 1
  @waiting.put(@last_id, call)
  @waiting_ids = proof_only(@waiting_ids + [@last_id])
  @last_id
}

pub fn Calls.end(edit self, id: CallId, take verdict: Verdict) {
  require @waiting.has(id)

  // The ending is addressed to the client that opened the call.
  claim @ended.last() is some(ending)
    and ending.call == id
    and ending.client == (old @waiting).at(id).client
    and identical(ending.verdict, verdict)
  claim @only_changes(old self, id) and not @waiting.has(id)

  @ended.push(Ending { call: id, client: @waiting.at(id).client, verdict })
  @waiting.remove(id)
  @waiting_ids = proof_only(@waiting_ids.without(@waiting_ids.find(id) else 0))
}

pub fn Calls.set_quiet_period(edit self, id: CallId, take period: QuietPeriod?) {
  claim @only_changes(old self, id)
  claim identical(@waiting.get(id), some(Call { ..(old @waiting).at(id), quiet_period: period }))

  @waiting.at_to_edit(id).quiet_period = period
}

pub fn Calls.take_endings(edit self) -> List<Ending> {
  claim identical(result, old @ended) and @ended.is_empty()
  claim identical(@waiting, old @waiting)
  claim @taken == old @taken + result.map(ending => ending.call)

  @taken = proof_only(@taken + @ended.map(ending => ending.call))
  replace(edit @ended, [])
}

pub fn Calls.is_idle(self) -> Bool {
  claim if result {
    every id: CallId { not @waiting.has(id) }
  }

  @waiting.is_empty()
}

// These three each return some of the waiting calls, oldest first.
pub fn Calls.of_client(self, client: ClientId) -> List<CallId> {
  claim every id: CallId {
    if @waiting.get(id) is some(call) and call.client == client { result.has(id) }
  }

  claim every id in result { @waiting.get(id) is some(call) and call.client == client }

  @waiting.keys_where((_, call) => call.client == client).sorted()
}

pub fn Calls.due_by(self, limit: Millis) -> List<CallId> {
  claim every id: CallId {
    if @waiting.get(id) is some(call) and call.due() is some(time) and time <= limit {
      result.has(id)
    }
  }

  @waiting.keys_where((_, call) => call.due() is some(time) and time <= limit).sorted()
}

// The waiting calls that a batch reaches, each list oldest first. It passes over all the others.
pub data Reach {
  // Their lists of matches may have changed.
  to_search: List<CallId> = [],
  // These wait to settle and still have the same matches, but something in one may have changed.
  to_look_inside: List<CallId> = [],
}

// What the batch has left as it was, for a call that it doesn't search again.
pub spec fn Reach.spared_scope(self, id: CallId, call: Call) -> Scope {
  if call.goal is :settle(_) and not @to_look_inside.has(id) { :with_insides } else { :match_list }
}

pub fn Calls.reached_by(self, footprint: Footprint) -> Reach {
  claim every id: CallId {
    if @waiting.get(id) is some(call) and not result.to_search.has(id) {
      footprint.misses_all(call.selector.value, result.spared_scope(id, call))
    }
  }

  claim every id in result.to_look_inside { @waiting.has(id) and not result.to_search.has(id) }

  ids = @waiting.keys_where((_, call) => call.is_affected_by(footprint, call.goal.scope()))
  prove every id: CallId {
    if @waiting.get(id) is some(call) and not ids.has(id) {
      footprint.misses_all(call.selector.value, call.goal.scope())
    }
  }

  var reach = Reach {}
  oldest_first = ids.sorted()
  for done, id in oldest_first {
    invariant every it in oldest_first[..done] {
      reach.to_search.has(it) or reach.to_look_inside.has(it)
    }

    invariant every it in reach.to_look_inside {
      @waiting.get(it) is some(call) and not call.is_affected_by(footprint, :match_list)
    }

    invariant every it in reach.to_search {
      @waiting.get(it) is some(call) and call.is_affected_by(footprint, :match_list)
    }

    if @waiting.at(id).is_affected_by(footprint, :match_list) {
      reach.to_search.push(id)
    } else {
      reach.to_look_inside.push(id)
    }
  }

  reach
}

fn Call.is_affected_by(self, footprint: Footprint, scope: Scope) -> Bool {
  claim never panics
  claim terminates
  claim if not result and @interest.is_of(@selector.value) {
    footprint.misses_all(@selector.value, scope)
  }

  footprint.could_affect(@interest.value, scope)
}
