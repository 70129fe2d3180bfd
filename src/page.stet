// One page: its tree, the calls that wait on it, and its saved versions.
import shared_state { Visitor }
import ./calls {
  Call, CallId, Calls, Calm, ClientId, Ending, Goal, Matches, Millis, Outcome, Verdict, max_time,
}
import ./changes { Change, Handle }
import ./difference { Difference, is_disturbed }
import ./footprint { Footprint, Interest }
import ./fresh { found }
import ./meaning { leads_to, stops_at }
import ./refusal { Refusal }
import ./search
import ./selector { Selector }
import ./snapshot { Snapshot, shows }
import ./tree { Tree, revives_nothing }
import ./unaffected { Batch, changes_no_match }
import ./versions { VersionName, Versions }

pub type Page {
  pub readonly tree: Tree,
  pub readonly revision: Int = 0,  // how many batches have been applied
  pub readonly now: Millis = 0,    // moves only when a test advances it
  pub versions: Versions = Versions(),
  calls: Calls = Calls(),
  // The tree's snapshot, if one has been needed since the last batch.
  latest: Frozen<Snapshot>? = none,
}
  // The snapshot that's kept is never stale.
  claim if @latest is some(kept) { shows(kept.nodes, @tree) }
  claim every method { revives_nothing(old @tree, @tree) }

pub fn Page.new() -> Page { Page { tree: Tree() } }

pub fn Page.visit_tables(edit self, edit visitor: Visitor) {
  spec before = @tree
  @tree.visit_tables(edit visitor)
  proof if @latest is some(kept) { snapshot.shows_same(kept.nodes, before, @tree) }
  @versions.visit_tables(edit visitor)
  @calls.visit_tables(edit visitor)
}

// Returns the new elements' handles, in the order that the batch lists those elements.
pub fn Page.apply(edit self, batch: [Change]) -> List<Handle> {
  // A batch that's refused leaves no trace.
  claim if fails { identical(self, old self) }

  // It's only refused for a change that can't be made, and otherwise it does all that it says.
  claim if fails refusal {
    refusal.change is some(index) and stops_at(@tree, batch, index)
  }

  claim if succeeds {
    leads_to(old @tree, batch, @tree) and @revision == old @revision + 1
  }

  claim if succeeds {
    result == range_list(old @tree.last_handle + 1, @tree.last_handle + 1)
  }

  after = @tree.after(batch)
  created = after.handles_since(@tree)
  (affected, disturbed) = @effects(after, batch)
  @tree = after
  @revision += 1
  @latest = none

  // Only now do the calls look at the page, so they see the batch whole.
  @review(affected, disturbed)
  created
}

// Returns the calls that a batch could affect, and the elements in or below which it changed
// something.
fn Page.effects(self, after: Tree, batch: [Change]) -> (List<CallId>, Set<Handle>) {
  proved require leads_to(@tree, batch, after)

  // A batch never passes over a call that it affects.
  claim every id: CallId {
    if @calls.waiting.get(id) is some(call) and not result.0.has(id) {
      is_unaffected(call, @tree, after)
    }
  }

  if @calls.is_idle() { return ([], Set()) }

  difference = Difference.of(@tree, after, batch)
  footprint = Footprint.of(@tree, after, difference)
  affected = @calls.affected_by(footprint)
  prove every id: CallId {
    if @calls.waiting.get(id) is some(call) and not affected.has(id) {
      is_unaffected(call, @tree, after)
    }
  } by {
    if @calls.waiting.get(id) is some(call) {
      changes_no_match(
        Batch { before: @tree, after, difference, footprint },
        call.selector.value,
        call.goal is :settle(_),
      )
    }
  }

  (affected, difference.disturbed)
}

spec fn is_unaffected(call: Call, before: Tree, after: Tree) -> Bool {
  matches = found(after, call.selector.value)
  matches == found(before, call.selector.value) and every it: Handle {
    if call.goal is :settle(_) and matches.has(it) { not is_disturbed(before, after, it) }
  }
}

// Moves the clock, and ends the calls that fall due on the way, in order of time.
pub fn Page.advance(edit self, by: Millis) {
  target = Millis.of(@now + by) else fail Refusal(:over_limit, "the clock can't pass {max_time} ms")
  due = @calls.those(call => call.due() is some(time) and time <= target)
  for id in due.sorted_by(id => @calls.waiting.at(id).due() else panic("it's due")) {
    @end_if_due(id, target)
  }

  @now = target
}

pub fn Page.query(edit self, selector: Selector) -> List<Handle> {
  claim result == found(@tree, selector)
  claim identical(self, Page { ..old self, latest: @latest })

  search.find(@snapshot().value, selector)
}

pub fn Page.save(edit self, name: VersionName) {
  // The version is the page as it is now.
  claim if succeeds {
    @versions.get(name) returns saved and shows(saved.nodes, @tree)
  }

  page = @snapshot()
  @versions.save(name, page)
}

// Opens a call, which ends at once if the page is already as it asks.
pub fn Page.wait(
  edit self,
  client: ClientId,
  take selector: Selector,
  goal: Goal,
  timeout: Millis?,
) -> CallId {
  deadline = timeout.map(span => @now + span)
  interest = Frozen.of(Interest.of(selector))
  id = @calls.open(Call { client, selector: Frozen.of(selector), interest, goal, deadline })
  @review([id], Set())
  id
}

// It's no error if the call has ended, since its ending may still be on its way to the client.
pub fn Page.cancel(edit self, client: ClientId, id: CallId) {
  owner = @calls.waiting.get(id)?.client
  if owner == client {
    @end(id, :canceled, @now)
  } else if owner is not none or not 1 <= id <= @calls.last_id {
    fail Refusal(:no_such_call, "this connection has no call {id}")
  }
}

pub fn Page.cancel_all(edit self, client: ClientId) {
  for id in @calls.those(call => call.client == client) { @end(id, :canceled, @now) }
}

// The calls whose endings haven't been taken yet.
pub fn Page.ended_calls(self) -> List<CallId> { @calls.ended.map(ending => ending.call) }

pub fn Page.take_endings(edit self) -> List<Ending> { @calls.take_endings() }

// Searches the page for each of these calls, and ends those that have what they waited for.
// `disturbed` has the elements in or below which something has just changed.
fn Page.review(edit self, ids: [CallId], disturbed: Set<Handle>) {
  var searched = Map<Selector, Matches>()
  for id in ids {
    Call { selector, goal, calm, .. } = copy @calls.waiting.at(id)
    matches =
      copy searched.get_or_insert_by(selector.value, () => Frozen.of(@query(selector.value)))
    is_there = not matches.value.is_empty()
    match goal {
      :appear => if is_there { @end(id, :appeared, @now, matches) }
      :vanish => if not is_there { @end(id, :vanished, @now) }
      :settle(_) => if calm?.matches != matches or matches.value.any(it => disturbed.has(it)) {
        @calls.set_calm(id, if is_there { Calm { matches, since: @now } } else { none })
      }
    }

    @end_if_due(id, @now)
  }
}

// A call that settles just as its time runs out has settled.
fn Page.end_if_due(edit self, id: CallId, limit: Millis) {
  call = copy @calls.waiting.get(id) else return
  time = call.due() else return
  if time > limit { return }

  if call.calm is some(calm) and call.settles_at() == time {
    @end(id, :settled, time, calm.matches)
  } else {
    @end(id, :timed_out, time)
  }
}

fn Page.end(
  edit self,
  id: CallId,
  outcome: Outcome,
  time: Int,
  take handles: Matches = Frozen.of([]),
) {
  @calls.end(id, Verdict { outcome, handles, revision: @revision, time })
}

fn Page.snapshot(edit self) -> Frozen<Snapshot> {
  claim shows(result.nodes, @tree) and identical(self, Page { ..old self, latest: @latest })

  latest = @latest else Frozen.of(Snapshot.of(@tree))
  @latest = latest
  latest
}
