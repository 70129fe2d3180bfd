// One page: its tree, the calls that wait on it, and its saved versions.
import shared_state { Visitor }
import ./calls { Call, CallId, Calls, ClientId, Ending, Goal, Millis, Reach, Verdict, max_time }
import ./changes { Change, Handle }
import ./difference { Difference, is_disturbed }
import ./footprint { Footprint, Interest, Scope }
import ./fresh { found }
import ./meaning { Restore, keeps_tags, leads_to, stops_at }
import ./order
import ./refusal { Refusal }
import ./review { Sight, end_all_due, restart_disturbed, review }
import ./search
import ./selector { Selector }
import ./snapshot { Snapshot, shows }
import ./timing { Look, is_pending }
import ./tree { Tree, is_same, revives_nothing, root }
import ./unaffected { Batch, changes_no_match }
import ./versions { VersionName, Versions }

pub type Page {
  pub readonly tree: Tree,
  pub readonly revision: Int = 0,  // how many batches and restores there have been
  pub readonly now: Millis = 0,    // moves only when a test advances it
  pub versions: Versions = Versions(),
  pub readonly calls: Calls = Calls(),
  // The tree's snapshot, if one has been needed since the last batch.
  latest: Frozen<Snapshot>? = none,
}
  // The snapshot that's kept is never stale.
  claim if @latest is some(kept) { shows(kept.nodes, @tree) }
  // No call is left waiting once it has what it asked for, or its time is up.
  claim every id: CallId {
    if @calls.waiting.get(id) is some(call) { is_pending(call, @tree, @now) }
  }
  claim every method { revives_nothing(old @tree, @tree) }
  // Only a batch or a restore changes the tree, and only `advance` moves the clock.
  claim every method except [apply, restore, change_to] {
    is_same(old @tree, @tree) and @revision == old @revision
  }
  claim every method except [advance] { @now == old @now }
  // Nothing else opens, changes or ends a call.
  claim every method except [
    apply,
    restore,
    change_to,
    advance,
    wait,
    cancel,
    cancel_all,
    end_as_canceled,
  ] {
    every id: CallId {
      identical(@calls.waiting.get(id), (old @calls).waiting.get(id))
    }
  }

pub fn Page.new() -> Page { Page { tree: Tree() } }

pub fn Page.visit_tables(edit self, edit visitor: Visitor) {
  claim identical(@calls.ended, old @calls.ended)

  spec before = @tree
  @tree.visit_tables(edit visitor)
  prove every selector: Selector { found(before, selector) == found(@tree, selector) } by {
    fresh.finds_same(before, @tree, selector)
  }

  prove every top: Handle {
    order.page_order(before, top) == order.page_order(@tree, top)
  } by {
    order.same_order(before, @tree, top, 0)
  }

  @versions.visit_tables(edit visitor)
  @calls.visit_tables(edit visitor)
}

// Returns the new elements' handles, in the order that the batch lists those elements.
pub fn Page.apply(edit self, batch: [Change]) -> List<Handle> {
  // A batch that's refused leaves no trace.
  claim if fails { identical(self, old self) }

  // It's only refused for a change that can't be made, and otherwise it does all that it says.
  claim if fails refusal {
    refusal.change is some(index) and stops_at(@tree, batch, index)
  }

  claim if succeeds {
    leads_to(old @tree, batch, @tree) and @revision == old @revision + 1
  }

  claim if succeeds {
    result == range_list(old @tree.last_handle + 1, @tree.last_handle + 1)
  }

  // The calls see only the tree from after the whole batch.
  claim if succeeds {
    Look { ..@look(@now), earlier: old @tree }.decides_all(old @calls, @calls)
  }

  after = @tree.after(batch)
  created = after.handles_since(@tree)
  @change_to(after, :batch(batch))
  created
}

// Puts the page back as it was when a version was saved. To the calls, that's one batch.
pub fn Page.restore(edit self, name: VersionName) {
  // It's only refused for a name that isn't saved, and then leaves no trace.
  claim succeeds == ((old @versions).get(name) returns _)
  claim if fails { identical(self, old self) }

  // The page is as it was in that version, and all the versions stay.
  claim every saved: Tree {
    if (old @versions).get(name) returns version and shows(version.nodes, saved) {
      Restore { saved, before: old @tree, after: @tree }.puts_back(root, root)
    }
  }

  claim identical(@versions, old @versions)

  // The calls see only the tree from after the whole restore.
  claim if succeeds {
    @revision == old @revision + 1
      and Look { ..@look(@now), earlier: old @tree }.decides_all(old @calls, @calls)
  }

  @change_to(@tree.restored(@versions.get(name).nodes), :restore)
}

// What leads from one revision to the next.
type Cause = batch([Change]) | restore

// Makes `after` the next revision.
fn Page.change_to(edit self, take after: Tree, cause: Cause) {
  proved require revives_nothing(@tree, after) and is_next(@tree, cause, after)
  claim identical(@tree, after) and @revision == old @revision + 1
  claim identical(@versions, old @versions)
  claim Look { ..@look(@now), earlier: old @tree }.decides_all(old @calls, @calls)

  Effects { reach, disturbed_elements } = @effects(after, cause)
  spec look = Look { earlier: @tree, tree: after, revision: @revision + 1, now: @now, until: @now }

  // The calls that are passed over are right to go on waiting, just as they are.
  prove every id: CallId {
    if @calls.waiting.get(id) is some(call)
        and not reach.to_search.has(id)
        and not reach.to_look_inside.has(id) {
      look.keeps(call, call)
    }
  }

  @tree = after
  @revision += 1
  @latest = none

  // Only now do the calls look at the page, so they see the batch whole.
  restart_disturbed(edit @calls, reach.to_look_inside, disturbed_elements, @now, proof_only(look))
  if not reach.to_search.is_empty() {
    page = snapshot_of(@tree, edit @latest)
    review(
      edit @calls,
      reach.to_search,
      Sight { page, disturbed: disturbed_elements, revision: @revision, now: @now },
      proof_only(look),
    )
  }
}

data Effects {
  reach: Reach = Reach {},
  disturbed_elements: Set<Handle> = Set(),  // those in or below which something changed
}

fn Page.effects(self, after: Tree, cause: Cause) -> Effects {
  proved require is_next(@tree, cause, after)

  // A batch never passes over a call that it affects.
  claim every id: CallId {
    if @calls.waiting.get(id) is some(call) and not result.reach.to_search.has(id) {
      is_unaffected(call, @tree, after, result.reach.spared_scope(id, call))
    }
  }

  claim every id in result.reach.to_look_inside {
    @calls.waiting.has(id) and not result.reach.to_search.has(id)
  }

  claim (result.reach.to_search.is_empty() and result.reach.to_look_inside.is_empty())
    or every it: Handle {
      result.disturbed_elements.has(it) == is_disturbed(@tree, after, it)
    }

  if @calls.is_idle() { return Effects {} }

  difference = match cause {
    :batch(changes) => Difference.of(@tree, after, changes)
    :restore => Difference.between(@tree, after)
  }

  footprint = Footprint.of(@tree, after, difference)
  reach = @calls.reached_by(footprint)
  prove every id: CallId {
    if @calls.waiting.get(id) is some(call) and not reach.to_search.has(id) {
      is_unaffected(call, @tree, after, reach.spared_scope(id, call))
    }
  } by {
    if @calls.waiting.get(id) is some(call) {
      changes_no_match(
        Batch { before: @tree, after, difference, footprint },
        call.selector.value,
        reach.spared_scope(id, call),
      )
    }
  }

  Effects { reach, disturbed_elements: difference.disturbed }
}

spec fn is_next(before: Tree, cause: Cause, after: Tree) -> Bool {
  match cause {
    :batch(changes) => leads_to(before, changes, after)
    :restore => keeps_tags(before, after)
  }
}

spec fn is_unaffected(call: Call, before: Tree, after: Tree, scope: Scope) -> Bool {
  matches = found(after, call.selector.value)
  matches == found(before, call.selector.value) and every it: Handle {
    if scope is :with_insides and matches.has(it) { not is_disturbed(before, after, it) }
  }
}

// Moves the clock, and ends the calls that fall due on the way, in order of time.
pub fn Page.advance(edit self, by: Millis) {
  claim if fails { identical(self, old self) and @now + by > max_time }
  claim if succeeds {
    @now == old @now + by and @look(old @now).decides_all(old @calls, @calls)
  }

  target = Millis.of(@now + by) else fail Refusal(:over_limit, "the clock can't pass {max_time} ms")
  spec look = Look { ..@look(@now), until: target }
  end_all_due(edit @calls, target, @revision, proof_only(look))
  @now = target
}

// What the calls see while the tree stays as it is, from a time until now.
spec fn Page.look(self, since: Int) -> Look {
  Look { earlier: none, tree: @tree, revision: @revision, now: since, until: @now }
}

pub fn Page.query(edit self, selector: Selector) -> List<Handle> {
  claim result == found(@tree, selector)
  claim identical(self, Page { ..old self, latest: @latest })

  search.find(snapshot_of(@tree, edit @latest).value, selector)
}

// This only frees memory. The next search makes a new one.
pub fn Page.drop_snapshot(edit self) {
  claim identical(self, Page { ..old self, latest: none })

  @latest = none
}

pub fn Page.save(edit self, name: VersionName) {
  // The version is the page as it is now.
  claim if succeeds {
    @versions.get(name) returns saved and shows(saved.nodes, @tree)
  }

  page = snapshot_of(@tree, edit @latest)
  @versions.save(name, page)
}

// Opens a call, which ends at once if the page is already as it asks.
pub fn Page.wait(
  edit self,
  client: ClientId,
  take selector: Selector,
  goal: Goal,
  timeout: Millis?,
) -> CallId {
  claim fails == ((old @calls).waiting.size() >= 10_000)

  // The new call gets its first look, and the others are left alone.
  claim if succeeds {
    any call: Call {
      call.client == client
        and call.selector.value == selector
        and call.goal == goal
        and call.deadline == (if timeout is some(span) { @now + span } else { none })
        and call.quiet_period is none
        and @look(@now).decides(result, call, @calls)
    }
  }

  claim every id: CallId {
    if (old @calls).waiting.has(id) {
      identical(@calls.waiting.get(id), (old @calls).waiting.get(id))
    }
  }

  spec look = @look(@now)
  deadline = timeout.map(span => @now + span)
  interest = Frozen.of(Interest.of(selector))
  id = @calls.open(Call { client, selector: Frozen.of(selector), interest, goal, deadline })
  page = snapshot_of(@tree, edit @latest)
  review(
    edit @calls,
    [id],
    Sight { page, disturbed: Set(), revision: @revision, now: @now },
    proof_only(look),
  )
  id
}

// It's no error if the call has ended, since its ending may still be on its way to the client.
pub fn Page.cancel(edit self, client: ClientId, id: CallId) {
  claim @calls.only_changes(old @calls, id)
  claim if (old @calls).waiting.get(id)?.client == client {
    succeeds and @has_canceled(client, id)
  } else {
    identical(self, old self)
  }

  owner = @calls.waiting.get(id)?.client
  if owner == client {
    @end_as_canceled(id)
  } else if owner is not none or not 1 <= id <= @calls.last_id {
    fail Refusal(:no_such_call, "this connection has no call {id}")
  }
}

pub fn Page.cancel_all(edit self, client: ClientId) {
  claim @calls.follows(old @calls)
  claim every id: CallId {
    if (old @calls).waiting.get(id)?.client == client {
      @has_canceled(client, id)
    } else {
      identical(@calls.waiting.get(id), (old @calls).waiting.get(id))
    }
  }

  spec start = @calls
  ids = @calls.of_client(client)
  for done, id in ids {
    invariant @calls.follows(start) and every it: CallId {
      if ids[..done].has(it) {
        @has_canceled(client, it)
      } else {
        identical(@calls.waiting.get(it), start.waiting.get(it))
      }
    }

    @end_as_canceled(id)
  }
}

spec fn Page.has_canceled(self, client: ClientId, id: CallId) -> Bool {
  not @calls.waiting.has(id) and any ending in @calls.ended {
    Verdict { outcome, handles, revision, time } = ending.verdict
    ending.call == id
      and ending.client == client
      and outcome is :canceled
      and handles.value.is_empty()
      and revision == @revision
      and time == @now
  }
}

// The calls whose endings haven't been taken yet.
pub fn Page.ended_calls(self) -> List<CallId> { @calls.ended.map(ending => ending.call) }

pub fn Page.take_endings(edit self) -> List<Ending> {
  claim identical(result, old @calls.ended) and @calls.ended.is_empty()
  claim identical(@calls.waiting, old @calls.waiting)

  @calls.take_endings()
}

fn Page.end_as_canceled(edit self, id: CallId) {
  @calls.end(id, Verdict { outcome: :canceled, revision: @revision, time: @now })
}

// Makes the tree's snapshot, unless `latest` has it.
fn snapshot_of(tree: Tree, edit latest: Frozen<Snapshot>?) -> Frozen<Snapshot> {
  proved require if latest is some(kept) { shows(kept.nodes, tree) }
  claim shows(result.nodes, tree) and identical(latest, some(result))

  page = latest else Frozen.of(Snapshot.of(tree))
  latest = page
  page
}
