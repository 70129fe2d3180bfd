// One page: its tree, and the calls that wait on it.
import shared_state { Visitor }
import ./calls { Call, CallId, Calls, ClientId, Ending, Matches, Outcome, Verdict }
import ./changes { Change, Handle }
import ./refusal { Refusal }
import ./search
import ./selector { Selector }
import ./snapshot { Snapshot }
import ./tree { Tree }

pub type Page {
  pub readonly tree: Tree,
  pub readonly revision: Int = 0,  // how many batches have been applied
  calls: Calls = Calls(),
  // The tree's snapshot, if one has been needed since the last batch.
  latest: Frozen<Snapshot>? = none,
}

pub type Until = appears | vanishes

pub fn Page.new() -> Page { Page { tree: Tree() } }

pub fn Page.visit_tables(edit self, edit visitor: Visitor) {
  @tree.visit_tables(edit visitor)
  @calls.visit_tables(edit visitor)
}

// Returns the new elements' handles, in the order that the batch lists those elements.
pub fn Page.apply(edit self, batch: [Change]) -> List<Handle> {
  // A batch that's refused leaves no trace.
  claim if fails { identical(self, old self) }

  first_new = @tree.last_handle + 1
  @tree = @tree.after(batch)
  @revision += 1
  @latest = none

  // Only now do the calls look at the page, so they see the batch whole.
  @review(@calls.those(_ => true))
  List.filled_by(@tree.last_handle + 1 - first_new, i => first_new + i)
}

pub fn Page.query(edit self, selector: Selector) -> List<Handle> {
  search.find(@snapshot().value, selector)
}

// Opens a call, which ends at once if the page is already as it asks.
pub fn Page.wait(edit self, client: ClientId, take selector: Selector, until: Until) -> CallId {
  goal: calls.Goal = match until {
    :appears => :appear
    :vanishes => :vanish
  }

  id = @calls.open(Call { client, selector: Frozen.of(selector), goal })
  @review([id])
  id
}

// It's no error if the call has ended, since its ending may still be on its way to the client.
pub fn Page.cancel(edit self, client: ClientId, id: CallId) {
  owner = @calls.waiting.get(id)?.client
  if owner == client {
    @end(id, :canceled, Frozen.of([]))
  } else if owner is not none or not 1 <= id <= @calls.last_id {
    fail Refusal(:no_such_call, "this connection has no call {id}")
  }
}

pub fn Page.cancel_all(edit self, client: ClientId) {
  for id in @calls.those(call => call.client == client) { @end(id, :canceled, Frozen.of([])) }
}

// The calls whose endings haven't been taken yet.
pub fn Page.ended_calls(self) -> List<CallId> { @calls.ended.map(ending => ending.call) }

pub fn Page.take_endings(edit self) -> List<Ending> { @calls.take_endings() }

// Searches the page for each of these calls, and ends those that have what they waited for.
fn Page.review(edit self, ids: [CallId]) {
  var found = Map<Selector, Matches>()
  for id in ids {
    Call { selector, goal, .. } = copy @calls.waiting.at(id)
    matches = copy found.get_or_insert_by(selector.value, () => Frozen.of(@query(selector.value)))
    match goal {
      :appear => if not matches.value.is_empty() { @end(id, :appeared, matches) }
      :vanish => if matches.value.is_empty() { @end(id, :vanished, matches) }
    }
  }
}

fn Page.end(edit self, id: CallId, outcome: Outcome, take handles: Matches) {
  @calls.end(id, Verdict { outcome, handles, revision: @revision })
}

fn Page.snapshot(edit self) -> Frozen<Snapshot> {
  latest = @latest else Frozen.of(Snapshot.of(@tree))
  @latest = latest
  latest
}
