// One page: its tree, and all that depends on it.
import shared_state { Visitor }
import ./changes { Change, Handle }
import ./search
import ./selector { Selector }
import ./snapshot { Snapshot }
import ./tree { Tree }

pub type Page {
  pub readonly tree: Tree,
  pub readonly revision: Int = 0,  // how many batches have been applied
  // the tree's snapshot, if one has been needed since the last batch
  latest: Frozen<Snapshot>? = none,
}

// `created` has the new elements' handles, in the order that the batch lists those elements.
pub data Applied { revision: Int, created: List<Handle> }

pub fn Page.new() -> Page { Page { tree: Tree() } }

pub fn Page.visit_tables(edit self, edit visitor: Visitor) { @tree.visit_tables(edit visitor) }

pub fn Page.apply(edit self, batch: [Change]) -> Applied {
  // A batch that's refused leaves no trace.
  claim if fails { identical(self, old self) }

  first_new = @tree.last_handle + 1
  @tree = @tree.after(batch)
  @revision += 1
  @latest = none
  created = List.filled_by(@tree.last_handle + 1 - first_new, i => first_new + i)
  Applied { revision: @revision, created }
}

pub fn Page.query(edit self, selector: Selector) -> List<Handle> {
  search.find(@snapshot().value, selector)
}

fn Page.snapshot(edit self) -> Frozen<Snapshot> {
  latest = @latest else Frozen.of(Snapshot.of(@tree))
  @latest = latest
  latest
}
