// What a batch did to a tree, taken as a whole.
import ./changes { Change, Handle }
import ./tree { Tree }

pub data Difference {
  // The elements that are in both trees, with other content or other children. A change that the
  // batch undid again doesn't count.
  changed: List<Handle>,
  // Those, and their ancestors in the new tree.
  disturbed: Set<Handle>,
  // The elements that are only in the old tree.
  removed: List<Handle>,
  // The elements that are only in the new tree, or that the batch moved, alone or with an ancestor.
  arrived: Set<Handle>,
}

pub fn Difference.of(before: Tree, after: Tree, batch: [Change]) -> Difference {
  changed = changed_elements(before, after, batch)
  Difference {
    changed,
    disturbed: after.with_ancestors(changed),
    removed: removed_elements(before, after, changed),
    arrived: arrived_elements(before, after, batch),
  }
}

fn changed_elements(before: Tree, after: Tree, batch: [Change]) -> List<Handle> {
  var suspects = Set<Handle>()
  for change in batch {
    (target, new_parent) = handles_in(change)
    if new_parent is some(parent) { suspects.add(parent) }
    if target is some(handle) and before.has(handle) {
      suspects.add(handle)
      if before.at(handle).parent is some(parent) { suspects.add(parent) }
    }
  }

  suspects.keys().filter(handle => {
    if not before.has(handle) or not after.has(handle) { return false }
    was = before.at(handle)
    now = after.at(handle)
    was.children != now.children or was.content != now.content
  })
}

// The parent of an element that has gone has either changed or gone too.
fn removed_elements(before: Tree, after: Tree, changed: [Handle]) -> List<Handle> {
  var removed = List<Handle>(), parents = copy changed
  while parents.pop() is some(parent) {
    gone = before.at(parent).children.filter(child => not after.has(child))
    removed.extend(gone)
    parents.extend(gone)
  }

  removed
}

fn arrived_elements(before: Tree, after: Tree, batch: [Change]) -> Set<Handle> {
  var arrived = Set<Handle>(), pending = after.handles_since(before)
  for change in batch {
    if change is :move(move) { pending.push(move.handle) }
  }

  while pending.pop() is some(handle) {
    if after.has(handle) and arrived.add(handle) { pending.extend(after.at(handle).children) }
  }

  arrived
}

// Returns the element that a change acts on, and the one that it gives a child.
fn handles_in(change: Change) -> (Handle?, Handle?) {
  match change {
    :insert(it) => (none, it.parent)
    :move(it) => (it.handle, it.parent)
    :replace(it) => (it.handle, none)
    :remove(it) => (it.handle, none)
    :set_attribute(it) => (it.handle, none)
    :remove_attribute(it) => (it.handle, none)
    :set_text(it) => (it.handle, none)
  }
}
