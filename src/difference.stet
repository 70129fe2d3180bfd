// What a batch did to a tree, taken as a whole. A change that the batch undid again isn't in it.
import ./changes { Change, Handle }
import ./tree { Tree }

// `changed` has the elements that are in both trees, with other content or other children.
pub data Difference { changed: List<Handle> }

pub fn Difference.of(before: Tree, after: Tree, batch: [Change]) -> Difference {
  var suspects = Set<Handle>()
  for change in batch {
    (target, new_parent) = handles_in(change)
    if new_parent is some(parent) { suspects.add(parent) }
    if target is some(handle) and before.has(handle) {
      suspects.add(handle)
      if before.at(handle).parent is some(parent) { suspects.add(parent) }
    }
  }

  changed = suspects.keys().filter(handle => {
    if not before.has(handle) or not after.has(handle) { return false }
    was = before.at(handle)
    now = after.at(handle)
    was.children != now.children or was.content != now.content
  })

  Difference { changed }
}

// Returns the element that a change acts on, and the one that it gives a child.
fn handles_in(change: Change) -> (Handle?, Handle?) {
  match change {
    :insert(it) => (none, it.parent)
    :move(it) => (it.handle, it.parent)
    :replace(it) => (it.handle, none)
    :remove(it) => (it.handle, none)
    :set_attribute(it) => (it.handle, none)
    :remove_attribute(it) => (it.handle, none)
    :set_text(it) => (it.handle, none)
  }
}
