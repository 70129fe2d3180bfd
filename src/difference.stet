// What a batch or a restore did to a tree, taken as a whole.
part difference_proof

import ./changes { Change, Handle }
import ./meaning {
  History, does, is_allowed, keeps_tags, leads_to, slot_in, with_child, without_child,
}
import ./order
import ./tree { Tree, revives_nothing, root }

pub data Difference {
  // The elements that are in both trees, with other content or other children. A change that the
  // batch undid again doesn't count.
  changed: List<Handle>,
  // Those, and their ancestors in the new tree.
  disturbed: Set<Handle>,
  // The elements that are only in the old tree.
  removed: List<Handle>,
  // The elements that are only in the new tree, or that may have moved, alone or with an ancestor.
  arrived: Set<Handle>,
}

// Whether an element is in both trees, with other content or other children.
pub spec fn differs(before: Tree, after: Tree, handle: Handle) -> Bool {
  before.content_of(handle) is some(was)
    and after.content_of(handle) is some(now)
    and (was != now or before.children_of(handle) != after.children_of(handle))
}

// Whether something has changed in or below an element.
pub spec fn is_disturbed(before: Tree, after: Tree, handle: Handle) -> Bool {
  any it: Handle { differs(before, after, it) and after.is_within(it, handle) }
}

// Those of the handles that are in both trees, and haven't arrived.
pub spec fn unmoved(
  handles: [Handle],
  before: Tree,
  after: Tree,
  arrived: Set<Handle>,
) -> [Handle] {
  handles.filter(it => before.has(it) and after.has(it) and not arrived.has(it))
}

// Whether this leaves out nothing in which the two trees differ.
pub spec fn Difference.covers(self, before: Tree, after: Tree) -> Bool {
  (every it: Handle { @changed.has(it) == differs(before, after, it) })
    and (every it: Handle { @disturbed.has(it) == is_disturbed(before, after, it) })
    and (every it: Handle {
      if before.has(it) and not after.has(it) { @removed.has(it) }
    })
    and (every it: Handle {
      if after.has(it) and not @arrived.has(it) {
        before.has(it) and before.parent_of(it) == after.parent_of(it)
      }
    })
    and (every it: Handle {
      if after.parent_of(it) is some(up) and @arrived.has(up) { @arrived.has(it) }
    })
    and (every it: Handle {
      if before.content_of(it) is some(was) and after.content_of(it) is some(now) {
        was.tag == now.tag
      }
    })
    and every it: Handle {
      if before.has(it) and after.has(it) {
        unmoved(before.children_of(it), before, after, @arrived)
          == unmoved(after.children_of(it), before, after, @arrived)
      }
    }
}

pub fn Difference.of(before: Tree, after: Tree, batch: [Change]) -> Difference {
  proved require leads_to(before, batch, after)
  claim result.covers(before, after)

  proof batch_spares(before, batch, after)
  changed = changed_elements(before, after, batch)
  arrived = arrived_elements(before, after, batch)
  prove every it: Handle {
    if before.has(it) and after.has(it) {
      unmoved(before.children_of(it), before, after, arrived)
        == unmoved(after.children_of(it), before, after, arrived)
    }
  } by {
    batch_keeps_order(before, batch, after, arrived, it)
  }

  Difference {
    changed,
    disturbed: after.with_ancestors(changed),
    removed: removed_elements(before, after, batch.filter_map(change => handles_in(change).0)),
    arrived,
  }
}

// A restore has no changes to say where to look, so this compares every element.
pub fn Difference.between(before: Tree, after: Tree) -> Difference {
  proved require keeps_tags(before, after)
  claim result.covers(before, after)

  all = after.subtree(root)
  prove every it: Handle { all.has(it) == after.has(it) } by { order.is_within_root(after, it) }
  changed = differing(before, after, all)
  arrived = with_descendants(after, changed.flat_map(it => arrived_children(before, after, it)))
  prove every it: Handle {
    if differs(before, after, it) { has_arrivals(before, after, it, arrived) }
  }

  prove every it: Handle {
    if after.has(it) and not arrived.has(it) {
      before.has(it) and before.parent_of(it) == after.parent_of(it)
    }
  } by {
    has_stayed(before, after, arrived, it)
  }

  prove every it: Handle {
    if before.has(it) and after.has(it) {
      unmoved(before.children_of(it), before, after, arrived)
        == unmoved(after.children_of(it), before, after, arrived)
    }
  } by {
    others_keep_order(before, after, arrived, it)
  }

  children = changed.flat_map(it => copy before.at(it).children)
  prove every it: Handle {
    if is_taken_out(before, after, it) { children.has(it) }
  } by {
    if before.parent_of(it) is some(up) and is_taken_out(before, after, it) {
      prove before.children_of(up).has(it) and not after.children_of(up).has(it)
      prove changed.has(up)
    }
  }

  Difference {
    changed,
    disturbed: after.with_ancestors(changed),
    removed: removed_elements(before, after, children),
    arrived,
  }
}

fn changed_elements(before: Tree, after: Tree, batch: [Change]) -> List<Handle> {
  proved require spares(before, batch, after)
  claim every it: Handle { result.has(it) == differs(before, after, it) }

  var suspects = Set<Handle>()
  for done, change in batch {
    invariant every earlier in batch[..done] {
      every it: Handle {
        if is_named(before, earlier, it) { suspects.has(it) }
      }
    }

    (target, new_parent) = handles_in(change)
    if new_parent is some(parent) { suspects.add(parent) }
    if target is some(handle) and before.has(handle) {
      suspects.add(handle)
      if before.at(handle).parent is some(parent) { suspects.add(parent) }
    }
  }

  prove every it: Handle {
    if differs(before, after, it) {
      any change in batch { is_named(before, change, it) }
    }
  }

  prove every it: Handle {
    if differs(before, after, it) { suspects.has(it) }
  }

  differing(before, after, suspects.keys())
}

fn differing(before: Tree, after: Tree, suspects: [Handle]) -> List<Handle> {
  claim every it: Handle {
    result.has(it) == (suspects.has(it) and differs(before, after, it))
  }

  suspects.filter(handle => {
    if not before.has(handle) or not after.has(handle) { return false }
    was = before.at(handle)
    now = after.at(handle)
    was.children != now.children or was.content != now.content
  })
}

// Returns those of `suspects` that have gone, and all that has gone from below them.
fn removed_elements(before: Tree, after: Tree, suspects: [Handle]) -> List<Handle> {
  proved require every it: Handle {
    if is_taken_out(before, after, it) { suspects.has(it) }
  }

  claim every it: Handle {
    if before.has(it) and not after.has(it) { result.has(it) }
  } by {
    all_gone_are_found(before, after, result, it)
  }

  var removed = Set<Handle>(), pending = copy suspects
  while pending.pop() is some(handle) {
    invariant every it: Handle {
      if before.parent_of(it) is some(up)
          and not after.has(it)
          and (after.has(up) or removed.has(up)) {
        removed.has(it) or pending.has(it)
      }
    }

    if before.has(handle) and not after.has(handle) and removed.add(handle) {
      pending.extend(before.at(handle).children)
    }
  }

  removed.keys()
}

fn arrived_elements(before: Tree, after: Tree, batch: [Change]) -> Set<Handle> {
  claim every it: Handle {
    if is_new_or_moved(before, after, batch, it) { result.has(it) }
  }

  claim every it: Handle {
    if after.parent_of(it) is some(up) and result.has(up) { result.has(it) }
  }

  var tops = after.handles_since(before)
  for done, change in batch {
    invariant every it: Handle {
      if is_new_or_moved(before, after, batch[..done], it) { tops.has(it) }
    }

    if change is :move(move) { tops.push(move.handle) }
  }

  with_descendants(after, tops)
}

// The children that are new to a parent. If the others have changed their order, any of them may be
// one that moved, so they all count.
fn arrived_children(before: Tree, after: Tree, parent: Handle) -> List<Handle> {
  claim every it in after.children_of(parent) {
    result.has(it) or (before.parent_of(it) == parent and keeps_order(before, after, parent))
  }

  was = before.at(parent).children
  now = after.at(parent).children
  proof filter_same(was, it => after.is_child(it, parent), it => after.parent_of(it) == parent)
  proof filter_same(now, it => before.is_child(it, parent), it => before.parent_of(it) == parent)
  if was.filter(it => after.is_child(it, parent)) != now.filter(it => before.is_child(it, parent)) {
    return now
  }

  now.filter(it => not before.is_child(it, parent))
}

// Returns those of `tops` that are in the tree, and all that's below them.
fn with_descendants(tree: Tree, tops: [Handle]) -> Set<Handle> {
  claim every it: Handle {
    if tree.has(it) and tops.has(it) { result.has(it) }
  }

  claim every it: Handle {
    if tree.parent_of(it) is some(up) and result.has(up) { result.has(it) }
  }

  var found = Set<Handle>(), pending = copy tops
  while pending.pop() is some(handle) {
    invariant every it: Handle {
      if (tree.has(it) and tops.has(it)) or (tree.parent_of(it) is some(up) and found.has(up)) {
        found.has(it) or pending.has(it)
      }
    }

    if tree.has(handle) and found.add(handle) { pending.extend(tree.at(handle).children) }
  }

  found
}

// Returns the element that a change acts on, and the one that it gives a child.
fn handles_in(change: Change) -> (Handle?, Handle?) {
  match change {
    :insert(it) => (none, it.parent)
    :move(it) => (it.handle, it.parent)
    :replace(it) => (it.handle, none)
    :remove(it) => (it.handle, none)
    :set_attribute(it) => (it.handle, none)
    :remove_attribute(it) => (it.handle, none)
    :set_text(it) => (it.handle, none)
  }
}
