// Why looking near the handles that a batch names is enough to find all that it did, and why
// comparing each element's children finds all that a restore moved.
part of difference

// Whether a change names this element, or one of its children.
spec fn is_named(tree: Tree, change: Change, handle: Handle) -> Bool {
  (target, new_parent) = handles_in(change)
  new_parent == handle
    or (target is some(it) and tree.has(it) and (it == handle or tree.parent_of(it) == handle))
}

spec fn is_moved(change: Change, handle: Handle) -> Bool {
  change is :move(it) and it.handle == handle
}

spec fn is_new_or_moved(before: Tree, after: Tree, batch: [Change], handle: Handle) -> Bool {
  after.has(handle)
    and (handle > before.last_handle or any change in batch { is_moved(change, handle) })
}

// Whether an element has gone, though its parent hasn't.
spec fn is_taken_out(before: Tree, after: Tree, handle: Handle) -> Bool {
  before.parent_of(handle) is some(up) and after.has(up) and not after.has(handle)
}

// What a batch leaves alone.
spec fn spares(before: Tree, batch: [Change], after: Tree) -> Bool {
  revives_nothing(before, after)
    and (every it: Handle {
      if is_taken_out(before, after, it) {
        any change in batch { handles_in(change).0 == it }
      }
    })
    and every it: Handle {
      if before.content_of(it) is some(was) and after.content_of(it) is some(now) {
        was.tag == now.tag
          and (before.parent_of(it) == after.parent_of(it)
            or any change in batch { is_moved(change, it) })
          and ((identical(was, now) and before.children_of(it) == after.children_of(it))
            or any change in batch { is_named(before, change, it) })
      }
    }
}

proof fn change_spares(before: Tree, change: Change, after: Tree) {
  require is_allowed(before, change), does(before, change, after)
  claim revives_nothing(before, after)
  claim every it: Handle {
    if is_taken_out(before, after, it) { handles_in(change).0 == it }
  } by {
    cases change
  }

  claim every it: Handle {
    if before.content_of(it) is some(was) and after.content_of(it) is some(now) {
      was.tag == now.tag
        and (before.parent_of(it) == after.parent_of(it) or is_moved(change, it))
        and ((identical(was, now) and before.children_of(it) == after.children_of(it))
          or is_named(before, change, it))
    }
  } by {
    cases change
  }

  unfold does(before, change, after)
}

proof fn history_spares(history: History, before: Tree, batch: [Change], after: Tree) {
  require history.follows(before, batch, after)
  claim spares(before, batch, after)
  decreases batch.size

  if batch.size > 0 {
    last = batch.size - 1
    middle = history.trees[last]
    history_spares(History { trees: history.trees[..batch.size] }, before, batch[..last], middle)
    change_spares(middle, batch[last], after)
    prove every it: Handle {
      if before.has(it) and middle.has(it) and is_named(middle, batch[last], it) {
        any change in batch { is_named(before, change, it) }
      }
    }
  }
}

spec fn among(handles: [Handle], kept: [Handle]) -> [Handle] { handles.filter(it => kept.has(it)) }

proof fn change_keeps_order(
  before: Tree,
  change: Change,
  after: Tree,
  parent: Handle,
  kept: [Handle],
) {
  require is_allowed(before, change),
    does(before, change, after),
    before.has(parent),
    after.has(parent),
    every it in kept {
      before.has(it) and after.has(it) and not is_moved(change, it)
    }

  claim among(before.children_of(parent), kept) == among(after.children_of(parent), kept)

  unfold does(before, change, after)
  children = before.children_of(parent)
  match change {
    :insert(it) => adds_none(children, slot_in(children, it.before), before.last_handle + 1, kept)
    :replace(it) => {
      drops_none(children, it.handle, kept)
      adds_none(
        without_child(children, it.handle),
        slot_in(children, it.handle),
        before.last_handle + 1,
        kept,
      )
    }
    :move(it) => {
      others = without_child(children, it.handle)
      adds_none(others, slot_in(children, it.handle), it.handle, kept)
      adds_none(others, slot_in(others, it.before), it.handle, kept)
    }
    else => {}
  }
}

proof fn adds_none(children: [Handle], slot: Int, child: Int, kept: [Handle]) {
  require not kept.has(child)
  claim among(with_child(children, slot, child), kept) == among(children, kept)
}

proof fn drops_none(children: [Handle], child: Handle, kept: [Handle]) {
  require not kept.has(child)
  claim among(without_child(children, child), kept) == among(children, kept)
}

proof fn history_keeps_order(
  history: History,
  before: Tree,
  batch: [Change],
  after: Tree,
  parent: Handle,
  kept: [Handle],
) {
  require history.follows(before, batch, after),
    before.has(parent),
    after.has(parent),
    every it in kept {
      before.has(it) and after.has(it) and every change in batch { not is_moved(change, it) }
    }

  claim among(before.children_of(parent), kept) == among(after.children_of(parent), kept)
  decreases batch.size

  if batch.size > 0 {
    last = batch.size - 1
    middle = history.trees[last]
    shorter = History { trees: history.trees[..batch.size] }
    history_spares(shorter, before, batch[..last], middle)
    change_spares(middle, batch[last], after)
    history_keeps_order(shorter, before, batch[..last], middle, parent, kept)
    change_keeps_order(middle, batch[last], after, parent, kept)
  }
}

proof fn batch_spares(before: Tree, batch: [Change], after: Tree) {
  require leads_to(before, batch, after)
  claim spares(before, batch, after)

  prove every history: History {
    if history.follows(before, batch, after) { spares(before, batch, after) }
  } by {
    history_spares(history, before, batch, after)
  }
}

proof fn batch_keeps_order(
  before: Tree,
  batch: [Change],
  after: Tree,
  arrived: Set<Handle>,
  parent: Handle,
) {
  require leads_to(before, batch, after),
    before.has(parent),
    after.has(parent),
    every change in batch {
      if change is :move(it) and after.has(it.handle) { arrived.has(it.handle) }
    }

  claim unmoved(before.children_of(parent), before, after, arrived)
    == unmoved(after.children_of(parent), before, after, arrived)

  kept = unmoved(before.children_of(parent) + after.children_of(parent), before, after, arrived)
  prove every history: History {
    if history.follows(before, batch, after) {
      among(before.children_of(parent), kept) == among(after.children_of(parent), kept)
    }
  } by {
    history_keeps_order(history, before, batch, after, parent, kept)
  }

  prove among(before.children_of(parent), kept)
    == unmoved(before.children_of(parent), before, after, arrived)
  prove among(after.children_of(parent), kept)
    == unmoved(after.children_of(parent), before, after, arrived)
}

proof fn all_gone_are_found(before: Tree, after: Tree, removed: [Handle], handle: Handle) {
  require every it: Handle {
    if before.parent_of(it) is some(up)
        and not after.has(it)
        and (after.has(up) or removed.has(up)) {
      removed.has(it)
    }
  }

  claim if before.has(handle) and not after.has(handle) { removed.has(handle) }
  decreases before.rank(handle)

  if before.parent_of(handle) is some(parent) { all_gone_are_found(before, after, removed, parent) }
}

// Whether the children that an element has in both trees are in the same order.
spec fn keeps_order(before: Tree, after: Tree, parent: Handle) -> Bool {
  before.children_of(parent).filter(it => after.parent_of(it) == parent)
    == after.children_of(parent).filter(it => before.parent_of(it) == parent)
}

spec fn has_arrivals(before: Tree, after: Tree, parent: Handle, arrived: Set<Handle>) -> Bool {
  every it in after.children_of(parent) {
    arrived.has(it) or (before.parent_of(it) == parent and keeps_order(before, after, parent))
  }
}

proof fn has_stayed(before: Tree, after: Tree, arrived: Set<Handle>, handle: Handle) {
  require every it: Handle {
    if differs(before, after, it) { has_arrivals(before, after, it, arrived) }
  },
    every it: Handle {
      if after.parent_of(it) is some(up) and arrived.has(up) { arrived.has(it) }
    }

  claim if after.has(handle) and not arrived.has(handle) {
    before.has(handle) and before.parent_of(handle) == after.parent_of(handle)
  }

  decreases after.rank(handle)

  if after.parent_of(handle) is some(parent) {
    has_stayed(before, after, arrived, parent)
    prove after.children_of(parent).has(handle)
  }
}

proof fn others_keep_order(before: Tree, after: Tree, arrived: Set<Handle>, parent: Handle) {
  require before.has(parent),
    after.has(parent),
    if differs(before, after, parent) {
      has_arrivals(before, after, parent, arrived)
    } else {
      true
    },
    every it: Handle {
      if after.has(it) and not arrived.has(it) { before.parent_of(it) == after.parent_of(it) }
    }

  spec was = before.children_of(parent)
  spec now = after.children_of(parent)
  claim unmoved(was, before, after, arrived) == unmoved(now, before, after, arrived)

  if was != now {
    if keeps_order(before, after, parent) {
      keeps_unmoved(was, before, after, arrived, after, parent)
      keeps_unmoved(now, before, after, arrived, before, parent)
    } else {
      prove every it in now { arrived.has(it) }
      prove every it in was { arrived.has(it) or not after.has(it) }
      prove unmoved(was, before, after, arrived).is_empty()
    }
  }
}

proof fn keeps_unmoved(
  handles: [Handle],
  before: Tree,
  after: Tree,
  arrived: Set<Handle>,
  tree: Tree,
  parent: Handle,
) {
  require every it in handles {
    if after.has(it) and not arrived.has(it) { tree.parent_of(it) == parent }
  }

  claim unmoved(handles, before, after, arrived)
    == unmoved(handles.filter(it => tree.parent_of(it) == parent), before, after, arrived)
}
