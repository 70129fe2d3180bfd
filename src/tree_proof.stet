// The steps by which a tree is proved to stay one.
part of tree

// A moved element, and all that's below it, come to rank above its new parent.
spec fn Tree.ranks_after_move(self, moved: Handle, parent: Handle) -> Ranks {
  claim result.by_handle.size == @ranks.by_handle.size
  claim every it: Handle {
    result.of(it) == @ranks.of(it) + if @is_within(it, moved) { @ranks.of(parent) + 1 } else { 0 }
  }

  Ranks {
    by_handle: range_list(0, @ranks.by_handle.size).map(
      it => @ranks.of(it)
        + if 0 <= it <= @last_handle and @is_within(it, moved) { @ranks.of(parent) + 1 } else { 0 }
    ),
  }
}

spec fn Tree.ranks_after_adding(self, added: Handle, parent: Handle) -> Ranks {
  Ranks {
    by_handle: range_list(0, @ranks.by_handle.size)
      .map(it => if it == added { @ranks.of(parent) + 1 } else { @ranks.of(it) }),
  }
}

proof fn closed_has_all_within(tree: Tree, found: [Handle], top: Handle, handle: Handle) {
  require found.has(top),
    every it in found {
      every child in tree.children_of(it) { found.has(child) }
    }

  claim if tree.is_within(handle, top) { found.has(handle) }
  decreases tree.rank(handle)

  if tree.parent_of(handle) is some(parent) { closed_has_all_within(tree, found, top, parent) }
}

proof fn stays_built(before: Tree, after: Tree, handle: Handle, element: NewElement) {
  require is_built(before, handle, element),
    every it: Handle {
      if handle <= it <= before.last_handle {
        identical(after.content_of(it), before.content_of(it))
          and after.children_of(it) == before.children_of(it)
      }
    }

  claim is_built(after, handle, element)

  prove every i, child in element.children {
    is_built(after, before.children_of(handle)[i], child)
  } by {
    stays_built(before, after, before.children_of(handle)[i], child)
  }
}

proof fn closed_has_all_above(tree: Tree, found: Set<Handle>, handle: Handle, top: Handle) {
  require found.has(handle),
    every it in found {
      if tree.parent_of(it) is some(up) { found.has(up) }
    }

  claim if tree.is_within(handle, top) { found.has(top) }
  decreases tree.rank(handle)

  if tree.parent_of(handle) is some(parent) { closed_has_all_above(tree, found, parent, top) }
}

pub proof fn is_within_parent(tree: Tree, handle: Handle, top: Handle) {
  claim if tree.is_within(handle, top) and tree.parent_of(top) is some(up) {
    tree.is_within(handle, up)
  }

  decreases tree.rank(handle)

  if tree.parent_of(handle) is some(parent) { is_within_parent(tree, parent, top) }
}
