// What page order is, for claims.
import ./changes { Handle }
import ./tree { Tree, is_same, root }

// An element comes first, and then each of its children in turn, with all that's below that child.
pub spec fn page_order(tree: Tree, top: Handle) -> [Handle] {
  claim every it in result { it == top or 1 <= it <= tree.last_handle }
  decreases (tree.height(top), tree.children_of(top).size + 1)

  [top] + order_from(tree, top, 0)
}

// The same for an element's children, from the one at `slot` on.
pub spec fn order_from(tree: Tree, parent: Handle, slot: Int) -> [Handle] {
  claim every it in result { 1 <= it <= tree.last_handle }
  decreases (tree.height(parent), max(tree.children_of(parent).size - max(slot, 0), 0))

  child = tree.children_of(parent).get(slot) else return []
  page_order(tree, child) + order_from(tree, parent, slot + 1)
}

// It has each of the page's elements just once, and nothing else.
pub proof fn lists_each_once(tree: Tree, handle: Handle) {
  claim page_order(tree, root).count_of(handle) == if tree.has(handle) { 1 } else { 0 }

  counts_those_within(tree, root, handle)
  is_within_root(tree, handle)
}

pub proof fn is_within_root(tree: Tree, handle: Handle) {
  claim tree.is_within(handle, root) == tree.has(handle)
  decreases tree.rank(handle)

  if tree.parent_of(handle) is some(parent) { is_within_root(tree, parent) }
}

pub proof fn counts_those_within(tree: Tree, top: Handle, handle: Handle) {
  require tree.has(top)
  claim page_order(tree, top).count_of(handle) == if tree.is_within(handle, top) { 1 } else { 0 }
  decreases (tree.height(top), tree.children_of(top).size + 1)

  counts_below(tree, top, 0, handle)
  unfold page_order(tree, top)
}

proof fn counts_below(tree: Tree, top: Handle, slot: Int, handle: Handle) {
  require 0 <= slot <= tree.children_of(top).size
  claim order_from(tree, top, slot).count_of(handle)
    == if branch_to(tree, top, handle) is some(child) and tree.children_of(top)[slot..].has(child) {
      1
    } else {
      0
    }

  decreases (tree.height(top), tree.children_of(top).size - slot)

  if tree.children_of(top).get(slot) is some(child) {
    counts_below(tree, top, slot + 1, handle)
    counts_those_within(tree, child, handle)
    has_one_branch(tree, top, child, handle)
  }
}

// The child of `top` that an element is within.
spec fn branch_to(tree: Tree, top: Handle, handle: Handle) -> Handle? {
  claim (result is not none) == (tree.is_within(handle, top) and handle != top)
  claim if result is some(child) { tree.parent_of(child) == top }
  decreases tree.rank(handle)

  parent = tree.parent_of(handle) else return none
  if parent == top { handle } else { branch_to(tree, top, parent) }
}

proof fn has_one_branch(tree: Tree, top: Handle, child: Handle, handle: Handle) {
  require tree.parent_of(child) == top
  claim tree.is_within(handle, child) == (branch_to(tree, top, handle) == child)
  decreases tree.rank(handle)

  if tree.parent_of(handle) is some(parent) { has_one_branch(tree, top, child, parent) }
}

pub proof fn same_order(a: Tree, b: Tree, parent: Handle, slot: Int) {
  require is_same(a, b), slot >= 0
  claim order_from(a, parent, slot) == order_from(b, parent, slot)
  decreases (a.height(parent), max(a.children_of(parent).size - slot, 0))

  if a.children_of(parent).get(slot) is some(child) {
    same_order(a, b, child, 0)
    same_order(a, b, parent, slot + 1)
  }
}
