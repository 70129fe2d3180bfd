// Which changes a page accepts, and what each one does, or a restore. tree.stet is proved to agree
// with this.
import ./changes { Change, Handle, Move, NewElement }
import ./content { Content, is_name, is_valid_content }
import ./tree { Tree, root }

// The tree as it is before a batch, and after each of its changes.
pub spec data History { trees: List<Tree> }

pub spec fn History.follows(self, before: Tree, batch: [Change], after: Tree) -> Bool {
  @trees.size == batch.size + 1
    and identical(@trees[0], before)
    and identical(@trees[batch.size], after)
    and every i, change in batch {
      is_allowed(@trees[i], change) and does(@trees[i], change, @trees[i + 1])
    }
}

// Whether making the batch's changes, one after another, turns `before` into `after`.
pub spec fn leads_to(before: Tree, batch: [Change], after: Tree) -> Bool {
  any history: History { history.follows(before, batch, after) }
}

// Whether the batch can be made up to the change at `index`, which then can't.
pub spec fn stops_at(before: Tree, batch: [Change], index: Int) -> Bool {
  0 <= index < batch.size and any middle: Tree {
    leads_to(before, batch[..index], middle)
      and not (is_allowed(middle, batch[index]) and has_room(middle, batch[index]))
  }
}

pub spec fn is_allowed(tree: Tree, change: Change) -> Bool {
  match change {
    :insert(it) => is_place(tree, it.parent, it.before) and is_valid(it.element)
    :replace(it) => is_below_root(tree, it.handle) and is_valid(it.element)
    :remove(it) => is_below_root(tree, it.handle)
    :move(it) => is_below_root(tree, it.handle)
      and is_place(tree, it.parent, it.before)
      and not tree.is_within(it.parent, it.handle)
    :set_attribute(it) =>
      is_name(it.name) and tree.content_of(it.handle) is some(was) and was.has_room_for(it.name)
    :remove_attribute(it) => is_name(it.name) and tree.has(it.handle)
    :set_text(it) => tree.has(it.handle)
  }
}

// This doesn't count the room that a replacement frees, which is only tested.
pub spec fn has_room(tree: Tree, change: Change) -> Bool {
  match change {
    :insert(it) => tree.size() + element_count(it.element) <= 100_000
    :replace(it) => tree.size() + element_count(it.element) <= 100_000
    else => true
  }
}

pub spec fn is_below_root(tree: Tree, handle: Handle) -> Bool {
  tree.has(handle) and handle != root
}

pub spec fn is_place(tree: Tree, parent: Handle, before: Handle?) -> Bool {
  tree.has(parent)
    and if before is some(sibling) { tree.parent_of(sibling) == parent } else { true }
}

pub spec fn is_valid(element: NewElement) -> Bool {
  is_valid_content(element.tag, element.attributes)
    and every child in element.children { is_valid(child) }
}

pub spec fn element_count(element: NewElement) -> Int {
  claim result >= 1

  1 + element.children.sum(child => element_count(child))
}

pub spec fn does(before: Tree, change: Change, after: Tree) -> Bool {
  opaque

  match change {
    :insert(it) => inserts(
      before,
      after,
      it.element,
      it.parent,
      slot_in(before.children_of(it.parent), it.before),
    )
    :replace(it) => before.parent_of(it.handle) is some(parent) and any middle: Tree {
      removes(before, middle, it.handle)
        and inserts(
          middle,
          after,
          it.element,
          parent,
          slot_in(before.children_of(parent), it.handle),
        )
    }
    :remove(it) => removes(before, after, it.handle)
    :move(it) => moves(before, after, it)
    :set_attribute(it) => edits(before, after, it.handle)
      and before.content_of(it.handle) is some(was)
      and after.content_of(it.handle) is some(now)
      and now.is_with(was, it.name, it.value)
    :remove_attribute(it) => edits(before, after, it.handle)
      and before.content_of(it.handle) is some(was)
      and after.content_of(it.handle) is some(now)
      and now.is_with(was, it.name, none)
    :set_text(it) => edits(before, after, it.handle)
      and before.content_of(it.handle) is some(was)
      and after.content_of(it.handle) is some(now)
      and now.tag == was.tag
      and now.attributes == was.attributes
      and now.text == it.text
  }
}

// The index for a child that goes in front of `before`, or else last.
pub spec fn slot_in(children: [Handle], before: Handle?) -> Int {
  claim 0 <= result <= children.size

  sibling = before else return children.size
  children.find(sibling) else children.size
}

pub spec fn with_child(children: [Handle], slot: Int, child: Int) -> [Int] {
  if 0 <= slot <= children.size { children[..slot] + [child] + children[slot..] } else { children }
}

pub spec fn without_child(children: [Handle], child: Handle) -> [Handle] {
  slot = children.find(child) else return children
  children.without(slot)
}

pub spec fn inserts(
  before: Tree,
  after: Tree,
  element: NewElement,
  parent: Handle,
  slot: Int,
) -> Bool {
  first = before.last_handle + 1
  after.last_handle == before.last_handle + element_count(element)
    and is_built(after, first, element)
    and after.children_of(parent) == with_child(before.children_of(parent), slot, first)
    and every it: Handle {
      if it < first {
        identical(after.content_of(it), before.content_of(it))
          and after.parent_of(it) == before.parent_of(it)
          and (it == parent or after.children_of(it) == before.children_of(it))
      }
    }
}

// Whether the tree has just this element at `handle`, with its descendants numbered in page order.
pub spec fn is_built(tree: Tree, handle: Handle, element: NewElement) -> Bool {
  children = tree.children_of(handle)
  tree.content_of(handle) is some(content)
    and content.is_made_of(element.tag, element.attributes, element.text)
    and children.size == element.children.size
    and every i, child in element.children {
      children[i] == handle + 1 + element.children[..i].sum(it => element_count(it))
        and is_built(tree, children[i], child)
    }
}

// All that's within the element goes, and nothing else does.
pub spec fn removes(before: Tree, after: Tree, handle: Handle) -> Bool {
  after.last_handle == before.last_handle and every it: Handle {
    if before.is_within(it, handle) {
      not after.has(it)
    } else {
      identical(after.content_of(it), before.content_of(it))
        and after.parent_of(it) == before.parent_of(it)
        and after.children_of(it) == without_child(before.children_of(it), handle)
    }
  }
}

// An element that's moved in front of itself stays where it is.
pub spec fn moves(before: Tree, after: Tree, move: Move) -> Bool {
  Move { handle, parent, before: next } = move
  after.last_handle == before.last_handle and every it: Handle {
    others = without_child(before.children_of(it), handle)
    slot = if next == handle {
      slot_in(before.children_of(it), handle)
    } else {
      slot_in(others, next)
    }

    identical(after.content_of(it), before.content_of(it))
      and after.parent_of(it) == (if it == handle { parent } else { before.parent_of(it) })
      and after.children_of(it)
        == if it == parent { with_child(others, slot, handle) } else { others }
  }
}

// Whether nothing differs but this element's content.
pub spec fn edits(before: Tree, after: Tree, handle: Handle) -> Bool {
  after.last_handle == before.last_handle and every it: Handle {
    (it == handle or identical(after.content_of(it), before.content_of(it)))
      and after.parent_of(it) == before.parent_of(it)
      and after.children_of(it) == before.children_of(it)
  }
}

// A restore, by the tree that was saved and those on both sides of the restore.
pub spec data Restore { saved: Tree, before: Tree, after: Tree }

// Whether the element that was saved as `was` is back as `now`, with the same content, and with its
// children back in the same order. It keeps its handle if it stayed, and otherwise has a new one.
pub spec fn Restore.puts_back(self, was: Handle, now: Handle) -> Bool {
  decreases @saved.height(was)

  children = @after.children_of(now)
  identical(@after.content_of(now), @saved.content_of(was))
    and (if @before.has(was) { now == was } else { now > @before.last_handle })
    and children.size == @saved.children_of(was).size
    and every i, child in @saved.children_of(was) { @puts_back(child, children[i]) }
}

pub spec fn keeps_tags(before: Tree, after: Tree) -> Bool {
  every it: Handle {
    if before.content_of(it) is some(was) and after.content_of(it) is some(now) {
      was.tag == now.tag
    }
  }
}
