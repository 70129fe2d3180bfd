// Why a tree that's built from a snapshot looks like the one that the snapshot was taken from.
//
// The idea is that both are made from the same nodes, and only differ in the handles that they use.
part of tree

spec fn are_handles_for(tree: Tree, nodes: [Node], handles: [Handle]) -> Bool {
  handles.size == nodes.size and every i, node in nodes {
    if tree.content_of(node.handle) is some(now) {
      handles[i] == node.handle and now.tag == node.content.tag
    } else {
      handles[i] > tree.last_handle
    }
  }
}

// The positions of a node's children, among the first `count`.
spec fn children_among(nodes: [Node], up: Int, count: Int) -> [Int] {
  claim every it in result {
    0 <= it < count and it < nodes.size and nodes[it].parent == up
  }

  claim every it in 0..nodes.size {
    if it < count and nodes[it].parent == up { result.has(it) }
  }

  decreases max(count, 0)

  if count <= 0 { return [] }
  earlier = children_among(nodes, up, count - 1)
  if nodes.get(count - 1)?.parent == up { earlier + [count - 1] } else { earlier }
}

spec fn has_handles(children: [Handle], positions: [Int], handles: [Handle]) -> Bool {
  children.size == positions.size and every i, at in positions { handles.get(at) == children[i] }
}

// Whether the tree has just the first `count` nodes, under these handles.
spec fn is_made_from(tree: Tree, nodes: [Node], handles: [Handle], count: Int) -> Bool {
  0 <= count <= nodes.size
    and handles.size == nodes.size
    and has_no_repeats(handles[..count])
    and (every it: Handle {
      if tree.has(it) {
        any at in 0..count { handles[at] == it }
      }
    })
    and every at in 0..count {
      identical(tree.content_of(handles[at]), some(nodes[at].content.value))
        and has_handles(tree.children_of(handles[at]), children_among(nodes, at, count), handles)
    }
}

spec fn adds_last_child(
  before: Tree,
  after: Tree,
  parent: Handle,
  handle: Handle,
  content: Content,
) -> Bool {
  after.last_handle == before.last_handle
    and not before.has(handle)
    and identical(after.content_of(handle), some(content))
    and after.children_of(handle).is_empty()
    and after.children_of(parent) == before.children_of(parent) + [handle]
    and every it: Handle {
      if it != handle {
        identical(after.content_of(it), before.content_of(it))
          and (it == parent or after.children_of(it) == before.children_of(it))
      }
    }
}

proof fn is_made_from_one_more(
  before: Tree,
  after: Tree,
  nodes: [Node],
  handles: [Handle],
  count: Int,
  up: Int,
) {
  require is_linked(nodes),
    is_made_from(before, nodes, handles, count),
    count < nodes.size,
    nodes[count].parent == up,
    adds_last_child(before, after, handles[up], handles[count], nodes[count].content.value)
  claim is_made_from(after, nodes, handles, count + 1)

  prove children_among(nodes, count, count + 1).is_empty()
  prove every at in 0..count { handles[at] != handles[count] }
  prove every at in 0..count {
    has_handles(after.children_of(handles[at]), children_among(nodes, at, count + 1), handles)
  }
}

proof fn shows_once(nodes: [Node], tree: Tree, a: Int, b: Int) {
  require shows(nodes, tree), 0 <= a < b < nodes.size
  claim nodes[a].handle != nodes[b].handle

  order.lists_each_once(tree, nodes[a].handle)
}

proof fn shows_each(nodes: [Node], tree: Tree, handle: Handle) {
  require shows(nodes, tree), tree.has(handle)
  claim any node in nodes { node.handle == handle }

  order.lists_each_once(tree, handle)
}

// A node whose element is one of another's children has that node as its parent.
proof fn is_child_at(nodes: [Node], tree: Tree, up: Int, slot: Int, at: Int) {
  require shows(nodes, tree),
    0 <= up < nodes.size,
    0 <= at < nodes.size,
    tree.children_of(nodes[up].handle).get(slot) == nodes[at].handle
  claim nodes[at].parent == up and nodes[at].number == slot + 1

  prove tree.parent_of(nodes[at].handle) == nodes[up].handle

  if nodes[at].parent is some(other) and other != up {
    prove tree.parent_of(nodes[at].handle) == nodes[other].handle
    shows_once(nodes, tree, min(up, other), max(up, other))
  }
}

// A snapshot has each element's children in their order.
proof fn numbers_children(nodes: [Node], tree: Tree, up: Int, count: Int) {
  require shows(nodes, tree), 0 <= up < nodes.size, 0 <= count <= nodes.size
  claim every i, at in children_among(nodes, up, count) { nodes[at].number == i + 1 }
  decreases count

  if count > 0 {
    last = count - 1
    numbers_children(nodes, tree, up, last)
    if nodes[last].parent == up {
      earlier = children_among(nodes, up, last)
      if nodes[last].previous is some(back) {
        is_child_at(nodes, tree, up, nodes[last].number - 2, back)
      }

      if earlier.get(nodes[last].number - 1) is some(twin) { shows_once(nodes, tree, twin, last) }

      // Its previous sibling is among those, and none of them has its number, so it comes next.
      prove earlier.size == nodes[last].number - 1
    }
  }
}

proof fn shows_children(nodes: [Node], tree: Tree, up: Int) {
  require shows(nodes, tree), 0 <= up < nodes.size

  spec children = tree.children_of(nodes[up].handle)
  spec positions = children_among(nodes, up, nodes.size)
  claim children.size == positions.size
  claim every i, at in positions { up < at and children.get(i) == nodes[at].handle }

  numbers_children(nodes, tree, up, nodes.size)
  prove every i, at in positions { up < at and children.get(i) == nodes[at].handle }

  if children.get(positions.size) is some(missed) {
    shows_each(nodes, tree, missed)
    prove every at in 0..nodes.size { nodes[at].handle != missed } by {
      if nodes[at].handle == missed { is_child_at(nodes, tree, up, positions.size, at) }
    }
  }
}

proof fn puts_all_back(restore: Restore, nodes: [Node], handles: [Handle], up: Int) {
  require shows(nodes, restore.saved),
    are_handles_for(restore.before, nodes, handles),
    is_made_from(restore.after, nodes, handles, nodes.size),
    0 <= up < nodes.size
  claim restore.puts_back(nodes[up].handle, handles[up])
  decreases nodes.size - up

  shows_children(nodes, restore.saved, up)
  positions = children_among(nodes, up, nodes.size)
  prove has_handles(restore.after.children_of(handles[up]), positions, handles)
  prove every i, child in restore.saved.children_of(nodes[up].handle) {
    restore.puts_back(child, restore.after.children_of(handles[up])[i])
  } by {
    puts_all_back(restore, nodes, handles, positions[i])
  }
}
