// Builds a tree again from a saved version's snapshot.
part of tree

// Returns the tree that `nodes` were taken from, with the handles that its elements have from now
// on. It's built afresh from the top down, so nothing that has happened since can get in the way.
pub fn Tree.restored(self, nodes: [Node]) -> Tree {
  require nodes[0].handle == root
  proved require is_linked(nodes)
  claim revives_nothing(self, result) and keeps_tags(self, result)
  claim every saved: Tree {
    if shows(nodes, saved) {
      Restore { saved, before: self, after: result }.puts_back(root, root)
    }
  }

  (handles, last_handle) = @handles_for(nodes)
  var tree = bare_tree(nodes[0].content, last_handle)
  for position in 1..nodes.size {
    invariant tree.last_handle == last_handle and is_made_from(tree, nodes, handles, position)

    spec earlier = tree
    up = nodes[position].parent else panic("only the root has no parent")
    add_last_child(edit tree, handles[up], handles[position], nodes[position].content)
    proof is_made_from_one_more(earlier, tree, nodes, handles, position, up)
  }

  prove every saved: Tree {
    if shows(nodes, saved) {
      Restore { saved, before: self, after: tree }.puts_back(root, root)
    }
  } by {
    puts_all_back(Restore { saved, before: self, after: tree }, nodes, handles, 0)
  }

  tree
}

// Returns a handle for each node, and the last that has then been given out. A removed element's
// handle is never used again, so one that's in the page now has been there ever since the save.
fn Tree.handles_for(self, nodes: [Node]) -> (List<Handle>, Handle) {
  claim result.1 >= @last_handle and are_handles_for(self, nodes, result.0)

  var handles = List<Handle>(), last_handle = @last_handle
  for node in nodes {
    if @has(node.handle) {
      if @at(node.handle).content.tag != node.content.tag { panic("an element keeps its tag") }
      handles.push(node.handle)
    } else {
      last_handle += 1
      handles.push(last_handle)
    }
  }

  (handles, last_handle)
}

// Only for a tree that's still being built, since the handle isn't a new one.
fn add_last_child(edit tree: Tree, parent: Handle, handle: Handle, take content: Frozen<Content>) {
  require root < handle <= tree.last_handle, not tree.has(handle)
  claim adds_last_child(old tree, tree, parent, handle, content.value)

  spec ranks = tree.ranks_after_adding(handle, parent)
  tree.elements.attach(parent, tree.at(parent).children.size, handle)
  tree.elements.add(handle, content, parent)
  tree.ranks = proof_only(ranks)
}
