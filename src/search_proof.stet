// Why searching a tree's snapshot finds what searching the tree itself would.
part of search

proof fn finds_what_is_in_tree(nodes: [Node], tree: Tree, selector: Selector, positions: [Size]) {
  require shows(nodes, tree),
    every it: Size { positions.has(it) == selects(nodes, selector, it) },
    every i in 1..positions.size { positions[i - 1] < positions[i] }
  claim positions.map(it => nodes[it].handle) == fresh.found(tree, selector)

  prove every it in 0..nodes.size {
    selects(nodes, selector, it) == fresh.selects(tree, selector, nodes[it].handle)
  } by {
    prove every chain in selector.chains {
      matches(nodes, chain, chain.size - 1, it)
        == fresh.matches(tree, chain, chain.size - 1, nodes[it].handle)
    } by {
      matches_alike(nodes, tree, chain, chain.size - 1, it)
    }
  }

  picks_in_order(nodes, tree, selector, positions)
}

proof fn picks_in_order(nodes: [Node], tree: Tree, selector: Selector, positions: [Size]) {
  require every j in 0..positions.size {
    positions[j] < nodes.size and every i in 0..j { positions[i] < positions[j] }
  },
    every it in 0..nodes.size {
      positions.has(it) == fresh.selects(tree, selector, nodes[it].handle)
    }

  claim positions.map(it => nodes[it].handle)
    == nodes.map(node => node.handle).filter(handle => fresh.selects(tree, selector, handle))
  decreases nodes.size

  if nodes.size > 0 {
    last = nodes.size - 1
    rest = if positions.has(last) { positions[..positions.size - 1] } else { positions }
    picks_in_order(nodes[..last], tree, selector, rest)
  }
}

proof fn matches_alike(nodes: [Node], tree: Tree, chain: [Step], at: Int, position: Int) {
  require shows(nodes, tree), 0 <= position < nodes.size

  spec handle = nodes[position].handle
  claim follows(nodes, chain, at, position) == fresh.follows(tree, chain, at, handle)
  claim matches(nodes, chain, at, position) == fresh.matches(tree, chain, at, handle)

  decreases position

  if 0 <= at < chain.size {
    fits_alike(nodes, tree, chain[at], position)
    is_placed_alike(nodes, tree, position)
    if nodes[position].neighbor(chain[at].relation.is_sibling) is some(other) {
      matches_alike(nodes, tree, chain, at - 1, other)
      matches_alike(nodes, tree, chain, at, other)
    }
  }
}

proof fn is_placed_alike(nodes: [Node], tree: Tree, position: Int) {
  require is_placed(nodes, position, tree)

  spec node = nodes[position]
  claim node.number == fresh.slot_of(tree, node.handle) + 1
  claim node.number_from_end
    == fresh.family(tree, node.handle).size - fresh.slot_of(tree, node.handle)
  claim fresh.neighbor(tree, node.handle, false)
    == if node.parent is some(up) { nodes[up].handle } else { none }
  claim fresh.neighbor(tree, node.handle, true)
    == if node.previous is some(back) { nodes[back].handle } else { none }
}

proof fn fits_alike(nodes: [Node], tree: Tree, step: Step, position: Int) {
  require shows(nodes, tree), 0 <= position < nodes.size

  spec handle = nodes[position].handle
  claim fits(nodes, position, step) == fresh.fits(tree, handle, step)

  prove every test in step.tests {
    passes(nodes, position, test) == fresh.passes(tree, handle, test)
  } by {
    passes_alike(nodes, tree, test, position)
  }
}

proof fn passes_alike(nodes: [Node], tree: Tree, test: Test, position: Int) {
  require shows(nodes, tree), 0 <= position < nodes.size

  spec handle = nodes[position].handle
  claim passes(nodes, position, test) == fresh.passes(tree, handle, test)

  prove is_placed(nodes, position, tree) and spans(nodes[position], position, tree)
  match test {
    :empty => {}
    :text_is(_) | :text_contains(_) => texts_alike(nodes, tree, position, nodes[position].end)
    :has(chains) => prove every chain in chains {
      leads(nodes, chain, 0, position) == fresh.leads(tree, chain, 0, handle)
    } by {
      leads_alike(nodes, tree, chain, 0, position)
    }
    else => is_placed_alike(nodes, tree, position)
  }
}

proof fn texts_alike(nodes: [Node], tree: Tree, start: Int, end: Int) {
  require shows(nodes, tree), 0 <= start <= end <= nodes.size
  claim text_between(nodes, start, end) == fresh.own_texts(tree, page_order(tree, root)[start..end])
  decreases end - start

  if start < end { texts_alike(nodes, tree, start, end - 1) }
}

proof fn leads_alike(nodes: [Node], tree: Tree, chain: [Step], at: Int, position: Int) {
  require shows(nodes, tree), 0 <= position < nodes.size

  spec handle = nodes[position].handle
  claim leads(nodes, chain, at, position) == fresh.leads(tree, chain, at, handle)

  if 0 <= at < chain.size {
    relation = chain[at].relation
    prove every other in 0..nodes.size {
      stands(nodes, other, relation, position)
          == fresh.stands(tree, nodes[other].handle, relation, handle)
        and fits(nodes, other, chain[at]) == fresh.fits(tree, nodes[other].handle, chain[at])
        and leads(nodes, chain, at + 1, other)
          == fresh.leads(tree, chain, at + 1, nodes[other].handle)
    } by {
      stands_alike(nodes, tree, other, relation, position)
      fits_alike(nodes, tree, chain[at], other)
      leads_alike(nodes, tree, chain, at + 1, other)
    }

    prove every it: Handle {
      if fresh.fits(tree, it, chain[at]) {
        any other in 0..nodes.size { nodes[other].handle == it }
      }
    } by {
      has_position(nodes, tree, it)
    }
  }
}

proof fn stands_alike(nodes: [Node], tree: Tree, position: Int, relation: Relation, leader: Int) {
  require shows(nodes, tree), 0 <= position < nodes.size, 0 <= leader < nodes.size
  claim stands(nodes, position, relation, leader)
    == fresh.stands(tree, nodes[position].handle, relation, nodes[leader].handle)
  decreases position

  is_placed_alike(nodes, tree, position)
  if nodes[position].neighbor(relation.is_sibling) is some(nearest) {
    stands_alike(nodes, tree, nearest, relation, leader)
    has_one_position(nodes, tree, min(nearest, leader), max(nearest, leader))
  }
}

proof fn has_position(nodes: [Node], tree: Tree, handle: Handle) {
  require shows(nodes, tree), tree.has(handle)
  claim any position in 0..nodes.size { nodes[position].handle == handle }

  order.lists_each_once(tree, handle)
}

proof fn has_one_position(nodes: [Node], tree: Tree, i: Int, j: Int) {
  require shows(nodes, tree), 0 <= i <= j < nodes.size
  claim i == j or nodes[i].handle != nodes[j].handle

  all = page_order(tree, root)
  order.lists_each_once(tree, nodes[i].handle)
  prove all[i] == nodes[i].handle and all[j] == nodes[j].handle
  prove all == all[..j] + all[j..]
  prove if i < j { all[..j].count_of(all[i]) >= 1 }
}
