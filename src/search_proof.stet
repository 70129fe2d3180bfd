// Why searching a tree's snapshot finds what searching the tree itself would.
part of search

proof fn finds_what_is_in_tree(nodes: [Node], tree: Tree, selector: Selector, positions: [Size]) {
  require shows(nodes, tree),
    every it: Size { positions.has(it) == selects(nodes, selector, it) },
    every i in 1..positions.size { positions[i - 1] < positions[i] }
  claim positions.map(it => nodes[it].handle) == fresh.found(tree, selector)

  prove every it in 0..nodes.size {
    selects(nodes, selector, it) == fresh.selects(tree, selector, nodes[it].handle)
  } by {
    prove every chain in selector.chains {
      matches(nodes, chain, chain.size - 1, it)
        == fresh.matches(tree, chain, chain.size - 1, nodes[it].handle)
    } by {
      matches_alike(nodes, tree, chain, chain.size - 1, it)
    }
  }

  picks_in_order(nodes, tree, selector, positions)
}

proof fn picks_in_order(nodes: [Node], tree: Tree, selector: Selector, positions: [Size]) {
  require every j in 0..positions.size {
    positions[j] < nodes.size and every i in 0..j { positions[i] < positions[j] }
  },
    every it in 0..nodes.size {
      positions.has(it) == fresh.selects(tree, selector, nodes[it].handle)
    }

  claim positions.map(it => nodes[it].handle)
    == nodes.map(node => node.handle).filter(handle => fresh.selects(tree, selector, handle))
  decreases nodes.size

  if nodes.size > 0 {
    last = nodes.size - 1
    rest = if positions.has(last) { positions[..positions.size - 1] } else { positions }
    picks_in_order(nodes[..last], tree, selector, rest)
  }
}

proof fn matches_alike(nodes: [Node], tree: Tree, chain: [Step], at: Int, position: Int) {
  require shows(nodes, tree), 0 <= position < nodes.size

  spec handle = nodes[position].handle
  claim follows(nodes, chain, at, position) == fresh.follows(tree, chain, at, handle)
  claim matches(nodes, chain, at, position) == fresh.matches(tree, chain, at, handle)

  decreases position

  if 0 <= at < chain.size {
    fits_alike(nodes, tree, chain[at], position)
    stands_alike(nodes, tree, position)
    if nodes[position].neighbor(chain[at].relation.is_sibling) is some(other) {
      matches_alike(nodes, tree, chain, at - 1, other)
      matches_alike(nodes, tree, chain, at, other)
    }
  }
}

proof fn stands_alike(nodes: [Node], tree: Tree, position: Int) {
  require is_placed(nodes, position, tree)

  spec node = nodes[position]
  claim node.number == fresh.slot_of(tree, node.handle) + 1
  claim node.number_from_end
    == fresh.family(tree, node.handle).size - fresh.slot_of(tree, node.handle)
  claim fresh.neighbor(tree, node.handle, false)
    == if node.parent is some(up) { nodes[up].handle } else { none }
  claim fresh.neighbor(tree, node.handle, true)
    == if node.previous is some(back) { nodes[back].handle } else { none }
}

proof fn fits_alike(nodes: [Node], tree: Tree, step: Step, position: Int) {
  require is_placed(nodes, position, tree)
  claim fits(nodes, position, step) == fresh.fits(tree, nodes[position].handle, step)

  prove every test: Test {
    passes(nodes, position, test) == fresh.passes(tree, nodes[position].handle, test)
  }
}
