// Why the candidates leave out no match. Each match has an anchor at or before it, and lies before
// that anchor's horizon, since a horizon can only come nearer from one step's element to the next.
part of candidates

spec fn has_all_matches(positions: [Size], page: Snapshot, chain: [Step]) -> Bool {
  every position in 0..page.nodes.size {
    if matches(page.nodes, chain, chain.size - 1, position) { positions.has(position) }
  }
}

spec fn are_complete(anchors: Anchors, page: Snapshot, chain: [Step]) -> Bool {
  anchors.at < chain.size
    and anchors.positions.is_sorted()
    and every position in 0..page.nodes.size {
      if fits(page.nodes, position, chain[anchors.at]) { anchors.positions.has(position) }
    }
}

spec fn covers(positions: [Size], page: Snapshot, chain: [Step], at: Int, anchors: [Size]) -> Bool {
  every anchor in anchors {
    every position: Size {
      if anchor <= position < bound(page.nodes, chain, at, anchor) { positions.has(position) }
    }
  }
}

// What `horizon` works out, as a recursion.
spec fn bound(nodes: [Node], chain: [Step], at: Int, position: Int) -> Int {
  decreases max(chain.size - at, 0)

  if not (0 <= at < chain.size - 1 and 0 <= position < nodes.size) { return position + 1 }
  end = nodes[position].end
  match chain[at + 1].relation {
    :descendant | :child => end
    :later_sibling => family_end(nodes, position)
    :next_sibling => if nodes.get(end)?.previous == position {
      bound(nodes, chain, at + 1, end)
    } else {
      end
    }
  }
}

// Where the element, its later siblings and all that's below them end.
spec fn family_end(nodes: [Node], position: Int) -> Int {
  nodes.get(nodes.get(position)?.parent else position)?.end else 0
}

proof fn bound_stays_in_family(nodes: [Node], chain: [Step], at: Int, position: Int) {
  require is_linked(nodes), 0 <= at, 0 <= position < nodes.size
  claim bound(nodes, chain, at, position) <= family_end(nodes, position)
  decreases max(chain.size - at, 0)

  end = nodes[position].end
  if at < chain.size - 1 and end < nodes.size { bound_stays_in_family(nodes, chain, at + 1, end) }
}

// Returns the position of an element of the step before, for one that follows it.
spec fn leader(nodes: [Node], chain: [Step], at: Int, position: Int) -> Int {
  require is_linked(nodes), follows(nodes, chain, at, position)
  claim 0 <= result < position and matches(nodes, chain, at - 1, result)
  claim if chain[at].relation.is_sibling {
    family_end(nodes, position) == family_end(nodes, result)
  } else {
    family_end(nodes, position) <= nodes[result].end
  }

  claim if chain[at].relation is :next_sibling { nodes[position].previous == result }
  decreases max(position, 0)

  nearest = nodes[position].neighbor(chain[at].relation.is_sibling) else 0
  if matches(nodes, chain, at - 1, nearest) { nearest } else { leader(nodes, chain, at, nearest) }
}

proof fn has_anchor(nodes: [Node], chain: [Step], at: Int, last: Int, position: Int) {
  require is_linked(nodes), 0 <= at <= last, matches(nodes, chain, last, position)
  claim any anchor in 0..position + 1 {
    fits(nodes, anchor, chain[at])
      and bound(nodes, chain, last, position) <= bound(nodes, chain, at, anchor)
  }

  decreases last

  if at < last {
    earlier = leader(nodes, chain, last, position)
    bound_stays_in_family(nodes, chain, last, position)
    has_anchor(nodes, chain, at, last - 1, earlier)
  }
}

proof fn reach_has_all_matches(page: Snapshot, chain: [Step], anchors: Anchors, positions: [Size]) {
  require are_complete(anchors, page, chain),
    covers(positions, page, chain, anchors.at, anchors.positions)
  claim has_all_matches(positions, page, chain)

  prove every position in 0..page.nodes.size {
    if matches(page.nodes, chain, chain.size - 1, position) { positions.has(position) }
  } by {
    if matches(page.nodes, chain, chain.size - 1, position) {
      has_anchor(page.nodes, chain, anchors.at, chain.size - 1, position)
    }
  }
}

proof fn index_has_all_that_pass(page: Snapshot, test: Test, feature: Feature) {
  require features.of_test(test) == feature
  claim every position in 0..page.nodes.size {
    if passes(page.nodes, position, test) { page.having(feature).has(position) }
  } by {
    has_feature(page.nodes[position], test, feature)
  }
}

proof fn has_feature(node: Node, test: Test, feature: Feature) {
  require features.of_test(test) == feature
  claim if node_could_pass(node, test) { node.content.has_feature(feature) }

  match test {
    :has_attribute(name) | :compare(name, _, _) => if node.content.attributes.get(name)
          is some(value)
        and node_could_pass(node, test) {
      prove features.is_of_attribute(feature, name, value)
    }
    else => {}
  }
}

proof fn stands_near(nodes: [Node], position: Int, relation: Relation, start: Int) {
  require is_linked(nodes), stands(nodes, position, relation, start)
  claim 0 <= start < position
  claim if relation.is_sibling {
    nodes[position].parent is not none and nodes[position].parent == nodes[start].parent
  } else {
    nodes[position].end <= nodes[start].end
  }

  claim if relation is :next_sibling { nodes[position].previous == start }
  decreases max(position, 0)

  if nodes[position].neighbor(relation.is_sibling) is some(nearest) and nearest != start {
    stands_near(nodes, nearest, relation, start)
  }
}
