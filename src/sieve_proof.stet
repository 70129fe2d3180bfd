// Why walking from neighbor to neighbor finds an element's leaders, and its followers.
part of sieve

// Whether the set has the neighbor of the element, if that has one.
spec fn has_neighbor_of(set: Set<Size>, nodes: [Node], position: Int, relation: Relation) -> Bool {
  node = nodes.get(position) else return true
  if node.neighbor(relation.is_sibling) is some(nearest) { set.has(nearest) } else { true }
}

spec fn is_closed(set: Set<Size>, nodes: [Node], relation: Relation) -> Bool {
  relation.is_direct or every it in set { has_neighbor_of(set, nodes, it, relation) }
}

proof fn closed_has_leader(
  set: Set<Size>,
  nodes: [Node],
  position: Int,
  relation: Relation,
  leader: Size,
) {
  require is_closed(set, nodes, relation), has_neighbor_of(set, nodes, position, relation)
  claim if stands(nodes, position, relation, leader) { set.has(leader) }
  decreases max(position, 0)

  if stands(nodes, position, relation, leader)
      and not relation.is_direct
      and nodes[position].neighbor(relation.is_sibling) is some(nearest) {
    closed_has_leader(set, nodes, nearest, relation, leader)
  }
}

proof fn stands_further(nodes: [Node], position: Int, relation: Relation, leader: Int) {
  require is_linked(nodes), not relation.is_direct, stands(nodes, position, relation, leader)
  claim 0 <= leader < nodes.size
  claim if nodes[leader].neighbor(relation.is_sibling) is some(next) {
    stands(nodes, position, relation, next)
  }

  decreases max(position, 0)

  if nodes[position].neighbor(relation.is_sibling) is some(nearest) and nearest != leader {
    stands_further(nodes, nearest, relation, leader)
  }
}

// Whether a neighbor of this element follows the step at `at`.
spec fn passes_on(nodes: [Node], chain: [Step], at: Int, position: Int) -> Bool {
  matches(nodes, chain, at - 1, position)
    or (chain.get(at) is some(step)
      and not step.relation.is_direct
      and follows(nodes, chain, at, position))
}
