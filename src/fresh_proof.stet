// Why two trees that have the same elements give the same answers.
part of fresh

pub proof fn finds_same(a: Tree, b: Tree, selector: Selector) {
  require is_same(a, b)
  claim found(a, selector) == found(b, selector)

  order.same_order(a, b, root, 0)
  picks_same(a, b, selector, page_order(a, root))
}

proof fn picks_same(a: Tree, b: Tree, selector: Selector, handles: [Handle]) {
  require is_same(a, b)
  claim handles.filter(it => selects(a, selector, it))
    == handles.filter(it => selects(b, selector, it))
  decreases handles.size

  if handles.last() is some(last) {
    picks_same(a, b, selector, handles[..handles.size - 1])
    prove every chain in selector.chains {
      matches(a, chain, chain.size - 1, last) == matches(b, chain, chain.size - 1, last)
    } by {
      matches_same(a, b, chain, chain.size - 1, last)
    }
  }
}

proof fn matches_same(a: Tree, b: Tree, chain: [Step], at: Int, handle: Handle) {
  require is_same(a, b)
  claim follows(a, chain, at, handle) == follows(b, chain, at, handle)
  claim matches(a, chain, at, handle) == matches(b, chain, at, handle)
  decreases (max(at, 0), distance(a, chain, at, handle))

  prove family(a, handle) == family(b, handle)

  if 0 <= at < chain.size { fits_same(a, b, chain[at], handle) }

  if 0 < at < chain.size and neighbor(a, handle, chain[at].relation.is_sibling) is some(other) {
    matches_same(a, b, chain, at - 1, other)
    matches_same(a, b, chain, at, other)
  }
}

proof fn fits_same(a: Tree, b: Tree, step: Step, handle: Handle) {
  require is_same(a, b)
  claim fits(a, handle, step) == fits(b, handle, step)

  prove every test in step.tests { passes(a, handle, test) == passes(b, handle, test) } by {
    passes_same(a, b, test, handle)
  }

  prove every tests in step.exclusions {
    passes_all(a, handle, tests) == passes_all(b, handle, tests)
  }
}

proof fn passes_same(a: Tree, b: Tree, test: Test, handle: Handle) {
  require is_same(a, b)
  claim passes(a, handle, test) == passes(b, handle, test)

  if a.content_of(handle) is not none { reads_same(a, b, handle) }
  if test is :has(chains) {
    prove every chain in chains { leads(a, chain, 0, handle) == leads(b, chain, 0, handle) } by {
      leads_same(a, b, chain, 0, handle)
    }
  }
}

proof fn leads_same(a: Tree, b: Tree, chain: [Step], at: Int, handle: Handle) {
  require is_same(a, b)
  claim leads(a, chain, at, handle) == leads(b, chain, at, handle)

  if 0 <= at < chain.size {
    prove every other: Handle {
      stands(a, other, chain[at].relation, handle) == stands(b, other, chain[at].relation, handle)
        and fits(a, other, chain[at]) == fits(b, other, chain[at])
        and leads(a, chain, at + 1, other) == leads(b, chain, at + 1, other)
    } by {
      stands_same(a, b, other, chain[at].relation, handle)
      fits_same(a, b, chain[at], other)
      leads_same(a, b, chain, at + 1, other)
    }
  }
}

proof fn stands_same(a: Tree, b: Tree, handle: Handle, relation: Relation, leader: Handle) {
  require is_same(a, b)
  claim stands(a, handle, relation, leader) == stands(b, handle, relation, leader)
  decreases if relation.is_sibling { slot_of(a, handle) } else { a.rank(handle) }

  prove family(a, handle) == family(b, handle)

  if neighbor(a, handle, relation.is_sibling) is some(nearest) {
    stands_same(a, b, nearest, relation, leader)
  }
}

// Whether an element is in both trees, and no text or child differs in or below it.
pub spec fn has_same_inside(a: Tree, b: Tree, top: Handle) -> Bool {
  a.has(top) and b.has(top) and every it: Handle {
    if a.is_within(it, top) and b.has(it) {
      a.children_of(it) == b.children_of(it) and own_text(a, it) == own_text(b, it)
    }
  }
}

pub proof fn reads_same(a: Tree, b: Tree, top: Handle) {
  require has_same_inside(a, b, top)
  claim full_text(a, top) == full_text(b, top)

  lists_same_below(a, b, top, 0)
  joins_same(a, b, page_order(a, top))
}

proof fn lists_same_below(a: Tree, b: Tree, top: Handle, slot: Int) {
  require has_same_inside(a, b, top), slot >= 0
  claim order_from(a, top, slot) == order_from(b, top, slot)
  claim every it in order_from(a, top, slot) { own_text(a, it) == own_text(b, it) }
  decreases (a.height(top), max(a.children_of(top).size - slot, 0))

  prove a.is_within(top, top) and a.children_of(top) == b.children_of(top)

  if a.children_of(top).get(slot) is some(child) {
    prove a.children_of(top).has(child) and a.parent_of(child) == top and b.parent_of(child) == top
    prove every it: Handle {
      if a.is_within(it, child) { a.is_within(it, top) }
    } by {
      tree.is_within_parent(a, it, child)
    }

    prove a.is_within(child, child)
    lists_same_below(a, b, child, 0)
    lists_same_below(a, b, top, slot + 1)
  }
}

proof fn joins_same(a: Tree, b: Tree, handles: [Handle]) {
  require every it in handles { own_text(a, it) == own_text(b, it) }
  claim own_texts(a, handles) == own_texts(b, handles)
  decreases handles.size

  if handles.size > 0 { joins_same(a, b, handles[..handles.size - 1]) }
}
