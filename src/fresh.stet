// What a fresh search of a tree would find. This is for claims, and needs no snapshot or index.
part fresh_proof

import ./changes { Handle }
import ./matching { compares }
import ./meaning { slot_in }
import ./order { order_from, page_order }
import ./selector { Relation, Selector, Series, Step, Test }
import ./tree { Tree, is_same, root }

pub spec fn found(tree: Tree, selector: Selector) -> [Handle] {
  page_order(tree, root).filter(handle => selects(tree, selector, handle))
}

pub spec fn selects(tree: Tree, selector: Selector, handle: Handle) -> Bool {
  any chain in selector.chains { matches(tree, chain, chain.size - 1, handle) }
}

// Whether the element matches the chain's steps, up to and including the one at `at`.
pub spec fn matches(tree: Tree, chain: [Step], at: Int, handle: Handle) -> Bool {
  decreases (max(at, 0), 1, 0)

  step = chain.get(at) else return false
  fits(tree, handle, step) and (at == 0 or follows(tree, chain, at, handle))
}

// Whether the element stands, as the step at `at` asks, to one that matches the steps before.
pub spec fn follows(tree: Tree, chain: [Step], at: Int, handle: Handle) -> Bool {
  decreases (max(at, 0), 0, distance(tree, chain, at, handle))

  if not 0 < at < chain.size { return false }
  relation = chain[at].relation
  other = neighbor(tree, handle, relation.is_sibling) else return false
  matches(tree, chain, at - 1, other)
    or (not relation.is_direct and follows(tree, chain, at, other))
}

// The sibling just before an element, or else its parent.
pub spec fn neighbor(tree: Tree, handle: Handle, is_sibling: Bool) -> Handle? {
  claim if result is some(other) {
    if is_sibling {
      tree.parent_of(other) == tree.parent_of(handle)
        and slot_of(tree, other) == slot_of(tree, handle) - 1
    } else {
      tree.rank(other) < tree.rank(handle)
    }
  }

  parent = tree.parent_of(handle) else return none
  if is_sibling { tree.children_of(parent).get(slot_of(tree, handle) - 1) } else { parent }
}

// This gets smaller from an element to its neighbor.
pub spec fn distance(tree: Tree, chain: [Step], at: Int, handle: Handle) -> Int {
  if 0 <= at < chain.size and chain[at].relation.is_sibling {
    slot_of(tree, handle)
  } else {
    tree.rank(handle)
  }
}

// An element and its siblings. The root has only itself.
pub spec fn family(tree: Tree, handle: Handle) -> [Handle] {
  if tree.parent_of(handle) is some(parent) { tree.children_of(parent) } else { [handle] }
}

pub spec fn slot_of(tree: Tree, handle: Handle) -> Int { slot_in(family(tree, handle), handle) }

pub spec fn fits(tree: Tree, handle: Handle, step: Step) -> Bool {
  tree.content_of(handle) is not none
    and passes_all(tree, handle, step.tests)
    and every tests in step.exclusions { not passes_all(tree, handle, tests) }
}

pub spec fn passes_all(tree: Tree, handle: Handle, tests: [Test]) -> Bool {
  every test in tests { passes(tree, handle, test) }
}

pub spec fn passes(tree: Tree, handle: Handle, test: Test) -> Bool {
  content = tree.content_of(handle) else return false
  match test {
    :tag(tag) => content.tag == tag
    :has_attribute(name) => content.attributes.has(name)
    :compare(name, operator, wanted) =>
      content.attributes.get(name) is some(value) and compares(value, operator, wanted)
    :nth(series) => is_among(slot_of(tree, handle) + 1, series)
    :nth_last(series) => is_among(family(tree, handle).size - slot_of(tree, handle), series)
    :root => handle == root
    :empty => tree.children_of(handle).is_empty() and content.text == ""
    :text_is(text) => tidied(full_text(tree, handle)) == tidied(breakable(text))
    :text_contains(text) => tidied(full_text(tree, handle)).contains(tidied(breakable(text)))
    :has(chains) => any chain in chains { leads(tree, chain, 0, handle) }
  }
}

// Whether the chain's steps, from the one at `at` on, can be followed from the element.
pub spec fn leads(tree: Tree, chain: [Step], at: Int, handle: Handle) -> Bool {
  if not 0 <= at < chain.size { return true }
  any other: Handle {
    stands(tree, other, chain[at].relation, handle)
      and fits(tree, other, chain[at])
      and leads(tree, chain, at + 1, other)
  }
}

// Whether the element stands to `leader` as `relation` asks.
pub spec fn stands(tree: Tree, handle: Handle, relation: Relation, leader: Handle) -> Bool {
  decreases if relation.is_sibling { slot_of(tree, handle) } else { tree.rank(handle) }

  nearest = neighbor(tree, handle, relation.is_sibling) else return false
  nearest == leader or (not relation.is_direct and stands(tree, nearest, relation, leader))
}

// An element's own text, and then that of each element below it, in page order.
pub spec fn full_text(tree: Tree, handle: Handle) -> [u8] {
  own_texts(tree, page_order(tree, handle))
}

pub spec fn own_texts(tree: Tree, handles: [Handle]) -> [u8] {
  last = handles.last() else return []
  own_texts(tree, handles[..handles.size - 1]) + own_text(tree, last)
}

pub spec fn own_text(tree: Tree, handle: Handle) -> [u8] {
  content = tree.content_of(handle) else return []
  breakable(content.text)
}

// A no-break space counts as any other space.
pub spec fn breakable(text: [u8]) -> [u8] { text.replace("\u{a0}", " ") }

// The text with each run of spaces made one space, and dropped at either end.
pub spec fn tidied(text: [u8]) -> [u8] {
  short = squeezed(text)
  if short.last() == ' ' { short[..short.size - 1] } else { short }
}

// The same, except that a space at the end stays.
pub spec fn squeezed(text: [u8]) -> [u8] {
  last = text.last() else return []
  before = squeezed(text[..text.size - 1])
  if last is not ' ' | '\t' | '\n' | '\r' | 0x0c { return before + [last] }
  if before.is_empty() or before.last() == ' ' { before } else { before + [' '] }
}

pub spec fn is_among(number: Int, series: Series) -> Bool {
  opaque

  any n: Int { n >= 0 and number == series.stride * n + series.start }
}
