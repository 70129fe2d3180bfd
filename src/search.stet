// Finds the elements that match a selector.
part search_proof

import ./candidates { candidates }
import ./changes { Handle }
import ./fresh
import ./matching {
  fits, fits_plain_step, follows, leads, matches, passes, selects, stands, text_between,
}
import ./order { page_order }
import ./selector { Relation, Selector, Step, Test }
import ./sieve { sift }
import ./snapshot { Node, Snapshot, is_placed, shows, spans }
import ./tree { Tree, root }

// Returns the handles of the matches, in page order.
pub fn find(page: Snapshot, selector: Selector) -> List<Handle> {
  claim every tree: Tree {
    if shows(page.nodes, tree) { result == fresh.found(tree, selector) }
  }

  found = positions(page, selector)
  prove every tree: Tree {
    if shows(page.nodes, tree) {
      found.map(it => page.nodes[it].handle) == fresh.found(tree, selector)
    }
  } by {
    finds_what_is_in_tree(page.nodes, tree, selector, found)
  }

  found.map(position => page.nodes[position].handle)
}

fn positions(page: Snapshot, selector: Selector) -> List<Size> {
  // It finds every match and nothing else, once each and in order.
  claim every position: Size {
    result.has(position) == selects(page.nodes, selector, position)
  }

  claim every i in 1..result.size { result[i - 1] < result[i] }

  var found = List<Size>()
  for chain in selector.chains { found.append(chain_positions(page, chain)) }
  found.sort()
  found.dedup()
  found
}

fn chain_positions(page: Snapshot, chain: [Step]) -> List<Size> {
  claim every position: Size {
    result.has(position) == matches(page.nodes, chain, chain.size - 1, position)
  }

  tried = candidates(page, chain)
  if not chain.all(Step.is_plain) { return sift(page, tried, chain, chain.size - 1) }

  var found = List<Size>(), memo = Memo()
  for done, position in tried {
    invariant every it: Size {
      found.has(it) == (tried[..done].has(it) and matches(page.nodes, chain, chain.size - 1, it))
    }

    if is_match(page, chain, chain.size - 1, position, edit memo) { found.push(position) }
  }

  found
}

// What `has_leader` has found, by step and position. Without it, a selector such as `x a a a a`
// would try every way to pick its elements.
type Memo = Map<(Size, Size), Bool>

spec fn is_right(memo: Memo, page: Snapshot, chain: [Step]) -> Bool {
  every key, known in memo { known == follows(page.nodes, chain, key.0, key.1) }
}

spec fn is_plain(chain: [Step]) -> Bool {
  every step in chain { step.is_plain() }
}

// Reads the chain from right to left, starting with the step at `at`.
fn is_match(page: Snapshot, chain: [Step], at: Size, position: Size, edit memo: Memo) -> Bool {
  claim if is_plain(chain) and is_right(old memo, page, chain) {
    is_right(memo, page, chain) and result == matches(page.nodes, chain, at, position)
  }

  node = page.nodes[position]
  if not fits_plain_step(node, chain[at]) { return false }
  if at == 0 { return true }

  relation = chain[at].relation

  // allow(may-not-terminate): each round of the recursion takes one step off the chain.
  if not relation.is_direct { return has_leader(page, chain, at, position, edit memo) }

  node.neighbor(relation.is_sibling) is some(nearest)
    and is_match(page, chain, at - 1, nearest, edit memo)
}

// Whether any ancestor or earlier sibling, whichever the step asks for, matches the steps before.
fn has_leader(page: Snapshot, chain: [Step], at: Size, start: Size, edit memo: Memo) -> Bool {
  require 0 < at < chain.size, not chain[at].relation.is_direct

  spec is_exact = is_plain(chain) and is_right(old memo, page, chain)
  claim if is_exact {
    is_right(memo, page, chain) and result == follows(page.nodes, chain, at, start)
  }

  var passed = List<Size>(), position = start, is_found = false
  loop {
    invariant not is_found
    invariant if is_exact {
      is_right(memo, page, chain)
        and follows(page.nodes, chain, at, position) == follows(page.nodes, chain, at, start)
        and every it in passed {
          follows(page.nodes, chain, at, it) == follows(page.nodes, chain, at, start)
        }
    }

    if memo.get((at, position)) is some(known) {
      is_found = known
      break
    }

    passed.push(position)
    position = page.nodes[position].neighbor(chain[at].relation.is_sibling) else break
    is_found = is_match(page, chain, at - 1, position, edit memo)
    if is_found { break }
  }

  for it in passed { memo[(at, it)] = is_found }

  is_found
}
