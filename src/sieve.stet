// Searches for a chain that has a test which isn't plain.
//
// Such a test looks below or after an element, and to try it on one element at a time would go over
// the same ground again and again. So each step is tried on all its elements at once.
part sieve_proof

import ./candidates { relatives }
import ./full_text
import ./matching { fits, follows, leads, matches, passes, passes_all, node_could_pass, stands }
import ./selector { Relation, Step, Test }
import ./snapshot { Node, Snapshot, is_linked }

// Returns those of the elements that match the chain's steps, up to and including the one at `at`.
pub fn sift(page: Snapshot, positions: [Size], chain: [Step], at: Size) -> List<Size> {
  claim every it: Size {
    result.has(it) == (positions.has(it) and matches(page.nodes, chain, at, it))
  }

  fit = fitting(page, positions, chain[at])
  if at == 0 { return fit }

  relation = chain[at].relation
  before = leaders(page, fit, relation)
  earlier = before.keys().sorted()

  // allow(may-not-terminate): each round of the recursion takes one step off the chain.
  var reached = Set.of(sift(page, earlier, chain, at - 1))

  // An element passes a match on from its neighbor, which comes before it in the page.
  if not relation.is_direct {
    for done, position in earlier {
      invariant every it in before {
        reached.has(it)
          == (matches(page.nodes, chain, at - 1, it)
            or (earlier[..done].has(it) and follows(page.nodes, chain, at, it)))
      }

      prove before.has(position) and has_neighbor_of(before, page.nodes, position, relation)
      prove every it in before {
        if it < position { earlier[..done].has(it) }
      }

      if has_neighbor_in(page, position, relation, reached) { reached.add(position) }
    }
  }

  prove every it in before { reached.has(it) == passes_on(page.nodes, chain, at, it) }
  prove every it in fit {
    has_neighbor_in(page, it, relation, reached) == follows(page.nodes, chain, at, it)
  }

  fit.filter(position => has_neighbor_in(page, position, relation, reached))
}

fn has_neighbor_in(page: Snapshot, position: Size, relation: Relation, others: Set<Size>) -> Bool {
  page.nodes[position].neighbor(relation.is_sibling) is some(nearest) and others.has(nearest)
}

// Returns the elements to which any of these stands as `relation` asks.
fn leaders(page: Snapshot, positions: [Size], relation: Relation) -> Set<Size> {
  claim every leader: Size {
    result.has(leader) == any it in positions { stands(page.nodes, it, relation, leader) }
  } by {
    prove every it in positions {
      if stands(page.nodes, it, relation, leader) { result.has(leader) }
    } by {
      closed_has_leader(result, page.nodes, it, relation, leader)
    }
  }

  claim is_closed(result, page.nodes, relation)
  claim every it in positions { has_neighbor_of(result, page.nodes, it, relation) }

  var found = Set<Size>()
  for done, start in positions {
    invariant is_closed(found, page.nodes, relation)
    invariant every it in positions[..done] { has_neighbor_of(found, page.nodes, it, relation) }
    invariant every leader in found {
      any it in positions { stands(page.nodes, it, relation, leader) }
    }

    var position = start
    loop {
      invariant position == start
        or (not relation.is_direct
          and stands(page.nodes, start, relation, position)
          and has_neighbor_of(found, page.nodes, start, relation))
      invariant relation.is_direct or every it in found {
        it == position or has_neighbor_of(found, page.nodes, it, relation)
      }

      invariant every it in positions[..done] { has_neighbor_of(found, page.nodes, it, relation) }
      invariant every leader in found {
        any it in positions { stands(page.nodes, it, relation, leader) }
      }

      proof if position != start { stands_further(page.nodes, start, relation, position) }
      position = page.nodes[position].neighbor(relation.is_sibling) else break
      if not found.add(position) or relation.is_direct { break }
    }
  }

  found
}

fn fitting(page: Snapshot, positions: [Size], step: Step) -> List<Size> {
  claim every it: Size {
    result.has(it) == (positions.has(it) and fits(page.nodes, it, step))
  }

  // allow(may-not-terminate): it recurses along the steps of a `:has`, which can't be nested.
  var kept = passing_all(page, positions, step.tests)
  for done, tests in step.exclusions {
    invariant every it: Size {
      kept.has(it)
        == (positions.has(it)
          and it < page.nodes.size
          and passes_all(page.nodes, it, step.tests)
          and every earlier in step.exclusions[..done] { not passes_all(page.nodes, it, earlier) })
    }

    excluded = Set.of(passing_all(page, kept, tests))
    kept.retain(position => not excluded.has(position))
  }

  kept
}

// The plain tests are the cheapest, so they go first.
fn passing_all(page: Snapshot, positions: [Size], tests: [Test]) -> List<Size> {
  claim every it: Size {
    result.has(it)
      == (positions.has(it) and it < page.nodes.size and passes_all(page.nodes, it, tests))
  }

  var kept = List<Size>()
  for done, position in positions {
    invariant every it: Size {
      kept.has(it)
        == (positions[..done].has(it)
          and it < page.nodes.size
          and every test in tests { node_could_pass(page.nodes[it], test) })
    }

    node = page.nodes[position]
    if tests.all(test => node_could_pass(node, test)) { kept.push(position) }
  }

  spec plain = kept
  for done, test in tests {
    invariant every it: Size {
      kept.has(it) == (plain.has(it) and passes_all(page.nodes, it, tests[..done]))
    }

    if not test.is_plain() { kept = passing(page, kept, test) }
  }

  kept
}

fn passing(page: Snapshot, positions: [Size], test: Test) -> List<Size> {
  proved require every it in positions { it < page.nodes.size }
  claim every it: Size {
    result.has(it) == (positions.has(it) and passes(page.nodes, it, test))
  }

  match test {
    :empty =>
      positions.filter(it => page.nodes[it].end == it + 1 and page.nodes[it].content.text == "")
    :text_is(text) => full_text.equal_to(page, positions, text)
    :text_contains(text) => full_text.containing(page, positions, text)
    :has(chains) => {
      var passed = Set<Size>()
      for done, chain in chains {
        invariant every it in positions {
          passed.has(it) == any earlier in chains[..done] { leads(page.nodes, earlier, 0, it) }
        }

        passed.extend(leading(page, positions, chain, 0))
      }

      positions.filter(it => passed.has(it))
    }
    else => positions.filter(it => node_could_pass(page.nodes[it], test))
  }
}

// Returns those of the elements from which the chain's steps, from `at` on, can be followed. It
// goes out to all that could fit each step in turn, and then back from those that reached the end.
fn leading(page: Snapshot, positions: [Size], chain: [Step], at: Size) -> List<Size> {
  claim every it: Size {
    result.has(it) == (positions.has(it) and leads(page.nodes, chain, at, it))
  }

  if at >= chain.size or positions.is_empty() { return positions }

  step = chain[at]
  fit = fitting(page, relatives(page, positions, step), step)
  onward = leading(page, fit, chain, at + 1)
  reached = leaders(page, onward, step.relation)
  positions.filter(it => reached.has(it))
}
