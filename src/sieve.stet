// Searches for a chain that has a test which isn't plain.
//
// Such a test looks below or after an element, and to try it on one element at a time would go over
// the same ground again and again. So each step is tried on all its elements at once.
import ./candidates { relatives }
import ./full_text
import ./matching { fits, follows, leads, matches, passes, passes_all, passes_alone, stands }
import ./selector { Relation, Step, Test }
import ./snapshot { Snapshot }

// Returns those of the elements that match the chain's steps, up to and including the one at `at`.
pub fn sift(page: Snapshot, positions: [Size], chain: [Step], at: Size) -> List<Size> {
  claim every it: Size {
    result.has(it) == (positions.has(it) and matches(page.nodes, chain, at, it))
  }

  fit = fitting(page, positions, chain[at])
  if at == 0 { return fit }

  relation = chain[at].relation
  earlier = leaders(page, fit, relation).keys().sorted()

  // allow(may-not-terminate): each round of the recursion takes one step off the chain.
  var reached = Set.of(sift(page, earlier, chain, at - 1))
  if not relation.is_direct {
    for position in earlier {
      if has_neighbor_in(page, position, relation, reached) { reached.add(position) }
    }
  }

  fit.filter(position => has_neighbor_in(page, position, relation, reached))
}

fn has_neighbor_in(page: Snapshot, position: Size, relation: Relation, others: Set<Size>) -> Bool {
  page.nodes[position].neighbor(relation.is_sibling) is some(nearest) and others.has(nearest)
}

// Returns the elements to which any of these stands as `relation` asks.
fn leaders(page: Snapshot, positions: [Size], relation: Relation) -> Set<Size> {
  claim every leader: Size {
    result.has(leader) == any it in positions { stands(page.nodes, it, relation, leader) }
  }

  var found = Set<Size>()
  for start in positions {
    var position = start
    loop {
      position = page.nodes[position].neighbor(relation.is_sibling) else break
      if not found.add(position) or relation.is_direct { break }
    }
  }

  found
}

fn fitting(page: Snapshot, positions: [Size], step: Step) -> List<Size> {
  claim every it: Size {
    result.has(it) == (positions.has(it) and fits(page.nodes, it, step))
  }

  // allow(may-not-terminate): it recurses along the steps of a `:has`, which can't be nested.
  var kept = passing_all(page, positions, step.tests)
  for tests in step.exclusions {
    excluded = Set.of(passing_all(page, kept, tests))
    kept.retain(position => not excluded.has(position))
  }

  kept
}

// The plain tests are the cheapest, so they go first.
fn passing_all(page: Snapshot, positions: [Size], tests: [Test]) -> List<Size> {
  claim every it: Size {
    result.has(it) == (positions.has(it) and passes_all(page.nodes, it, tests))
  }

  var kept = positions.filter(it => tests.all(test => passes_alone(page.nodes[it], test)))
  for test in tests {
    match test {
      :empty =>
        kept.retain(it => page.nodes[it].end == it + 1 and page.nodes[it].content.text == "")
      :text_is(text) => kept = full_text.equal_to(page, kept, text)
      :text_contains(text) => kept = full_text.containing(page, kept, text)
      :has_relative(chains) => {
        var passed = Set<Size>()
        for chain in chains { passed.extend(leading(page, kept, chain, 0)) }
        kept.retain(it => passed.has(it))
      }
      :tag(_) | :has(_) | :compare(_, _, _) | :nth(_) | :nth_last(_) | :root => {}
    }
  }

  kept
}

// Returns those of the elements from which the chain's steps, from `at` on, can be followed. It
// goes out to all that could fit each step in turn, and then back from those that reached the end.
fn leading(page: Snapshot, positions: [Size], chain: [Step], at: Size) -> List<Size> {
  claim every it: Size {
    result.has(it) == (positions.has(it) and leads(page.nodes, chain, at, it))
  }

  if at >= chain.size or positions.is_empty() { return positions }

  step = chain[at]
  fit = fitting(page, relatives(page, positions, step), step)
  reached = leaders(page, leading(page, fit, chain, at + 1), step.relation)
  positions.filter(it => reached.has(it))
}
