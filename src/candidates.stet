// Narrows a search down to the elements that could match, by the snapshot's index.
part candidates_proof

import ./features { Feature }
import ./matching { fits, follows, matches, passes, node_could_pass, stands }
import ./selector { Relation, Step, Test }
import ./snapshot { Node, Snapshot, is_linked }

// Returns positions in page order, among which are all the chain's matches.
//
// Any feature that any step needs gives such a list, since a match has to lie just after an element
// that has it. For `#cart > li`, that's the inside of #cart, or else every li. The shortest wins.
pub fn candidates(page: Snapshot, chain: [Step]) -> List<Size> {
  claim has_all_matches(result, page, chain)

  var best: List<Size>? = none
  for anchors in anchor_lists(page, chain).sorted_by(it => it.positions.size) {
    limit = best?.size else page.nodes.size
    if reach(page, chain, anchors, limit) is some(fewer) {
      proof reach_has_all_matches(page, chain, anchors, fewer)
      best = fewer
    }
  }

  best else List.filled_by(page.nodes.size, position => position)
}

// Returns positions in page order, among which are all that fit a step of a `:has`, and stand as it
// asks to one of `starts`.
pub fn relatives(page: Snapshot, starts: [Size], step: Step) -> List<Size> {
  claim every it in 0..page.nodes.size {
    if fits(page.nodes, it, step)
        and any start in starts { stands(page.nodes, it, step.relation, start) } {
      result.has(it)
    }
  }

  limit = anchor_lists(page, [step]).map(it => it.positions.size).min() else page.nodes.size
  hop = [Step { tests: [] }, Step { relation: step.relation, tests: [] }]

  prove every start in starts {
    every it in 0..page.nodes.size {
      if stands(page.nodes, it, step.relation, start) {
        start <= it < bound(page.nodes, hop, 0, start)
      }
    }
  } by {
    if stands(page.nodes, it, step.relation, start) {
      stands_near(page.nodes, it, step.relation, start)
    }
  }

  reach(page, hop, Anchors { at: 0, positions: starts.sorted() }, limit)
    else candidates(page, [step])
}

// The elements that have one of the features that the step at `at` needs.
data Anchors { at: Size, positions: [Size] }

fn anchor_lists(page: Snapshot, chain: [Step]) -> List<Anchors> {
  claim every anchors in result { are_complete(anchors, page, chain) }

  var lists = List<Anchors>()
  for at, step in chain {
    for test in step.tests {
      feature = features.of_test(test) else continue
      proof index_has_all_that_pass(page, test, feature)
      lists.push(Anchors { at, positions: page.having(feature) })
    }
  }

  lists
}

// Returns the positions that the chain could lead to from the anchors, unless there are `limit`.
fn reach(page: Snapshot, chain: [Step], anchors: Anchors, limit: Size) -> List<Size>? {
  proved require anchors.positions.is_sorted()
  claim if result is some(positions) {
    covers(positions, page, chain, anchors.at, anchors.positions)
  }

  if anchors.positions.size >= limit { return none }

  var positions = List<Size>(), done: Size = 0
  for count, anchor in anchors.positions {
    invariant if count == 0 {
      done == 0
    } else {
      every it in anchors.positions[count - 1]..done { positions.has(it) }
    }

    start = max(anchor, done)
    done = max(horizon(page, chain, anchors.at, anchor), start)
    if positions.size + done - start >= limit { return none }
    push_range(edit positions, start, done)
  }

  positions
}

fn push_range(edit positions: List<Size>, start: Size, end: Size) {
  claim every it: Size {
    positions.has(it) == ((old positions).has(it) or start <= it < end)
  }

  for position in start..end { positions.push(position) }
}

// If the element at `start` is that of the step at `at`, the chain ends before the result.
fn horizon(page: Snapshot, chain: [Step], at: Size, start: Size) -> Size {
  require at < chain.size, start < page.nodes.size
  claim result == bound(page.nodes, chain, at, start)

  var position = start
  for next in at + 1..chain.size {
    node = page.nodes[position]
    match chain[next].relation {
      :descendant | :child => return node.end
      :later_sibling => return page.nodes[node.parent else position].end
      :next_sibling => if page.nodes.get(node.end)?.previous != position { return node.end }
    }

    position = node.end
  }

  position + 1
}
