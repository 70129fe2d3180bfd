// Narrows a search down to the elements that could match, by the snapshot's index.
import ./features
import ./selector { Step }
import ./snapshot { Snapshot }

// Returns positions in page order, among which are all the chain's matches.
//
// Any feature that any step needs gives such a list, since a match has to lie just after an element
// that has it. For `#cart > li`, that's the inside of #cart, or else every li. The shortest wins.
pub fn candidates(page: Snapshot, chain: [Step]) -> List<Size> {
  var best: List<Size>? = none
  for (at, anchors) in anchor_lists(page, chain).sorted_by(((_, anchors)) => anchors.size) {
    limit = best?.size else page.nodes.size
    if reach(page, anchors, chain[at + 1..], limit) is some(fewer) { best = fewer }
  }

  best else List.filled_by(page.nodes.size, position => position)
}

// For each feature that a step needs, the step's index and the elements that have the feature.
fn anchor_lists(page: Snapshot, chain: [Step]) -> List<(Size, [Size])> {
  var lists = List<(Size, [Size])>()
  for at, step in chain {
    for test in step.tests {
      if features.of_test(test) is some(feature) { lists.push((at, page.having(feature))) }
    }
  }

  lists
}

// Returns the positions that the steps could lead to from the anchors, unless there are `limit`.
fn reach(page: Snapshot, anchors: [Size], steps: [Step], limit: Size) -> List<Size>? {
  if anchors.size >= limit { return none }

  var positions = List<Size>(), done: Size = 0
  for anchor in anchors {
    start = max(anchor, done)
    done = max(horizon(page, anchor, steps), start)
    if positions.size + done - start >= limit { return none }
    for position in start..done { positions.push(position) }
  }

  positions
}

// Wherever the steps lead from the element at `position`, it's before the result.
fn horizon(page: Snapshot, position: Size, steps: [Step]) -> Size {
  node = page.nodes[position]
  step = steps.first() else return position + 1
  match step.relation {
    :descendant | :child => node.end
    :later_sibling => page.nodes[node.parent else return node.end].end
    :next_sibling => if node.end < page.nodes.size {
      horizon(page, node.end, steps[1..])
    } else {
      node.end
    }
  }
}
