// Finds out whether a chain would match any element of a sample but the wanted one.
//
// A proposal tries thousands of chains that differ in one step, and on a page of like elements a
// search for each would read all of it. So this works out, as a set, where that step would have to
// be in a rival's match. Trying the step is then an intersection.
part of sample

// Positions in the snapshot.
type Places = BitSet

// Tries other tests in place of one step's. The chain has to match the wanted element in each
// sample, whichever tests are tried.
pub type Trial {
  chain: [Step],
  at: Size,
  places: List<Places> = [],  // for that step, in each sample that has been needed so far
}

pub fn Trial.new(chain: [Step], at: Size) -> Trial { Trial { chain, at } }

pub fn Trial.is_unique_with(edit self, tests: [Test], edit samples: [Sample]) -> Bool {
  from constants  // The samples keep no borrow of the chain.

  for i, edit sample in samples {
    if i == @places.size { @places.push(sample.places_for(@chain, @at)) }
    if not sample.passing(@places[i], tests).is_empty() { return false }
  }

  true
}

// Whether the chain, as it stands, matches nothing but the wanted element in each sample.
pub fn is_unique(chain: [Step], edit samples: [Sample]) -> Bool {
  var trial = Trial(chain, 0)
  trial.is_unique_with(chain[0].tests, edit samples)
}

// The chain has a rival just if an element in one of these places passes its step at `at`.
fn Sample.places_for(edit self, chain: [Step], at: Size) -> Places {
  var reached = @everywhere()
  for i in 0..at {
    reached = @followers(@passing(reached, chain[i].tests), chain[i + 1].relation)
  }

  reached.retain_all(@places_before(chain[at + 1..]))
  reached
}

fn Sample.everywhere(self) -> Places { Places().complement(@page.nodes.size) }

// The places from which these steps lead to a rival.
fn Sample.places_before(edit self, steps: [Step]) -> Places {
  var places = @everywhere()
  places.remove(@wanted)
  for depth in 0..steps.size {
    step = steps[steps.size - 1 - depth]
    if @trail.get(depth)?.0 != step {
      @trail.truncate(depth)
      @trail.push((step, @leaders(@passing(places, step.tests), step.relation)))
    }

    places = @trail[depth].1
  }

  places
}

fn Sample.passing(edit self, take places: Places, tests: [Test]) -> Places {
  for test in tests {
    if places.is_empty() { break }
    if @known.get(test) is some(known) {
      places.retain_all(known)
      continue
    }

    all = @all_passing(test)
    places.retain_all(all)

    // There may be a great many rare tests, and an index has each one's few elements at hand.
    is_rare = all.count() * 64 < @page.nodes.size
    if not is_rare or test is :nth(_) | :nth_last(_) | :root { @known[test] = all }
  }

  places
}

// If two features have the same hash, this can have too many. That can only hide a selector.
fn Sample.all_passing(self, test: Test) -> Places {
  if features.of_test(test) is some(feature) { return Places.of(@page.having(feature)) }

  match test {
    :text_is(text) => Places.of((@texts else panic("text is in use")).having(text))
    :has([[step]]) => @leaders(@all_passing(step.tests[0]), step.relation)
    else => {
      var all = Places()
      for position, node in @page.nodes {
        if node_could_pass(node, test) { all.add(position) }
      }

      all
    }
  }
}

// The elements to which any of these stands as `relation` asks.
fn Sample.leaders(self, places: Places, relation: Relation) -> Places {
  var found = Places()
  for start in places.iter() {
    var position = start
    loop {
      position = @page.nodes[position].neighbor(relation.is_sibling) else break
      if not found.add(position) or relation.is_direct { break }
    }
  }

  found
}

// The elements that stand to any of these as `relation` asks.
fn Sample.followers(self, places: Places, relation: Relation) -> Places {
  nodes = @page.nodes
  var found = Places()
  for start in places.iter() {
    if not relation.is_direct and found.has(start) { continue }

    var next = if relation.is_sibling { nodes[start].end } else { start + 1 }
    end = nodes[if relation.is_sibling { nodes[start].parent else start } else { start }].end
    while next < end {
      found.add(next)
      if relation is :next_sibling { break }
      next = if relation is :descendant { next + 1 } else { nodes[next].end }
    }
  }

  found
}
