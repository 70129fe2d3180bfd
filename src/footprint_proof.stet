// What a footprint and an interest are proved to hold.
part of footprint

// Whether the footprint has the features of all that the difference names.
pub spec fn Footprint.covers(self, before: Tree, after: Tree, difference: Difference) -> Bool {
  (every it in difference.removed { has_features(@placed, before, it) })
    and (every it in difference.arrived { has_features(@placed, after, it) })
    and (every it in difference.disturbed { has_features(@around, after, it) })
    and (every it in difference.changed { @has_changes(before, after, it) })
    and if @touched is some(contents) {
      has_touched(contents, before, after, difference)
    } else {
      true
    }
}

pub spec fn has_touched(
  contents: [Frozen<Content>],
  before: Tree,
  after: Tree,
  difference: Difference,
) -> Bool {
  (every it in difference.removed { has_content(contents, before, it) })
    and (every it in difference.arrived { has_content(contents, after, it) })
    and every it in difference.changed {
      before.content_of(it)?.attributes == after.content_of(it)?.attributes
        or (has_content(contents, before, it) and has_content(contents, after, it))
    }
}

pub spec fn has_content(contents: [Frozen<Content>], tree: Tree, handle: Handle) -> Bool {
  any it in contents { identical(tree.content_of(handle), some(it.value)) }
}

pub spec fn has_features(set: Set<Feature>, tree: Tree, handle: Handle) -> Bool {
  tree.content_of(handle) is some(content) and every it: Feature {
    if content.has_feature(it) { set.has(it) }
  }
}

pub spec fn Footprint.has_changes(self, before: Tree, after: Tree, handle: Handle) -> Bool {
  before.content_of(handle) is some(was)
    and after.content_of(handle) is some(now)
    and has_edits(@edited, was, now)
    and has_edits(@edited, now, was)
    and (@is_reordered or before.children_of(handle) == after.children_of(handle))
    and (@is_reworded or was.text == now.text)
}

pub spec fn has_edits(edited: Set<Feature>, content: Content, other: Content) -> Bool {
  every name, value in content.attributes {
    every it: Feature {
      if other.attributes.get(name) != value and features.is_of_attribute(it, name, value) {
        edited.has(it)
      }
    }
  }
}

pub spec fn Interest.is_of(self, selector: Selector) -> Bool {
  @chains.size == selector.chains.size
    and every i, chain in selector.chains { are_links_of(@chains[i], chain) }
}

spec fn are_links_of(all: [Link], chain: [Step]) -> Bool {
  all.size == chain.size and every at, it in all { it.is_of(chain, at) }
}

spec fn Link.is_of(self, chain: [Step], at: Int) -> Bool {
  step = chain.get(at) else return false
  identical(@step, step)
    and (every feature in @needs {
      any test in step.tests { features.of_test(test) == feature }
    })
    and (every test in step.tests { @watches(test) })
    and (every tests in step.exclusions {
      every test in tests { @watches(test) }
    })
    and @is_sibling == step.relation.is_sibling
    and (@uses_siblings or not step.relation.is_sibling)
    and (not @is_ancestor or (chain.get(at + 1) is some(next) and not next.relation.is_sibling))
}

spec fn Link.watches(self, test: Test) -> Bool {
  if features.of_test(test) is some(feature) {
    @mentions.has(feature)
  } else {
    match test {
      :root => true
      :empty | :text_is(_) | :text_contains(_) => @uses_text
      :has(chains) => every chain in chains {
        any it in @relatives { are_links_of(it, chain) }
      }
      else => @uses_siblings
    }
  }
}

spec fn Footprint.spares_relatives(self, link: Link) -> Bool {
  every chain in link.relatives {
    every steps: List<Step> {
      if are_links_of(chain, steps) { @spares_relative(steps, not @surrounds(link)) }
    }
  }
}

pub spec fn Footprint.misses_all(self, selector: Selector, scope: Scope) -> Bool {
  every chain in selector.chains {
    any stop in 0..chain.size { @misses(chain, stop, scope) }
  }
}

// Whether the batch is too far from the chain to affect it. It touched nothing that the steps up to
// `stop` test, and either did nothing in or below an element of that step, or that step is the last
// and no element that could pass it came, went or moved.
pub spec fn Footprint.misses(self, chain: [Step], stop: Int, scope: Scope) -> Bool {
  0 <= stop < chain.size
    and (every at in 0..stop + 1 { @spares_step(chain[at]) })
    and if chain.get(stop + 1) is some(next) {
      not next.relation.is_sibling and @is_far_from(chain[stop])
    } else {
      @is_far_from(chain[stop]) or (scope is :match_list and @placed_none_like(chain[stop]))
    }
}

pub spec fn Footprint.spares_step(self, step: Step) -> Bool {
  (every test in step.tests { @spares_test_in(step, test) })
    and (every tests in step.exclusions {
      every test in tests { @spares_test_in(step, test) }
    })
    and not (step.relation.is_sibling and @is_reordered)
}

pub spec fn Footprint.spares_test_in(self, step: Step, test: Test) -> Bool {
  (test.is_of_content() and @is_clear_of(step)) or @spares_test(test, @is_far_from(step))
}

// `is_far` says that nothing happened in or below the elements that the test is tried on.
pub spec fn Footprint.spares_test(self, test: Test, is_far: Bool) -> Bool {
  if features.of_test(test) is some(feature) {
    not @edited.has(feature)
  } else {
    match test {
      :root => true
      :empty | :text_is(_) | :text_contains(_) => is_far or not (@is_reworded or @is_reordered)
      :has(chains) => every chain in chains { @spares_relative(chain, is_far) }
      else => not @is_reordered
    }
  }
}

pub spec fn Footprint.spares_relative(self, chain: [Step], is_far: Bool) -> Bool {
  (is_far and chain.first() is some(first) and not first.relation.is_sibling)
    or any stop in 0..chain.size { @misses(chain, stop, :match_list) }
}

pub spec fn Footprint.is_far_from(self, step: Step) -> Bool {
  any test in step.tests {
    features.of_test(test) is some(feature)
      and not @around.has(feature)
      and not @placed.has(feature)
  }
}

pub spec fn Footprint.placed_none_like(self, step: Step) -> Bool {
  @placed.is_empty() or @is_clear_of(step) or any test in step.tests {
    features.of_test(test) is some(feature) and not @placed.has(feature)
  }
}

proof fn spares_linked_step(footprint: Footprint, link: Link, chain: [Step], at: Int) {
  require link.is_of(chain, at),
    footprint.spares_relatives(link),
    footprint.is_clear_of(link.step)
      or every feature in link.mentions { not footprint.edited.has(feature) },
    not (link.uses_siblings and footprint.is_reordered),
    not (link.uses_text
      and (footprint.is_reworded or footprint.is_reordered)
      and footprint.surrounds(link))
  claim footprint.spares_step(chain[at])
}
