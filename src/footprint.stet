// Works out which calls a batch could affect, so that the others needn't search the page again.
// It may name a call that turns out to be unaffected, but must never leave out one that is.
part footprint_proof

import ./changes { Handle }
import ./content { Content }
import ./difference { Difference }
import ./features { Feature }
import ./matching { content_could_fit }
import ./selector { Selector, Step, Test, relative_chains }
import ./tree { Tree }

// Every call may have to try each of these, so a larger batch goes by its features alone.
const max_touched = 1000

// The features of the elements that a batch involved.
pub type Footprint {
  pub readonly placed: Set<Feature> = Set(),  // of those that were created, removed or moved
  pub readonly edited: Set<Feature> = Set(),  // of the attributes that changed, before and after
  // of the changed ones and their ancestors, as they are now
  pub readonly around: Set<Feature> = Set(),
  pub readonly is_reordered: Bool = false,  // whether any element's children changed
  pub readonly is_reworded: Bool = false,   // whether any element's own text changed
  // The features don't say which go together, so a small batch also has the contents themselves:
  // of those that were placed, and of those whose attributes changed, before and after.
  pub readonly touched: List<Frozen<Content>>?,
}

pub fn Footprint.of(before: Tree, after: Tree, difference: Difference) -> Footprint {
  claim result.covers(before, after, difference)

  var footprint = Footprint { touched: touched_contents(before, after, difference) }
  add_features(edit footprint.placed, before, difference.removed)
  add_features(edit footprint.placed, after, difference.arrived.keys())
  add_features(edit footprint.around, after, difference.disturbed.keys())
  for done, handle in difference.changed {
    invariant every it in difference.changed[..done] { footprint.has_changes(before, after, it) }

    was = before.at(handle)
    now = after.at(handle)
    add_edits(edit footprint.edited, was.content.value, now.content.value)
    add_edits(edit footprint.edited, now.content.value, was.content.value)
    if was.children != now.children { footprint.is_reordered = true }
    if was.content.text != now.content.text { footprint.is_reworded = true }
  }

  footprint
}

fn touched_contents(before: Tree, after: Tree, difference: Difference) -> List<Frozen<Content>>? {
  claim if result is some(contents) { has_touched(contents, before, after, difference) }

  Difference { changed, removed, arrived, .. } = difference
  if changed.size + removed.size + arrived.size > max_touched { return none }

  edited = changed.filter(it => before.at(it).content.attributes != after.at(it).content.attributes)
  (removed + edited).map(it => copy before.at(it).content)
    + (arrived.keys() + edited).map(it => copy after.at(it).content)
}

fn add_features(edit set: Set<Feature>, tree: Tree, handles: [Handle]) {
  claim every it: Feature {
    if (old set).has(it) { set.has(it) }
  }

  claim every handle in handles { has_features(set, tree, handle) }

  for handle in handles { set.extend(tree.at(handle).content.features()) }
}

fn add_edits(edit edited: Set<Feature>, content: Content, other: Content) {
  claim every it: Feature {
    if (old edited).has(it) { edited.has(it) }
  }

  claim has_edits(edited, content, other)

  for name, value in content.attributes {
    if other.attributes.get(name) != value { edited.extend(features.of_attribute(name, value)) }
  }
}

// What a selector depends on, worked out once for each call.
pub type Interest { chains: List<List<Link>> }

// The same for one of its steps.
data Link {
  step: Step,
  needs: List<Feature>,     // what an element has to have to pass
  mentions: List<Feature>,  // those, and the ones in `:not(…)`
  uses_siblings: Bool,
  uses_text: Bool,              // through `:text`, `:contains` or `:empty`
  is_sibling: Bool,             // of the element of the step before
  is_ancestor: Bool,            // of the elements of all the later steps
  relatives: List<List<Link>>,  // the chains of each `:has`
}

pub fn Interest.of(selector: Selector) -> Interest {
  claim result.is_of(selector)

  Interest { chains: selector.chains.map(chain => links(chain)) }
}

fn links(chain: [Step]) -> List<Link> {
  claim are_links_of(result, chain)

  // allow(may-not-terminate): it only recurses into a `:has`, which can't be nested.
  List.filled_by(chain.size, at => link(chain, at))
}

fn link(chain: [Step], at: Int) -> Link {
  claim result.is_of(chain, at)

  step = chain[at]
  all_tests = step.all_tests()
  chains = relative_chains(all_tests)
  relatives = chains.map(it => links(it))
  prove every it in chains {
    any other in relatives { are_links_of(other, it) }
  }

  Link {
    step,
    needs: step.tests.filter_map(features.of_test),
    mentions: all_tests.filter_map(features.of_test),
    uses_siblings: step.relation.is_sibling
      or all_tests.any(test => test is :nth(_) | :nth_last(_)),
    uses_text: all_tests.any(test => test is :empty | :text_is(_) | :text_contains(_)),
    is_sibling: step.relation.is_sibling,
    is_ancestor: chain.get(at + 1) is some(next) and not next.relation.is_sibling,
    relatives,
  }
}

// What has to stay as it was, for a call to be unaffected.
pub type Scope =
  | match_list    // which elements match, and their order
  | with_insides  // that, and all that's in or below a match

// Whether the batch could have changed anything in that scope.
pub fn Footprint.could_affect(self, interest: Interest, scope: Scope) -> Bool {
  claim never panics
  claim terminates
  claim every selector: Selector {
    if not result and interest.is_of(selector) { @misses_all(selector, scope) }
  }

  interest.chains.any(chain => @could_affect_chain(chain, scope, link => @could_affect_has(link)))
}

// A match comes or goes in one of two ways. Some step's element has a change in its attributes, its
// siblings or what it holds, or the match itself is created, removed or moved (perhaps with an
// ancestor). Each happens below the elements of the earlier ancestor steps. So if the batch did
// nothing below such an element, the later steps don't matter.
fn Footprint.could_affect_chain(
  self,
  chain: [Link],
  scope: Scope,
  could_affect_has: fn(Link) -> Bool,
) -> Bool {
  spec is_wary = every it in chain { could_affect_has(it) or @spares_relatives(it) }
  claim every steps: List<Step> {
    if not result and are_links_of(chain, steps) and is_wary {
      any stop in 0..steps.size { @misses(steps, stop, scope) }
    }
  }

  for at, link in chain {
    invariant every steps: List<Step> {
      if are_links_of(chain, steps) and is_wary {
        every i in 0..at { @spares_step(steps[i]) }
      }
    }

    if link.mentions.any(feature => @edited.has(feature)) and not @is_clear_of(link.step) {
      return true
    }

    if link.uses_siblings and @is_reordered { return true }
    if link.uses_text and (@is_reworded or @is_reordered) and @surrounds(link) { return true }
    if could_affect_has(link) { return true }
    prove every steps: List<Step> {
      if are_links_of(chain, steps) and is_wary { @spares_step(steps[at]) }
    } by {
      spares_linked_step(self, link, steps, at)
    }

    if link.is_ancestor and not @surrounds(link) { return false }
  }

  last = chain.last() else return true

  if scope is :with_insides { return @surrounds(last) }
  not @placed.is_empty()
    and last.needs.all(feature => @placed.has(feature))
    and not @is_clear_of(last.step)
}

// A `:has` can only give another answer if one of its chains could, as a selector of its own. And
// unless that chain begins with a sibling, it only looks below the step's element.
fn Footprint.could_affect_has(self, link: Link) -> Bool {
  claim result or @spares_relatives(link)

  link.relatives.any(chain => {
    is_out_of_sight = chain.first() is some(first) and not first.is_sibling and not @surrounds(link)
    not is_out_of_sight
      and @could_affect_chain(chain, :match_list, inner => not inner.relatives.is_empty())
  })
}

// Whether no element that the batch placed or edited could pass the step, before it or after.
pub fn Footprint.is_clear_of(self, step: Step) -> Bool {
  @touched is some(contents) and not contents.any(content => content_could_fit(content.value, step))
}

// Whether something could have happened in or below an element that passes this step. One that has
// just stopped passing is found through `edited`.
fn Footprint.surrounds(self, link: Link) -> Bool {
  link.needs.all(feature => @around.has(feature) or @placed.has(feature))
}
