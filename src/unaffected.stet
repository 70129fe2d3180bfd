// Proves that a batch can't have affected a call that its footprint passes over.
//
// The idea is that every match, before the batch or after it, is an element that stays where it
// was, and that such an element matches in both trees or in neither.
import ./changes { Handle }
import ./content { Content }
import ./difference { Difference, differs, is_disturbed, unmoved }
import ./features { Feature }
import ./footprint { Footprint, Scope, has_content, has_features }
import ./fresh {
  distance, family, fits, follows, found, leads, matches, neighbor, passes, passes_all, selects,
  slot_of, stands,
}
import ./matching { compares, content_could_pass, content_could_fit }
import ./order { order_from, page_order }
import ./selector { Operator, Relation, Selector, Step, Test }
import ./tree { Tree, root }

// A batch, by the trees on both sides of it and what was worked out from them.
pub spec data Batch { before: Tree, after: Tree, difference: Difference, footprint: Footprint }

pub spec fn Batch.is_covered(self) -> Bool {
  @difference.covers(@before, @after) and @footprint.covers(@before, @after, @difference)
}

// A fresh search finds the same elements in the same order. If the scope takes in their insides,
// nothing has changed there either.
pub proof fn changes_no_match(batch: Batch, selector: Selector, scope: Scope) {
  require batch.is_covered(), batch.footprint.misses_all(selector, scope)
  claim found(batch.before, selector) == found(batch.after, selector)
  claim if scope is :with_insides {
    every it: Handle {
      if found(batch.after, selector).has(it) { not is_disturbed(batch.before, batch.after, it) }
    }
  }

  prove every it: Handle {
    selects(batch.before, selector, it) == selects(batch.after, selector, it)
      and (not selects(batch.after, selector, it) or batch.is_safe(it, scope))
  } by {
    prove every chain in selector.chains { batch.agrees(chain, it, scope) } by {
      prove every stop in 0..chain.size {
        if batch.footprint.misses(chain, stop, scope) { batch.agrees(chain, it, scope) }
      } by {
        chain_agrees(batch, chain, stop, scope, it)
      }
    }
  }

  children_keep_order(batch, root)
  matches_keep_order(batch, selector, root, 0, 0)
}

// Whether an element has the same ancestors in both trees, and neither it nor any of those has been
// moved among its siblings.
spec fn Batch.stays(self, handle: Handle) -> Bool {
  claim if result {
    @before.content_of(handle) is not none and @after.content_of(handle) is not none
  }

  decreases @before.rank(handle)

  parent = @before.parent_of(handle) else return handle == root
  @after.parent_of(handle) == parent
    and (not @difference.arrived.has(handle)
      or @before.children_of(parent) == @after.children_of(parent))
    and @stays(parent)
}

// Whether an element stays, and nothing has changed in or below it.
spec fn Batch.is_calm(self, handle: Handle) -> Bool {
  @stays(handle) and not @difference.disturbed.has(handle)
}

spec fn Batch.is_safe(self, handle: Handle, scope: Scope) -> Bool {
  if scope is :with_insides { @is_calm(handle) } else { @stays(handle) }
}

spec fn Batch.tree(self, is_after: Bool) -> Tree {
  if is_after { @after } else { @before }
}

spec fn Batch.agrees(self, chain: [Step], handle: Handle, scope: Scope) -> Bool {
  is_match = matches(@after, chain, chain.size - 1, handle)
  is_match == matches(@before, chain, chain.size - 1, handle)
    and (not is_match or @is_safe(handle, scope))
}

proof fn chain_agrees(batch: Batch, chain: [Step], stop: Int, scope: Scope, handle: Handle) {
  require batch.is_covered(), batch.footprint.misses(chain, stop, scope)
  claim batch.agrees(chain, handle, scope)

  match_is_safe(batch, false, chain, stop, scope, handle)
  match_is_safe(batch, true, chain, stop, scope, handle)
  if batch.stays(handle) {
    matches_in_both(batch, chain, stop, scope, chain.size - 1, handle)
  }
}

proof fn match_is_safe(
  batch: Batch,
  is_after: Bool,
  chain: [Step],
  stop: Int,
  scope: Scope,
  handle: Handle,
) {
  require batch.is_covered(), batch.footprint.misses(chain, stop, scope)
  claim if matches(batch.tree(is_after), chain, chain.size - 1, handle) {
    batch.is_safe(handle, scope)
  }

  if stop < chain.size - 1 {
    follows_in_calm(batch, is_after, chain, stop, chain.size - 1, handle)
    child_is_calm(batch, is_after, handle)
  } else if fits(batch.tree(is_after), handle, chain[stop]) {
    leaves_features(batch, is_after, chain[stop], handle)
  }
}

// An element that passes a step which the batch is far from is calm.
proof fn leaves_features(batch: Batch, is_after: Bool, step: Step, handle: Handle) {
  require batch.is_covered(),
    batch.footprint.spares_step(step),
    fits(batch.tree(is_after), handle, step)
  claim if batch.footprint.is_far_from(step) { batch.is_calm(handle) }
  claim if batch.footprint.placed_none_like(step) { batch.stays(handle) }

  stays_unless_placed(batch, handle)
  if batch.footprint.is_clear_of(step) { is_untouched(batch, is_after, step, handle) }
  latest = batch.tree(batch.after.has(handle))
  prove batch.stays(handle) or has_features(batch.footprint.placed, latest, handle)

  // A disturbed element has left its features too, so the step can't be far from it either.
  prove not batch.difference.disturbed.has(handle)
    or has_features(batch.footprint.around, batch.after, handle)
  prove latest.content_of(handle) is some(content)
    and content.has_feature(features.of_tag(content.tag))
  prove every test in step.tests {
    if features.of_test(test) is some(feature) {
      latest.content_of(handle) is some(content) and content.has_feature(feature)
    }
  } by {
    if batch.before.has(handle)
        and batch.after.has(handle)
        and not batch.footprint.is_clear_of(step) {
      content_passes_in_both(batch, test, handle)
    }

    passing_has_feature(latest, test, handle)
  }
}

// An element that passes a step which the batch is clear of was neither placed nor edited.
proof fn is_untouched(batch: Batch, is_after: Bool, step: Step, handle: Handle) {
  require batch.is_covered(),
    batch.footprint.is_clear_of(step),
    fits(batch.tree(is_after), handle, step)
  claim batch.stays(handle)
  claim every test: Test {
    if test.is_of_content() { batch.passes_same(test, handle) }
  }

  stays_unless_placed(batch, handle)
  prove batch.tree(is_after).content_of(handle) is some(content)
    and content_could_fit(content, step)
  prove not has_content(batch.footprint.touched else [], batch.tree(is_after), handle)
  if batch.before.content_of(handle) is some(was) and batch.after.content_of(handle) is some(now) {
    prove was.attributes == now.attributes by {
      prove was == now or batch.difference.changed.has(handle)
    }

    passes_alike(was, now, step)
    prove not has_content(batch.footprint.touched else [], batch.after, handle)
  }
}

proof fn passes_alike(was: Content, now: Content, step: Step) {
  require was.tag == now.tag, was.attributes == now.attributes
  claim every test: Test {
    content_could_pass(was, test) == content_could_pass(now, test)
  }

  claim content_could_fit(was, step) == content_could_fit(now, step)
}

proof fn stays_unless_placed(batch: Batch, handle: Handle) {
  require batch.difference.covers(batch.before, batch.after)
  claim if batch.after.has(handle) and not batch.difference.arrived.has(handle) {
    batch.stays(handle)
  }

  decreases batch.after.rank(handle)

  if batch.after.parent_of(handle) is some(parent) { stays_unless_placed(batch, parent) }
}

proof fn passing_has_feature(tree: Tree, test: Test, handle: Handle) {
  claim if passes(tree, handle, test) and features.of_test(test) is some(feature) {
    tree.content_of(handle) is some(content) and content.has_feature(feature)
  }

  claim if passes(tree, handle, test) and test is :has_attribute(name) | :compare(name, _, _) {
    features.of_test(test) is some(feature)
      and tree.content_of(handle) is some(content)
      and content.attributes.get(name) is some(value)
      and features.is_of_attribute(feature, name, value)
  }

  match test {
    :has_attribute(name) | :compare(name, _, _) => if tree.content_of(handle) is some(content)
        and content.attributes.get(name) is some(value)
        and features.of_test(test) is some(feature)
        and passes(tree, handle, test) {
      if test is :compare(_, operator, wanted) {
        compared_has_feature(name, operator, wanted, value)
      }

      prove features.is_of_attribute(feature, name, value)
    }
    else => {}
  }
}

proof fn compared_has_feature(name: Text, operator: Operator, wanted: Text, value: Text) {
  require compares(value, operator, wanted)
  claim features.of_test(:compare(name, operator, wanted)) is some(feature)
    and features.is_of_attribute(feature, name, value)
}

proof fn content_passes_in_both(batch: Batch, test: Test, handle: Handle) {
  require batch.is_covered(),
    batch.footprint.spares_test(test, true),
    batch.before.has(handle),
    batch.after.has(handle)
  claim if features.of_test(test) is not none {
    passes(batch.before, handle, test) == passes(batch.after, handle, test)
  }

  passing_has_feature(batch.before, test, handle)
  passing_has_feature(batch.after, test, handle)
  prove not differs(batch.before, batch.after, handle)
    or batch.footprint.has_changes(batch.before, batch.after, handle)
}

// Nothing has changed below a calm element.
proof fn child_is_calm(batch: Batch, is_after: Bool, handle: Handle) {
  require batch.difference.covers(batch.before, batch.after)
  claim if batch.tree(is_after).parent_of(handle) is some(parent) and batch.is_calm(parent) {
    batch.is_calm(handle)
      and not differs(batch.before, batch.after, handle)
      and family(batch.before, handle) == family(batch.after, handle)
  }

  if batch.tree(is_after).parent_of(handle) is some(parent) and batch.is_calm(parent) {
    prove batch.after.is_within(parent, parent)
    prove batch.before.children_of(parent) == batch.after.children_of(parent)
    prove batch.before.children_of(parent).has(handle)
    prove batch.stays(handle) and batch.after.is_within(handle, handle)
    prove every it: Handle {
      if batch.after.is_within(it, handle) { batch.after.is_within(it, parent) }
    } by {
      tree.is_within_parent(batch.after, it, handle)
    }
  }
}

// The steps after `stop` only reach elements whose parents are calm.
proof fn follows_in_calm(
  batch: Batch,
  is_after: Bool,
  chain: [Step],
  stop: Int,
  at: Int,
  handle: Handle,
) {
  require batch.is_covered(),
    0 <= stop < at < chain.size,
    batch.footprint.spares_step(chain[stop]),
    batch.footprint.is_far_from(chain[stop]),
    not chain[stop + 1].relation.is_sibling

  spec side = batch.tree(is_after)
  claim if follows(side, chain, at, handle) {
    side.parent_of(handle) is some(parent) and batch.is_calm(parent)
  }

  decreases (at, distance(side, chain, at, handle))

  if neighbor(side, handle, chain[at].relation.is_sibling) is some(other) {
    follows_in_calm(batch, is_after, chain, stop, at, other)
    child_is_calm(batch, is_after, other)
    if at - 1 > stop {
      follows_in_calm(batch, is_after, chain, stop, at - 1, other)
    } else if fits(side, other, chain[stop]) {
      leaves_features(batch, is_after, chain[stop], other)
    }
  }
}

proof fn matches_in_both(
  batch: Batch,
  chain: [Step],
  stop: Int,
  scope: Scope,
  at: Int,
  handle: Handle,
) {
  require batch.is_covered(),
    batch.footprint.misses(chain, stop, scope),
    batch.stays(handle),
    0 <= at < chain.size
  claim follows(batch.before, chain, at, handle) == follows(batch.after, chain, at, handle)
  claim matches(batch.before, chain, at, handle) == matches(batch.after, chain, at, handle)
  decreases (at, distance(batch.before, chain, at, handle))

  if at <= stop or (batch.before.parent_of(handle) is some(parent) and batch.is_calm(parent)) {
    if at <= stop {
      spared_step_sees_same(batch, chain[at], handle)
    } else {
      calm_step_sees_same(batch, chain[at], handle)
    }

    if at > 0 and neighbor(batch.before, handle, chain[at].relation.is_sibling) is some(other) {
      matches_in_both(batch, chain, stop, scope, at - 1, other)
      matches_in_both(batch, chain, stop, scope, at, other)
    }
  } else {
    follows_in_calm(batch, false, chain, stop, at, handle)
    follows_in_calm(batch, true, chain, stop, at, handle)
  }
}

// Whether a step gives an element the same verdict in both trees, and goes on to the same neighbor.
spec fn Batch.looks_same(self, step: Step, handle: Handle) -> Bool {
  fits(@before, handle, step) == fits(@after, handle, step)
    and @keeps_neighbor(handle, step.relation)
}

spec fn Batch.keeps_neighbor(self, handle: Handle, relation: Relation) -> Bool {
  other = neighbor(@before, handle, relation.is_sibling)
  other == neighbor(@after, handle, relation.is_sibling)
    and if other is some(it) { @stays(it) } else { true }
}

spec fn Batch.passes_same(self, test: Test, handle: Handle) -> Bool {
  passes(@before, handle, test) == passes(@after, handle, test)
}

proof fn spared_family_is_same(batch: Batch, relation: Relation, handle: Handle) {
  require batch.is_covered(), batch.stays(handle)
  claim batch.footprint.is_reordered or family(batch.before, handle) == family(batch.after, handle)
  claim (relation.is_sibling and batch.footprint.is_reordered)
    or batch.keeps_neighbor(handle, relation)

  if batch.before.parent_of(handle) is some(parent) {
    prove not differs(batch.before, batch.after, parent)
      or batch.footprint.has_changes(batch.before, batch.after, parent)
  }
}

proof fn spared_step_sees_same(batch: Batch, step: Step, handle: Handle) {
  require batch.is_covered(), batch.footprint.spares_step(step), batch.stays(handle)
  claim batch.looks_same(step, handle)

  spared_family_is_same(batch, step.relation, handle)
  if fits(batch.before, handle, step) or fits(batch.after, handle, step) {
    leaves_features(batch, fits(batch.after, handle, step), step, handle)
    if batch.footprint.is_clear_of(step) {
      is_untouched(batch, fits(batch.after, handle, step), step, handle)
    }

    is_far = batch.footprint.is_far_from(step)

    // Each test that the footprint spares gives the same answer, and so does each in a `:not`.
    prove every test in step.tests { batch.passes_same(test, handle) } by {
      if batch.footprint.spares_test(test, is_far) {
        spared_test_sees_same(batch, test, is_far, handle)
      }
    }

    prove every tests in step.exclusions {
      passes_all(batch.before, handle, tests) == passes_all(batch.after, handle, tests)
    } by {
      prove every test in tests { batch.passes_same(test, handle) } by {
        if batch.footprint.spares_test(test, is_far) {
          spared_test_sees_same(batch, test, is_far, handle)
        }
      }
    }
  }
}

proof fn spared_test_sees_same(batch: Batch, test: Test, is_far: Bool, handle: Handle) {
  require batch.is_covered(),
    batch.footprint.spares_test(test, is_far),
    if is_far { batch.is_calm(handle) } else { batch.stays(handle) }
  claim batch.passes_same(test, handle)

  match test {
    :tag(_) | :has_attribute(_) | :compare(_, _, _) => content_passes_in_both(batch, test, handle)
    :nth(_) | :nth_last(_) | :root => spared_family_is_same(batch, :child, handle)
    :empty | :text_is(_) | :text_contains(_) => if is_far {
      calm_text_is_same(batch, handle)
    } else {
      spared_text_is_same(batch, handle)
    }
    :has(chains) => prove every chain in chains {
      leads(batch.before, chain, 0, handle) == leads(batch.after, chain, 0, handle)
    } by {
      if is_far and chain.first() is some(first) and not first.relation.is_sibling {
        calm_chain_leads(batch, false, chain, 0, handle)
        calm_chain_leads(batch, true, chain, 0, handle)
      } else {
        prove every stop in 0..chain.size {
          if batch.footprint.misses(chain, stop, :match_list) {
            leads(batch.before, chain, 0, handle) == leads(batch.after, chain, 0, handle)
          }
        } by {
          missed_chain_leads(batch, false, chain, stop, 0, handle)
          missed_chain_leads(batch, true, chain, stop, 0, handle)
        }
      }
    }
  }
}

// Whether all that a test of text reads is the same in both trees.
spec fn Batch.reads_same(self, handle: Handle) -> Bool {
  @before.content_of(handle) is some(was)
    and @after.content_of(handle) is some(now)
    and was.text == now.text
    and @before.children_of(handle) == @after.children_of(handle)
    and fresh.full_text(@before, handle) == fresh.full_text(@after, handle)
}

proof fn spared_text_is_same(batch: Batch, handle: Handle) {
  require batch.is_covered(),
    batch.stays(handle),
    not batch.footprint.is_reworded,
    not batch.footprint.is_reordered
  claim batch.reads_same(handle)

  prove every it: Handle {
    not differs(batch.before, batch.after, it)
      or batch.footprint.has_changes(batch.before, batch.after, it)
  }

  fresh.reads_same(batch.after, batch.before, handle)
}

proof fn calm_text_is_same(batch: Batch, handle: Handle) {
  require batch.difference.covers(batch.before, batch.after), batch.is_calm(handle)
  claim batch.reads_same(handle)

  prove batch.after.is_within(handle, handle)
  prove every it: Handle {
    if batch.after.is_within(it, handle) { not differs(batch.before, batch.after, it) }
  }

  fresh.reads_same(batch.after, batch.before, handle)
}

// If a missed chain can be followed in one tree, the same elements will do in the other.
proof fn missed_chain_leads(
  batch: Batch,
  is_after: Bool,
  chain: [Step],
  stop: Int,
  at: Int,
  handle: Handle,
) {
  require batch.is_covered(), batch.footprint.misses(chain, stop, :match_list), 0 <= at <= stop

  spec side = batch.tree(is_after)
  spec other_side = batch.tree(not is_after)
  claim if leads(side, chain, at, handle) {
    batch.stays(handle) and leads(other_side, chain, at, handle)
  }

  prove every other: Handle {
    if stands(side, other, chain[at].relation, handle)
        and fits(side, other, chain[at])
        and leads(side, chain, at + 1, other) {
      batch.stays(handle)
        and stands(other_side, other, chain[at].relation, handle)
        and fits(other_side, other, chain[at])
        and leads(other_side, chain, at + 1, other)
    }
  } by {
    if at < stop {
      missed_chain_leads(batch, is_after, chain, stop, at + 1, other)
    } else {
      leaves_features(batch, is_after, chain[at], other)
      if at + 1 < chain.size { calm_chain_leads(batch, is_after, chain, at + 1, other) }
    }

    spared_step_sees_same(batch, chain[at], other)
    spared_relative_stands(batch, is_after, other, chain[at].relation, handle)
  }
}

proof fn spared_relative_stands(
  batch: Batch,
  is_after: Bool,
  handle: Handle,
  relation: Relation,
  leader: Handle,
) {
  spec side = batch.tree(is_after)

  require batch.is_covered(),
    batch.stays(handle),
    not (relation.is_sibling and batch.footprint.is_reordered),
    stands(side, handle, relation, leader)

  claim batch.stays(leader) and stands(batch.tree(not is_after), handle, relation, leader)

  decreases if relation.is_sibling { slot_of(side, handle) } else { side.rank(handle) }

  spared_family_is_same(batch, relation, handle)
  if neighbor(side, handle, relation.is_sibling) is some(nearest) and nearest != leader {
    spared_relative_stands(batch, is_after, nearest, relation, leader)
  }
}

spec fn Batch.has_calm_parent(self, handle: Handle) -> Bool {
  @before.parent_of(handle) is some(parent) and @is_calm(parent)
}

// Whether nothing has changed where `relation` leads from the element.
spec fn Batch.is_calm_toward(self, relation: Relation, handle: Handle) -> Bool {
  if relation.is_sibling { @has_calm_parent(handle) } else { @is_calm(handle) }
}

proof fn calm_step_sees_same(batch: Batch, step: Step, handle: Handle) {
  require batch.difference.covers(batch.before, batch.after), batch.has_calm_parent(handle)
  claim batch.looks_same(step, handle)

  child_is_calm(batch, false, handle)
  prove every test in step.tests { batch.passes_same(test, handle) } by {
    calm_test_sees_same(batch, test, handle)
  }

  prove every tests in step.exclusions {
    passes_all(batch.before, handle, tests) == passes_all(batch.after, handle, tests)
  } by {
    prove every test in tests { batch.passes_same(test, handle) } by {
      calm_test_sees_same(batch, test, handle)
    }
  }
}

proof fn calm_test_sees_same(batch: Batch, test: Test, handle: Handle) {
  require batch.difference.covers(batch.before, batch.after), batch.has_calm_parent(handle)
  claim batch.passes_same(test, handle)

  child_is_calm(batch, false, handle)
  calm_text_is_same(batch, handle)
  if test is :has(chains) {
    prove every chain in chains {
      leads(batch.before, chain, 0, handle) == leads(batch.after, chain, 0, handle)
    } by {
      calm_chain_leads(batch, false, chain, 0, handle)
    }
  }
}

proof fn calm_chain_leads(batch: Batch, is_after: Bool, chain: [Step], at: Int, handle: Handle) {
  require batch.difference.covers(batch.before, batch.after),
    if chain.get(at) is some(step) { batch.is_calm_toward(step.relation, handle) } else { true }

  spec side = batch.tree(is_after)
  spec other_side = batch.tree(not is_after)
  claim if leads(side, chain, at, handle) { leads(other_side, chain, at, handle) }

  if 0 <= at < chain.size {
    prove every other: Handle {
      if stands(side, other, chain[at].relation, handle)
          and fits(side, other, chain[at])
          and leads(side, chain, at + 1, other) {
        stands(other_side, other, chain[at].relation, handle)
          and fits(other_side, other, chain[at])
          and leads(other_side, chain, at + 1, other)
      }
    } by {
      calm_relative_stands(batch, is_after, other, chain[at].relation, handle)
      calm_step_sees_same(batch, chain[at], other)
      calm_chain_leads(batch, is_after, chain, at + 1, other)
    }
  }
}

proof fn calm_relative_stands(
  batch: Batch,
  is_after: Bool,
  handle: Handle,
  relation: Relation,
  leader: Handle,
) {
  spec side = batch.tree(is_after)

  require batch.difference.covers(batch.before, batch.after),
    batch.is_calm_toward(relation, leader),
    stands(side, handle, relation, leader)

  claim batch.has_calm_parent(handle) and batch.is_calm(handle)
  claim stands(batch.tree(not is_after), handle, relation, leader)

  decreases if relation.is_sibling { slot_of(side, handle) } else { side.rank(handle) }

  if neighbor(side, handle, relation.is_sibling) is some(nearest) {
    if nearest != leader {
      calm_relative_stands(batch, is_after, nearest, relation, leader)
    }

    child_is_calm(batch, false, nearest)
    prove side.parent_of(handle) is some(parent) and batch.is_calm(parent)
    child_is_calm(batch, is_after, handle)
  }
}

spec fn Batch.staying(self, handles: [Handle]) -> [Handle] { handles.filter(it => @stays(it)) }

proof fn children_keep_order(batch: Batch, parent: Handle) {
  require batch.difference.covers(batch.before, batch.after), batch.stays(parent)

  spec was = batch.before.children_of(parent)
  spec now = batch.after.children_of(parent)
  claim batch.staying(was) == batch.staying(now)

  if was != now {
    prove every it in was + now {
      batch.stays(it)
        == (batch.before.has(it) and batch.after.has(it) and not batch.difference.arrived.has(it))
    }

    prove batch.staying(was) == unmoved(was, batch.before, batch.after, batch.difference.arrived)
    prove batch.staying(now) == unmoved(now, batch.before, batch.after, batch.difference.arrived)
  }
}

spec fn Batch.picked(self, is_after: Bool, selector: Selector, handles: [Handle]) -> [Handle] {
  handles.filter(it => selects(@tree(is_after), selector, it))
}

// Goes along an element's old and new children side by side, and skips those that don't stay.
proof fn matches_keep_order(batch: Batch, selector: Selector, parent: Handle, i: Int, j: Int) {
  spec was = batch.before.children_of(parent)
  spec now = batch.after.children_of(parent)

  require batch.difference.covers(batch.before, batch.after),
    0 <= i <= was.size,
    0 <= j <= now.size,
    batch.staying(was[i..]) == batch.staying(now[j..]),
    every it: Handle {
      selects(batch.before, selector, it) == selects(batch.after, selector, it)
        and (not selects(batch.after, selector, it) or batch.stays(it))
    }

  claim batch.picked(false, selector, order_from(batch.before, parent, i))
    == batch.picked(true, selector, order_from(batch.after, parent, j))

  decreases (batch.before.height(parent), was.size - i + now.size - j)

  if i < was.size { takes_first(batch, was, i) }
  if j < now.size { takes_first(batch, now, j) }
  if i < was.size and not batch.stays(was[i]) {
    none_stays_within(batch, false, was[i])
    prove batch.picked(false, selector, page_order(batch.before, was[i])).is_empty()
    picks_first(batch, false, selector, parent, i)
    matches_keep_order(batch, selector, parent, i + 1, j)
  } else if j < now.size and not batch.stays(now[j]) {
    none_stays_within(batch, true, now[j])
    prove batch.picked(true, selector, page_order(batch.after, now[j])).is_empty()
    picks_first(batch, true, selector, parent, j)
    matches_keep_order(batch, selector, parent, i, j + 1)
  } else if i < was.size {
    prove j < now.size
      and batch.staying(was[i..])[0] == was[i]
      and batch.staying(now[j..])[0] == now[j]
    prove batch.staying(was[i + 1..]) == batch.staying(was[i..])[1..]
    children_keep_order(batch, was[i])
    matches_keep_order(batch, selector, was[i], 0, 0)
    matches_keep_order(batch, selector, parent, i + 1, j + 1)
    prove batch.picked(false, selector, page_order(batch.before, was[i]))
      == batch.picked(true, selector, page_order(batch.after, now[j]))
    picks_first(batch, false, selector, parent, i)
    picks_first(batch, true, selector, parent, j)
  } else {
    prove j == now.size
  }
}

proof fn takes_first(batch: Batch, handles: [Handle], slot: Int) {
  require 0 <= slot < handles.size

  spec rest = batch.staying(handles[slot + 1..])
  claim batch.staying(handles[slot..])
    == if batch.stays(handles[slot]) { [handles[slot]] + rest } else { rest }
}

proof fn picks_first(batch: Batch, is_after: Bool, selector: Selector, parent: Handle, slot: Int) {
  spec side = batch.tree(is_after)

  require 0 <= slot < side.children_of(parent).size

  claim batch.picked(is_after, selector, order_from(side, parent, slot))
    == batch.picked(is_after, selector, page_order(side, side.children_of(parent)[slot]))
      + batch.picked(is_after, selector, order_from(side, parent, slot + 1))
}

proof fn none_stays_within(batch: Batch, is_after: Bool, top: Handle) {
  require batch.tree(is_after).has(top), not batch.stays(top)
  claim every it in page_order(batch.tree(is_after), top) { not batch.stays(it) } by {
    order.counts_those_within(batch.tree(is_after), top, it)
    ancestor_stays(batch, is_after, it, top)
  }
}

proof fn ancestor_stays(batch: Batch, is_after: Bool, handle: Handle, top: Handle) {
  claim if batch.stays(handle) and batch.tree(is_after).is_within(handle, top) { batch.stays(top) }
  decreases batch.before.rank(handle)

  if batch.before.parent_of(handle) is some(parent) { ancestor_stays(batch, is_after, parent, top) }
}
