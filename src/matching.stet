// What it means for an element to match a selector. search.stet is proved to agree with this.
import ./content { Content }
import ./fresh { breakable, is_among, tidied }
import ./selector { Operator, Relation, Selector, Series, Step, Test }
import ./snapshot { Node }

pub spec fn selects(nodes: [Node], selector: Selector, position: Int) -> Bool {
  any chain in selector.chains { matches(nodes, chain, chain.size - 1, position) }
}

// Whether the element matches the chain's steps, up to and including the one at `at`.
pub spec fn matches(nodes: [Node], chain: [Step], at: Int, position: Int) -> Bool {
  decreases (max(position, 0), 1)

  if not (0 <= at < chain.size and 0 <= position < nodes.size) { return false }
  fits(nodes, position, chain[at]) and (at == 0 or follows(nodes, chain, at, position))
}

// Whether the element stands, as the step at `at` asks, to one that matches the steps before.
pub spec fn follows(nodes: [Node], chain: [Step], at: Int, position: Int) -> Bool {
  decreases (max(position, 0), 0)

  if not (0 < at < chain.size and 0 <= position < nodes.size) { return false }
  node = nodes[position]
  match chain[at].relation {
    :child => node.parent is some(up) and up < position and matches(nodes, chain, at - 1, up)
    :next_sibling =>
      node.previous is some(back) and back < position and matches(nodes, chain, at - 1, back)
    :descendant => node.parent is some(up)
      and up < position
      and (matches(nodes, chain, at - 1, up) or follows(nodes, chain, at, up))
    :later_sibling => node.previous is some(back)
      and back < position
      and (matches(nodes, chain, at - 1, back) or follows(nodes, chain, at, back))
  }
}

// Whether the element stands to the one at `leader` as `relation` asks.
pub spec fn stands(nodes: [Node], position: Int, relation: Relation, leader: Int) -> Bool {
  decreases max(position, 0)

  node = nodes.get(position) else return false
  nearest = node.neighbor(relation.is_sibling) else return false
  nearest < position
    and (nearest == leader or (not relation.is_direct and stands(nodes, nearest, relation, leader)))
}

// Whether the element passes a step's own tests, whatever the other steps say.
pub spec fn fits(nodes: [Node], position: Int, step: Step) -> Bool {
  0 <= position < nodes.size
    and passes_all(nodes, position, step.tests)
    and every tests in step.exclusions { not passes_all(nodes, position, tests) }
}

pub spec fn passes_all(nodes: [Node], position: Int, tests: [Test]) -> Bool {
  every test in tests { passes(nodes, position, test) }
}

pub spec fn passes(nodes: [Node], position: Int, test: Test) -> Bool {
  node = nodes.get(position) else return false
  match test {
    :empty => node.end == position + 1 and node.content.text == ""
    :text_is(text) => tidied(text_between(nodes, position, node.end)) == tidied(breakable(text))
    :text_contains(text) =>
      tidied(text_between(nodes, position, node.end)).contains(tidied(breakable(text)))
    :has(chains) => any chain in chains { leads(nodes, chain, 0, position) }
    else => node_could_pass(node, test)
  }
}

// Whether the chain's steps, from the one at `at` on, can be followed from the element.
pub spec fn leads(nodes: [Node], chain: [Step], at: Int, position: Int) -> Bool {
  if not 0 <= at < chain.size { return true }
  any other in 0..nodes.size {
    stands(nodes, other, chain[at].relation, position)
      and fits(nodes, other, chain[at])
      and leads(nodes, chain, at + 1, other)
  }
}

// The own texts of the elements from `start` up to `end`, with nothing between.
pub spec fn text_between(nodes: [Node], start: Int, end: Int) -> [u8] {
  decreases max(end - start, 0)

  if not 0 <= start < end <= nodes.size { return [] }
  text_between(nodes, start, end - 1) + breakable(nodes[end - 1].content.text)
}

// The same as `fits`, for a step that's plain. For any other it can be wrong either way.
pub fn fits_plain_step(node: Node, step: Step) -> Bool {
  step.tests.all(test => node_could_pass(node, test))
    and not step.exclusions.any(tests => tests.all(test => node_could_pass(node, test)))
}

// This decides a plain test. Any other needs more than the node, so it could pass.
pub fn node_could_pass(node: Node, test: Test) -> Bool {
  match test {
    :tag(_) | :has_attribute(_) | :compare(_, _, _) => content_could_pass(node.content.value, test)
    :nth(series) => is_in_series(node.number, series)
    :nth_last(series) => is_in_series(node.number_from_end, series)
    :root => node.parent is none
    :empty | :text_is(_) | :text_contains(_) | :has(_) => true
  }
}

// Whether an element with this tag and these attributes could pass the step, in some place.
pub fn content_could_fit(content: Content, step: Step) -> Bool {
  step.tests.all(test => content_could_pass(content, test))
    and not step.exclusions.any(
      tests => tests.all(test => test.is_of_content() and content_could_pass(content, test))
    )
}

// This decides a test of the tag or an attribute. Any other needs more, so it could pass.
pub fn content_could_pass(content: Content, test: Test) -> Bool {
  match test {
    :tag(tag) => content.tag == tag
    :has_attribute(name) => content.attributes.has(name)
    :compare(name, operator, wanted) =>
      content.attributes.get(name) is some(value) and compares(value, operator, wanted)
    else => true
  }
}

// As in CSS, nothing starts with, ends with or contains the empty text.
pub fn compares(value: Str, operator: Operator, wanted: Str) -> Bool {
  match operator {
    :equals => value == wanted
    :has_word => has_word(value, wanted)
    :starts_with => wanted != "" and value.starts_with(wanted)
    :ends_with => wanted != "" and value.ends_with(wanted)
    :contains => wanted != "" and value.contains(wanted)
    :has_dash_prefix => value.strip_prefix(wanted) is some(rest) and (rest == "" or rest[0] == '-')
  }
}

fn has_word(value: Str, wanted: Str) -> Bool {
  claim result == value.words().remaining().has(wanted)

  value.words().has(wanted)
}

fn is_in_series(number: Size, series: Series) -> Bool {
  claim result == is_among(number, series)

  distance = number - series.start
  if series.stride == 0 { return distance == 0 }
  distance % series.stride == 0 and distance / series.stride >= 0
}
