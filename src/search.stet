// Finds the elements that match a selector.
import ./candidates { candidates }
import ./changes { Handle }
import ./selector { Operator, Selector, Series, Step, Test }
import ./snapshot { Node, Snapshot }

// Returns the handles of the matches, in page order.
pub fn find(page: Snapshot, selector: Selector) -> List<Handle> {
  var found = List<Size>()
  for chain in selector.chains {
    var memo = Memo()
    for position in candidates(page, chain) {
      if ends_at(page, chain, position, edit memo) { found.push(position) }
    }
  }

  found.sort()
  found.dedup()
  found.map(position => page.nodes[position].handle)
}

// Whether the chain matches any element but the one at `except`.
pub fn has_other_match(page: Snapshot, chain: [Step], except: Size) -> Bool {
  var memo = Memo()
  for position in candidates(page, chain) {
    if position != except and ends_at(page, chain, position, edit memo) { return true }
  }

  false
}

// What `ends_at_or_beyond` has found, by the length of the chain and the position. Without it, a
// selector such as `x a a a a` would try every way to pick its elements.
type Memo = Map<(Size, Size), Bool>

// Whether the element at `position` matches the chain, which is read from right to left.
fn ends_at(page: Snapshot, chain: [Step], position: Size, edit memo: Memo) -> Bool {
  step = chain[chain.size - 1]
  node = page.nodes[position]
  if not fits(node, step) { return false }
  if chain.size == 1 { return true }

  earlier = chain[..chain.size - 1]
  nearest = node.neighbor(step.relation.is_sibling) else return false
  if step.relation.is_direct {
    ends_at(page, earlier, nearest, edit memo)
  } else {
    ends_at_or_beyond(page, earlier, nearest, step.relation.is_sibling, edit memo)
  }
}

// Whether the chain matches the element at `start`, or one of its earlier siblings (if
// `is_sibling`) or ancestors (if not).
fn ends_at_or_beyond(
  page: Snapshot,
  chain: [Step],
  start: Size,
  is_sibling: Bool,
  edit memo: Memo,
) -> Bool {
  var passed = List<Size>(), position = start, is_found = false
  loop {
    if memo.get((chain.size, position)) is some(known) {
      is_found = known
      break
    }

    passed.push(position)
    is_found = ends_at(page, chain, position, edit memo)
    if is_found { break }
    position = page.nodes[position].neighbor(is_sibling) else break
  }

  for each in passed { memo[(chain.size, each)] = is_found }
  is_found
}

fn fits(node: Node, step: Step) -> Bool {
  step.tests.all(test => passes(node, test))
    and not step.exclusions.any(tests => tests.all(test => passes(node, test)))
}

pub fn passes(node: Node, test: Test) -> Bool {
  match test {
    :tag(tag) => node.content.tag == tag
    :has(name) => node.content.attributes.has(name)
    :compare(name, operator, wanted) =>
      node.content.attributes.get(name) is some(value) and compares(value, operator, wanted)
    :nth(series) => is_in_series(node.number, series)
    :nth_last(series) => is_in_series(node.number_from_end, series)
    :root => node.parent is none
  }
}

// As in CSS, nothing starts with, ends with or contains the empty text.
fn compares(value: Str, operator: Operator, wanted: Str) -> Bool {
  match operator {
    :equals => value == wanted
    :has_word => value.words().has(wanted)
    :starts_with => wanted != "" and value.starts_with(wanted)
    :ends_with => wanted != "" and value.ends_with(wanted)
    :contains => wanted != "" and value.contains(wanted)
    :has_dash_prefix => value.strip_prefix(wanted) is some(rest) and (rest == "" or rest[0] == '-')
  }
}

fn is_in_series(number: Size, series: Series) -> Bool {
  distance = number - series.start
  if series.stride == 0 { return distance == 0 }
  distance % series.stride == 0 and distance / series.stride >= 0
}
