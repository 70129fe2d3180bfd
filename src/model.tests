// A slow, plain page to compare the real one with, and random input for both. It's written from
// README.md, and calls nothing of the real code's.
import random { Rng }
import ./changes { Change, Handle, NewElement, RemoveAttribute }
import ./helpers { insert, move, remove, replace_with, set, set_text }

// The page is an indented outline, with a row for each element.
pub data Row { handle: Handle, depth: Int, tag: Text, attributes: Map<Text, Text>, text: Text }

pub data Model {
  rows: List<Row> = [Row { handle: 1, depth: 0, tag: "html", attributes: Map(), text: "" }],
  last_handle: Handle = 1,
}

fn Model.index_of(self, handle: Handle) -> Int? { @rows.find_where(row => row.handle == handle) }

// Where the rows of the element at `at`, and of those below it, end.
fn Model.end_of(self, at: Int) -> Int {
  var end = at + 1
  while end < @rows.size and @rows[end].depth > @rows[at].depth { end += 1 }
  end
}

fn Model.parent_of(self, at: Int) -> Int? {
  @rows[..at].find_last_where(row => row.depth < @rows[at].depth)
}

fn Model.siblings_of(self, at: Int) -> List<Int> {
  List.filled_by(@rows.size, i => i).filter(other => @parent_of(other) == @parent_of(at))
}

// The element and all that's below it, wherever it stands.
pub fn Model.branch(self, handle: Handle) -> List<Row> {
  at = @index_of(handle) else panic("it isn't in the page")
  @rows[at..@end_of(at)].map(row => Row { ..row, depth: row.depth - @rows[at].depth })
}

fn Model.rows_for(edit self, element: NewElement, depth: Int = 0) -> List<Row> {
  @last_handle += 1
  NewElement { tag, attributes, text, children } = element
  var rows: List<Row> = [Row { handle: @last_handle, depth, tag, attributes, text }]
  for child in children { rows.append(@rows_for(child, depth + 1)) }
  rows
}

fn Model.cut(edit self, handle: Handle) -> List<Row>? {
  at = try @index_of(handle)
  if at == 0 { return none }
  branch = @branch(handle)
  @rows.remove_range(at, at + branch.size)
  branch
}

fn Model.paste(edit self, branch: [Row], at: Int, depth: Int) {
  for i, row in branch {
    @rows.insert(at + i, Row { ..row, depth: row.depth + depth })
  }
}

// Returns the index and the depth for a new child.
fn Model.place(self, parent: Handle, before: Handle?) -> (Int, Int)? {
  above = try @index_of(parent)
  depth = @rows[above].depth + 1
  at = try @index_of(before else return (@end_of(above), depth))
  if @parent_of(at) == above { (at, depth) } else { none }
}

// Returns none if the change can't be made.
pub fn Model.after(self, change: Change) -> Model? {
  var next = copy self
  match change {
    :insert(it) => {
      (at, depth) = try @place(it.parent, it.before)
      branch = next.rows_for(it.element)
      next.paste(branch, at, depth)
    }
    :replace(it) => {
      at = try @index_of(it.handle)
      _ = try next.cut(it.handle)
      branch = next.rows_for(it.element)
      next.paste(branch, at, @rows[at].depth)
    }
    :remove(it) => _ = try next.cut(it.handle)
    :move(it) => {
      if it.before == it.handle { return @place(it.parent, it.before).map(_ => copy self) }
      branch = try next.cut(it.handle)
      (at, depth) = try next.place(it.parent, it.before)
      next.paste(branch, at, depth)
    }
    :set_attribute(it) => next.rows[try @index_of(it.handle)].attributes[it.name] = it.value
    :remove_attribute(it) => _ = next.rows[try @index_of(it.handle)].attributes.swap_remove(it.name)
    :set_text(it) => next.rows[try @index_of(it.handle)].text = it.text
  }

  next
}

// `joint` is the combinator before the part, and isn't used in the first.
pub data Part { joint: Text, tag: Text, conditions: List<Text> }
pub data Pattern { chains: List<List<Part>> }

pub fn Pattern.text(self) -> Text {
  chains = @chains.map(
    parts => parts.map(part => part.joint + part.tag + part.conditions.join("")).join("")
  )
  chains.map(chain => chain[1..]).join(",")
}

pub fn Model.search(self, pattern: Pattern) -> List<Handle> {
  List
    .filled_by(@rows.size, i => i)
    .filter(at => pattern.chains.any(parts => @matches(parts, at)))
    .map(at => @rows[at].handle)
}

fn Model.matches(self, parts: [Part], at: Int) -> Bool {
  part = parts[parts.size - 1]
  if part.tag != "*" and part.tag != @rows[at].tag { return false }
  if not part.conditions.all(condition => @meets(condition, at)) { return false }

  parts.size == 1 or List.filled_by(at, i => i).any(other => {
    is_related = match part.joint {
      " " => at < @end_of(other)
      ">" => @parent_of(at) == other
      "~" => @parent_of(at) == @parent_of(other)
      else => @end_of(other) == at and @rows[other].depth == @rows[at].depth
    }

    is_related and @matches(parts[..parts.size - 1], other)
  })
}

const conditions: List<Text> = [
  ".x", ".y", "#x", "#y", "[class]", "[class=x]", "[k]", "[k~=y]", "[k^=x]", ":not(.x)", ":not(a)",
  ":not([k])", ":first-child", ":last-child", ":nth-child(even)", ":not(:first-child)", ":root",
]

fn Model.meets(self, condition: Str, at: Int) -> Bool {
  attributes = @rows[at].attributes
  match condition {
    ".x" => attributes.get("class") is some("x" | "x y")
    ".y" => attributes.get("class") is some("y" | "x y")
    "#x" => attributes.get("id") == "x"
    "#y" => attributes.get("id") == "y"
    "[class]" => attributes.has("class")
    "[class=x]" => attributes.get("class") == "x"
    "[k]" => attributes.has("k")
    "[k~=y]" => attributes.get("k") is some("y" | "x y")
    "[k^=x]" => attributes.get("k") is some("x" | "x y")
    "a" => @rows[at].tag == "a"
    ":first-child" => @siblings_of(at).first() == at
    ":last-child" => @siblings_of(at).last() == at
    ":nth-child(even)" => @siblings_of(at).count(other => other <= at) % 2 == 0
    ":root" => at == 0
    else => not @meets(condition[":not(".size..condition.size - 1], at)
  }
}

const names: List<Text> = ["id", "class", "class", "k"]
const values: List<Text> = ["x", "y", "x y", ""]

fn pick(edit rng: Rng, choices: [Text]) -> Text { choices[rng.below(choices.size)] }

pub fn random_pattern(edit rng: Rng) -> Pattern {
  chains = List.filled_by(1 + rng.below(6) / 5, _ => List.filled_by(1 + rng.below(3), _ => Part {
    joint: pick(edit rng, [" ", " ", ">", ">", "+", "~"]),
    tag: pick(edit rng, ["*", "*", "a", "b"]),
    conditions: List.filled_by((rng.below(6) + 1) / 3, _ => pick(edit rng, conditions)),
  }))

  Pattern { chains }
}

pub fn random_element(edit rng: Rng, height: Int) -> NewElement {
  var attributes = Map<Text, Text>()
  for _ in 0..rng.below(3) {
    attributes.put(pick(edit rng, names), pick(edit rng, values))
  }

  children = List.filled_by(rng.below(height + 1), _ => random_element(edit rng, height - 1))
  NewElement { tag: pick(edit rng, ["a", "b"]), attributes, children }
}

// Now and then it's one that was removed, or that no element has had.
fn Model.random_handle(self, edit rng: Rng) -> Handle {
  if rng.below(30) == 0 { rng.below(@last_handle + 2) } else { @rows[rng.below(@rows.size)].handle }
}

pub fn Model.random_change(self, edit rng: Rng) -> Change {
  handle = @random_handle(edit rng)
  other = @random_handle(edit rng)
  var parent = other, before: Handle? = none
  if rng.below(2) == 0 and @index_of(other) is some(at) and @parent_of(at) is some(above) {
    parent = @rows[above].handle
    before = other
  }

  match rng.below(if @rows.size < 20 { 11 } else { 9 }) {
    0 => remove(handle)
    1 => replace_with(handle, random_element(edit rng, 1))
    2 | 3 => move(handle, parent, before)
    4..=6 => set(handle, pick(edit rng, names), pick(edit rng, values))
    7 => :remove_attribute(RemoveAttribute { handle, name: pick(edit rng, names) })
    8 => set_text(handle, pick(edit rng, values))
    else => insert(parent, random_element(edit rng, 2), before)
  }
}
