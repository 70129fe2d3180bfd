// A slow, plain page to compare the real one with, and random input for both. It's written from
// README.md, and calls nothing of the real code's.
import random { Rng }
import ./changes { Change, Handle, NewElement }
import ./helpers { insert, move, remove, replace_with, set, set_text, unset }

// The page is an indented outline, with a row for each element.
pub data Row { handle: Handle, depth: Int, tag: Text, attributes: Map<Text, Text>, text: Text }

pub data Model {
  rows: List<Row> = [Row { handle: 1, depth: 0, tag: "html", attributes: Map(), text: "" }],
  last_handle: Handle = 1,
}

fn Model.index_of(self, handle: Handle) -> Int? { @rows.find_where(row => row.handle == handle) }

// Where the rows of the element at `at`, and of those below it, end.
fn Model.end_of(self, at: Int) -> Int {
  var end = at + 1
  while end < @rows.size and @rows[end].depth > @rows[at].depth { end += 1 }
  end
}

fn Model.parent_of(self, at: Int) -> Int? {
  @rows[..at].find_last_where(row => row.depth < @rows[at].depth)
}

fn Model.siblings_of(self, at: Int) -> List<Int> {
  List.filled_by(@rows.size, i => i).filter(other => @parent_of(other) == @parent_of(at))
}

// The element and all that's below it, wherever it stands.
pub fn Model.branch(self, handle: Handle) -> List<Row> {
  at = @index_of(handle) else panic("it isn't in the page")
  @rows[at..@end_of(at)].map(row => Row { ..row, depth: row.depth - @rows[at].depth })
}

fn Model.rows_for(edit self, element: NewElement, depth: Int = 0) -> List<Row> {
  @last_handle += 1
  NewElement { tag, attributes, text, children } = element
  var rows: List<Row> = [Row { handle: @last_handle, depth, tag, attributes, text }]
  for child in children { rows.append(@rows_for(child, depth + 1)) }
  rows
}

fn Model.cut(edit self, handle: Handle) -> List<Row>? {
  at = try @index_of(handle)
  if at == 0 { return none }
  branch = @branch(handle)
  @rows.remove_range(at, at + branch.size)
  branch
}

fn Model.paste(edit self, branch: [Row], at: Int, depth: Int) {
  for i, row in branch {
    @rows.insert(at + i, Row { ..row, depth: row.depth + depth })
  }
}

// Returns the index and the depth for a new child.
fn Model.place(self, parent: Handle, before: Handle?) -> (Int, Int)? {
  above = try @index_of(parent)
  depth = @rows[above].depth + 1
  at = try @index_of(before else return (@end_of(above), depth))
  if @parent_of(at) == above { (at, depth) } else { none }
}

// Returns none if the change can't be made.
pub fn Model.after(self, change: Change) -> Model? {
  var next = copy self
  match change {
    :insert(it) => {
      (at, depth) = try @place(it.parent, it.before)
      branch = next.rows_for(it.element)
      next.paste(branch, at, depth)
    }
    :replace(it) => {
      at = try @index_of(it.handle)
      _ = try next.cut(it.handle)
      branch = next.rows_for(it.element)
      next.paste(branch, at, @rows[at].depth)
    }
    :remove(it) => _ = try next.cut(it.handle)
    :move(it) => {
      if it.before == it.handle { return @place(it.parent, it.before).map(_ => copy self) }
      branch = try next.cut(it.handle)
      (at, depth) = try next.place(it.parent, it.before)
      next.paste(branch, at, depth)
    }
    :set_attribute(it) => next.rows[try @index_of(it.handle)].attributes[it.name] = it.value
    :remove_attribute(it) => _ = next.rows[try @index_of(it.handle)].attributes.swap_remove(it.name)
    :set_text(it) => next.rows[try @index_of(it.handle)].text = it.text
  }

  next
}

// `stayed` has the elements that have been in the page ever since these rows were saved.
pub data SavedModel { rows: List<Row>, stayed: List<Handle> }

pub fn Model.saved(self) -> SavedModel {
  SavedModel { rows: @rows, stayed: @rows.map(row => row.handle) }
}

pub fn SavedModel.note_removals(edit self, page: Model) {
  @stayed.retain(handle => page.index_of(handle) is not none)
}

pub fn Model.restore(edit self, saved: SavedModel) {
  @rows = saved.rows
  for edit row in @rows {
    if saved.stayed.has(row.handle) { continue }
    @last_handle += 1
    row.handle = @last_handle
  }
}

// `joint` is the combinator before the part, and in the first is only used inside a `:has`. Each
// of `nots` is the list inside one `:not(…)`, and each of `hases` that inside one `:has(…)`.
pub data Part { joint: Text, compound: Compound, nots: List<List<Compound>> = [] }
pub data Compound { tag: Text = "*", conditions: List<Text> = [], hases: List<Pattern> = [] }
pub data Pattern { chains: List<List<Part>> }

fn Compound.text(self) -> Text {
  @tag + @conditions.join("") + @hases.map(it => ":has({it.chain_texts().join(",")})").join("")
}

fn Part.text(self) -> Text {
  nots = @nots.map(list => ":not({list.map(Compound.text).join(",")})")
  @joint + @compound.text() + nots.join("")
}

fn Pattern.chain_texts(self) -> List<Text> { @chains.map(parts => parts.map(Part.text).join("")) }

pub fn Pattern.text(self) -> Text { @chain_texts().map(chain => chain[1..]).join(",") }

pub fn Model.search(self, pattern: Pattern) -> List<Handle> {
  List
    .filled_by(@rows.size, i => i)
    .filter(at => pattern.chains.any(parts => @matches(parts, at)))
    .map(at => @rows[at].handle)
}

// Inside a `:has`, `scope` is the row that's being tested.
fn Model.matches(self, parts: [Part], at: Int, scope: Int? = none) -> Bool {
  part = parts[parts.size - 1]
  if not @meets_all(part.compound, at) { return false }
  if part.nots.any(list => list.any(compound => @meets_all(compound, at))) { return false }

  if parts.size == 1 { return @is_related(scope else return true, part.joint, at) }
  List
    .filled_by(at, i => i)
    .any(
      other => @is_related(other, part.joint, at)
        and @matches(parts[..parts.size - 1], other, scope)
    )
}

fn Model.is_related(self, other: Int, joint: Str, at: Int) -> Bool {
  other < at and match joint {
    " " => at < @end_of(other)
    ">" => @parent_of(at) == other
    "~" => @parent_of(at) == @parent_of(other)
    else => @end_of(other) == at and @rows[other].depth == @rows[at].depth
  }
}

fn Model.has(self, pattern: Pattern, scope: Int) -> Bool {
  for at in scope + 1..@rows.size {
    if pattern.chains.any(parts => @matches(parts, at, scope)) { return true }
  }

  false
}

fn Model.meets_all(self, compound: Compound, at: Int) -> Bool {
  (compound.tag == "*" or compound.tag == @rows[at].tag)
    and compound.conditions.all(condition => @meets(condition, at))
    and compound.hases.all(pattern => @has(pattern, at))
}

// There's one of every kind that README.md lists.
pub const conditions: List<Text> = [
  ".x",
  ".y",
  "#x",
  "#y",
  "[class]",
  "[class=x]",
  "[class^=x]",
  "[k]",
  "[k~=y]",
  "[k^=x]",
  "[k$=y]",
  "[k*=y]",
  "[k|=x]",
  ":root",
  ":first-child",
  ":last-child",
  ":only-child",
  ":nth-child(even)",
  ":nth-child(-n+2)",
  ":nth-last-child(2)",
  ":nth-last-child(2n+3)",
  ":empty",
  ":text(x)",
  `:text("x y")`,
  `:text("")`,
  `:text(" xy")`,
  ":contains(x)",
  `:contains("x\9 y ")`,
  ":contains(yx)",
]

pub const names: List<Text> = ["id", "class", "class", "k", "k"]
pub const values: List<Text> = ["x", "y", "x y", "x-y", "yx", ""]
pub const texts: List<Text> = ["x", "y", "x y", " ", "\tx\r\n", "\u{a0}\u{c}y", "X", ""]

// This lists which of `values` meet each condition, so it shares no slip with the real tests.
fn Model.meets(self, condition: Str, at: Int) -> Bool {
  attributes = @rows[at].attributes
  match condition {
    ".x" => attributes.get("class") is some("x" | "x y")
    ".y" => attributes.get("class") is some("y" | "x y")
    "#x" => attributes.get("id") == "x"
    "#y" => attributes.get("id") == "y"
    "[class]" => attributes.has("class")
    "[class=x]" => attributes.get("class") == "x"
    "[class^=x]" => attributes.get("class") is some("x" | "x y" | "x-y")
    "[k]" => attributes.has("k")
    "[k~=y]" => attributes.get("k") is some("y" | "x y")
    "[k^=x]" => attributes.get("k") is some("x" | "x y" | "x-y")
    "[k$=y]" => attributes.get("k") is some("y" | "x y" | "x-y")
    "[k*=y]" => attributes.get("k") is some("y" | "x y" | "x-y" | "yx")
    "[k|=x]" => attributes.get("k") is some("x" | "x-y")
    ":root" => at == 0
    ":first-child" => @siblings_of(at).first() == at
    ":last-child" => @siblings_of(at).last() == at
    ":only-child" => @siblings_of(at) == [at]
    ":nth-child(even)" => @siblings_of(at).count(other => other <= at) % 2 == 0
    ":nth-child(-n+2)" => @siblings_of(at).count(other => other < at) < 2
    ":nth-last-child(2)" => @siblings_of(at).count(other => other > at) == 1
    ":nth-last-child(2n+3)" => {
      later = @siblings_of(at).count(other => other > at)
      later > 0 and later % 2 == 0
    }
    ":empty" => @end_of(at) == at + 1 and @rows[at].text == ""
    ":text(x)" => @full_text(at) == "x"
    `:text("x y")` => @full_text(at) == "x y"
    `:text("")` => @full_text(at) == ""
    `:text(" xy")` => @full_text(at) == "xy"
    ":contains(x)" => @full_text(at).contains("x")
    `:contains("x\9 y ")` => @full_text(at).contains("x y")
    ":contains(yx)" => @full_text(at).contains("yx")
    else => panic("the model doesn't know {condition}")
  }
}

// As it's compared, with single spaces between its words and none around them.
pub fn Model.full_text(self, at: Int) -> Text {
  var text = @rows[at..@end_of(at)].map(row => copy row.text).join("")
  for space in ["\t", "\n", "\r", "\u{c}", "\u{a0}"] { text = text.replace(space, " ") }
  text.split(' ').filter(word => word != "").join(" ")
}

fn pick(edit rng: Rng, choices: [Text]) -> Text { choices[rng.below(choices.size)] }

fn random_compound(edit rng: Rng, condition_count: Int, is_in_has: Bool) -> Compound {
  Compound {
    tag: pick(edit rng, ["*", "*", "a", "b"]),
    conditions: List.filled_by(condition_count, _ => pick(edit rng, conditions)),
    hases: List.filled_by(
      if is_in_has { 0 } else { rng.below(8) / 7 * (1 + rng.below(4) / 3) },
      _ => random_pattern(edit rng, is_in_has: true),
    ),
  }
}

fn random_part(edit rng: Rng, is_in_has: Bool) -> Part {
  Part {
    joint: pick(edit rng, [" ", " ", ">", ">", "+", "~"]),
    compound: random_compound(edit rng, (rng.below(9) + 1) / 4, is_in_has),
    nots: List.filled_by(
      rng.below(12) / 8 * (1 + rng.below(2)),
      _ => List.filled_by(
        1 + rng.below(2),
        _ => random_compound(edit rng, (rng.below(6) + 3) / 4, is_in_has),
      ),
    ),
  }
}

pub fn random_pattern(edit rng: Rng, is_in_has: Bool = false) -> Pattern {
  Pattern {
    chains: List.filled_by(
      1 + rng.below(6) / 5,
      _ => List.filled_by(1 + rng.below(3), _ => random_part(edit rng, is_in_has)),
    ),
  }
}

pub fn random_element(edit rng: Rng, height: Int) -> NewElement {
  var attributes = Map<Text, Text>()
  for _ in 0..rng.below(3) {
    attributes.put(pick(edit rng, names), pick(edit rng, values))
  }

  children = List.filled_by(rng.below(height + 1), _ => random_element(edit rng, height - 1))
  text = if rng.below(2) == 0 { pick(edit rng, texts) } else { "" }
  NewElement { tag: pick(edit rng, ["a", "b"]), attributes, text, children }
}

// Now and then it's one that was removed, or that no element has had.
fn Model.random_handle(self, edit rng: Rng) -> Handle {
  if rng.below(30) == 0 { rng.below(@last_handle + 2) } else { @rows[rng.below(@rows.size)].handle }
}

pub fn Model.random_change(self, edit rng: Rng) -> Change {
  handle = @random_handle(edit rng)
  other = @random_handle(edit rng)
  var parent = other, before: Handle? = none
  if rng.below(2) == 0 and @index_of(other) is some(at) and @parent_of(at) is some(above) {
    parent = @rows[above].handle
    before = other
  }

  match rng.below(if @rows.size < 20 { 11 } else { 9 }) {
    0 => remove(handle)
    1 => replace_with(handle, random_element(edit rng, 1))
    2 | 3 => move(handle, parent, before)
    4..=6 => set(handle, pick(edit rng, names), pick(edit rng, values))
    7 => unset(handle, pick(edit rng, names))
    8 => set_text(handle, pick(edit rng, texts))
    else => insert(parent, random_element(edit rng, 2), before)
  }
}
