import random { Rng }
import ./changes { NewElement }
import ./helpers { element, insert, remove, with_text }
import ./model { Model, random_element }
import ./page { Page }
import ./selector { Relation, Selector }
import ./tree { Tree }

// Builds a version from the root's children. The target is the element with this handle.
fn version(children: [NewElement], handle: Handle) -> Target {
  tree = Tree().after(children.map(child => insert(1, child)))
  Target { page: Frozen.of(Snapshot.of(tree)), handle }
}

test "it says no more than it needs to" {
  page = [
    element("a class=big+red"),
    element("a class=big+blue id=continue"),
    element("p class=red"),
  ]
  expect propose([version(page, 1)]) == "html"
  expect propose([version(page, 2)]) == "a.red"
  expect propose([version(page, 3)]) == "[id]"
  expect propose([version(page, 4)]) == "p"
}

test "it avoids what differs between the versions" {
  first = version([element("a id=r1 class=buy"), element("a id=r2 class=go")], 3)
  second = version([element("a id=r3 class=buy"), element("a id=r4 class=go+checkout")], 3)
  expect propose([first]) == "#r2"
  expect propose([first, second]) == ".go"
}

test "it avoids what another element has in just one version" {
  go = element("a class=go+checkout")
  expect propose([version([go], 2), version([element("a class=go"), go], 3)]) == ".checkout"
}

test "it uses an ancestor, even if the wrappers between them change" {
  field = element("input")
  first = version([element("form id=ship", [field]), element("form id=bill", [field])], 5)
  second =
    version([element("form id=bill", [element("p", [field])]), element("form id=ship", [field])], 4)
  expect propose([first, second]) == "#bill input"
}

test "it tries another version first, if the first one's ancestors are paired up wrongly" {
  (field, wrapper) = (element("input"), element("p class=card+wide", [element("input")]))
  first = version([element("p class=bill+card+wide", [field]), wrapper], 3)
  second = version([wrapper, element("p class=bill", [wrapper])], 6)
  expect propose([first, second]) == ".bill input" and propose([second, first]) == ".bill input"
}

test "it uses a sibling, or a position" {
  field = element("input")
  (mail, name) = (element("label for=mail"), element("label for=name"))
  first = version([mail, field, name, field], 3)
  expect propose([first, version([name, field, mail, field], 5)]) == "[for=mail] + *"

  expect propose([version(List.filled(5, field), 4), version(List.filled(6, field), 4)])
    == ":nth-child(3)"
}

// Puts the elements inside `depth` others, no two of which are alike.
fn wrapped(take inner: List<NewElement>, depth: Int) -> List<NewElement> {
  for i in 0..depth { inner = [element("div class=wrap-{i}", inner)] }
  inner
}

// Builds a version in which the target is the selector's only match.
fn version_with(children: [NewElement], selector: Str) -> Target {
  page = version(children, 1).page
  [handle] = search.find(page.value, parser.parse(selector)) else panic("it has one match")
  Target { page, handle }
}

test "it finds as much deep in a page as it does near the top" {
  depth = each(0, 25, 60)
  targets = [["ship", "bill", "mail", "name"], ["bill", "ship", "name", "mail"]].map(order => {
    fields = order[2..].flat_map(name => [element("label for={name}"), element("input")])
    forms = order[..2].map(id => element("form id={id}", fields))
    version_with(wrapped(forms, depth), "#bill [for=mail] + input")
  })

  expect propose(targets) == "#bill [for=mail] + *"
}

// Returns siblings, among or below which the first of `rest` stands to a new `head` as asked.
fn related(head: Str, relation: Relation, gap: Int, rest: List<NewElement>) -> List<NewElement> {
  match relation {
    :descendant => [element(head, wrapped(rest, gap))]
    :child => [element(head, rest)]
    :later_sibling => [element(head)] + List.filled_by(gap, i => element("p class=gap-{i}")) + rest
    :next_sibling => [element(head)] + rest
  }
}

// Each version has the planted chain and three decoys, in another order, so a position is no help.
test "if three steps identify the element, it finds a selector with no more" (
  outer: Relation,
  inner: Relation,
  seed: u64,
) {
  set_time_limit(120s)
  var rng = random.new(seed)
  (depth, outer_gap, inner_gap) = (rng.below(40), rng.below(30), rng.below(30))
  var branches = List<NewElement>()
  for first in ["a", "x"] {
    for second in ["b", "x"] {
      rest = related("i id={second}", inner, inner_gap, [element("a")])
      branches.push(element("div", related("b id={first}", outer, outer_gap, rest)))
    }
  }

  targets = [branches, branches.reversed()].map(
    it => version_with(wrapped(it, depth), "#a{outer.symbol}#b{inner.symbol}a")
  )
  expect parser.parse(propose(targets)).chains[0].size <= 3
}

test "it doesn't lean on a value or a tag that's too long to write" {
  (twin, long) = (element("p", [element("img src=x")]), "y".repeat(5000))
  expect propose([version([twin, element("p", [element("img src={long}")])], 5)]) == "* + * *"
  expect propose([version([twin, element("p", [element(long)])], 5)]) == "* + * *"
}

test "it escapes what it has to" {
  expect propose([version([element("a class=w-1/2"), element("a class=w")], 2)]) == `.w-1\/2`
}

test "it follows a long path if nothing else will do" {
  tree = Tree().after(List.filled_by(30, i => insert(i + 1, element("a"))))
  target = Target { page: Frozen.of(Snapshot.of(tree)), handle: 11 }
  expect propose([target]) == "html" + " > *".repeat(10)
}

test "it says so if nothing tells the element from its twin" {
  twins = [element("a"), element("a")]
  expect propose([version(twins, 2), version(twins, 3)]) fails Refusal { code: :no_selector, .. }
  expect propose([version(twins, 4)]) fails Refusal { code: :no_such_handle, .. }
}

// Two versions, in which an element and its twin have changed places.
fn swapped(wanted: NewElement, twin: NewElement, selector: Str) -> List<Target> {
  [[wanted, twin], [twin, wanted]].map(children => version_with(children, selector))
}

fn swapped_texts(text: Str, other: Str) -> List<Target> {
  (wanted, twin) = (with_text("a", text), with_text("a", other))
  [version([wanted, twin], 2), version([twin, wanted], 3)]
}

test "it uses text only if it may, and nothing else will do" {
  targets = swapped_texts(" Say\u{a0}\n\"hi\" ", "Bye")
  expect propose(targets) fails Refusal { code: :no_selector, .. }
  expect propose(targets, use_text: true) == `:text("Say \"hi\"")`
  expect propose(targets[..1], use_text: true) == propose(targets[..1])
  expect propose(swapped_texts("", "Bye"), use_text: true) == `:text("")`
  expect propose(swapped_texts("a b", "a  b"), use_text: true) fails Refusal {
    code: :no_selector,
    ..,
  }
}

fn row(cells: [Text]) -> NewElement { element("tr", cells.map(text => with_text("td", text))) }

test "it avoids a text that differs between the versions" {
  first = version([row(["1 s", "Ann Lee"]), row(["2 s", "Bo"])], 2)
  second = version([row(["1 s", "Bo"]), row(["2 s", "Ann Lee"])], 5)
  expect propose([first, second], use_text: true) == `tr:has(:text("Ann Lee"))`
}

test "a part with text has at most 200 bytes, as it's written" {
  expect propose(swapped_texts("x".repeat(191), "y"), use_text: true).size == 200
  for text in ["x".repeat(192), `"`.repeat(96)] {
    expect propose(swapped_texts(text, "y"), use_text: true) fails Refusal {
      code: :no_selector,
      ..,
    }
  }
}

// Rows that have `count` short texts in common, and then a longer one that tells them apart.
fn long_rows(count: Int) -> List<Target> {
  common = List.filled_by(count, i => "t{i}")
  swapped(row(common + ["wanted"]), row(common + ["other"]), "tr:contains(wanted)")
}

test "only an element's 100 shortest parts are used, with text too" {
  expect propose(long_rows(99), use_text: true) == `tr:has(:text("wanted"))`
  expect propose(long_rows(100), use_text: true) fails Refusal { code: :no_selector, .. }
}

// Each of the row's rivals lacks just one of its texts, so it takes a `:has` for each.
fn rivals(count: Int) -> List<Target> {
  texts = List.filled_by(count, i => "text{i}")
  others = texts.map(missing => row(texts.filter(it => it != missing)))
  [version([row(texts)] + others, 2), version(others + [row(texts)], 2 + count * count)]
}

test "a proposal has no more steps than a selector may, with those in `:has`" {
  set_time_limit(120s)
  expect step_count(parser.parse(propose(rivals(63), use_text: true)).chains) == 64
  expect propose(rivals(64), use_text: true) fails Refusal { code: :no_selector, .. }
}

test "rows are told apart by their text, however they're shuffled" (seed: u64) {
  var rng = random.new(seed)
  var rows = List.filled_by(2 + rng.below(5), i => element("tr", [
    with_text("th", "row {i}"),
    random_element(edit rng, 2),
    element("td", [element("button")]),
  ]))

  targets = List.filled_by(3, _ => {
    rng.shuffle(edit rows)
    version_with([element("table", rows)], `tr:contains("row 1") button`)
  })

  text = propose(targets, use_text: true)
  expect_minimal(text, targets)
  expect text == (propose(targets) catch Refusal { code: :no_selector, .. } { return })
}

// Saves a version whose root has these children. Returns it with the selector's last match.
fn add_version(
  edit page: Page,
  name: Str,
  children: [NewElement],
  selector: Str,
) -> VersionedHandle {
  _ = page.apply(page.tree.at(1).children.map(remove) + children.map(child => insert(1, child)))
  page.save(name)
  handle = page.query(parser.parse(selector)).last() else panic("it has a match")
  VersionedHandle { version: name, handle }
}

fn proposal(page: Page, named: [VersionedHandle], use_text: Bool) -> Text? {
  targets = targets_in(page.versions, named)
  propose(targets, use_text) catch Refusal { code: :no_selector, .. } { return none }
}

// A button that's up to 32 levels below the id, among classes that come and go.
fn branch(edit rng: Rng, id: Str) -> NewElement {
  var inner = with_text("button", id)
  for level in reverse 0..(if rng.below(4) == 0 { 32 } else { 1 + rng.below(4) }) {
    var classes = ["card", "dark", "wide"].filter(_ => rng.below(3) > 0)
    rng.shuffle(edit classes)
    inner =
      element("div class={classes.join("+")} {if level == 0 { "id={id}" } else { "" }}", [inner])
  }

  inner
}

// Saves some versions, in each of which `#cart button` finds just the target.
fn carts(edit page: Page, edit rng: Rng) -> List<VersionedHandle> {
  List.filled_by(2 + rng.below(6), i => {
    var branches = ["cart", "saved", "ad", "help"].map(id => branch(edit rng, id))
    rng.shuffle(edit branches)
    add_version(edit page, "v{i}", branches, "#cart button")
  })
}

test "if an ancestor's id and the tag find the element, it gets a selector with no text" (
  seed: u64,
  use_text: Bool,
) {
  set_time_limit(120s)
  var rng = random.new(seed), page = Page()
  targets = carts(edit page, edit rng)
  expect proposal(page, targets, use_text) is some(text) and not text.contains(":text")
}

test "the order of the targets changes neither the selector nor whether there is one" (
  seed: u64,
  use_text: Bool,
) {
  set_time_limit(120s)
  var rng = random.new(seed), page = Page()
  var targets = carts(edit page, edit rng)

  // A version may be named twice, even for another element.
  if rng.below(8) == 0 {
    targets.push(VersionedHandle { ..targets[0], handle: targets[0].handle - 1 })
  }

  first = proposal(page, targets, use_text)
  expect proposal(page, targets.reversed(), use_text) == first
  rng.shuffle(edit targets)
  expect proposal(page, targets, use_text) == first
}

test "the last check rejects too many matches, too few, and the wrong one" {
  target = version([element("a"), element("b")], 2)
  expect identifies("a", [target])
  expect not identifies(each("*", "p", "b", "a["), [target])
}

test "a single version always gets a proposal, and none has a test to spare" (seed: u64) {
  var rng = random.new(seed), tree = Tree(), model = Model {}, pages = List<Frozen<Snapshot>>()
  for round in 0..12 {
    change = if round < 4 {
      insert(1, random_element(edit rng, 3))
    } else {
      model.random_change(edit rng)
    }

    model = model.after(change) else continue
    tree = tree.after([change])
    if round >= 3 { pages.push(Frozen.of(Snapshot.of(tree))) }
  }

  handle = model.rows[rng.below(model.rows.size)].handle
  targets = pages
    .filter(page => page.nodes.any(node => node.handle == handle))
    .map(page => Target { page, handle })
  expect_minimal(propose(targets.last_items(1)), targets.last_items(1))
  expect_minimal(propose(targets) catch Refusal { code: :no_selector, .. } { return }, targets)
}

fn expect_minimal(text: Str, targets: [Target]) {
  expect identifies(text, targets)
  chain = parser.parse(text).chains[0]
  for at, step in chain {
    for spare in 0..step.tests.size {
      var shorter = copy chain
      _ = shorter[at].tests.remove(spare)
      expect not identifies(chain_text(shorter), targets)
    }
  }
}
