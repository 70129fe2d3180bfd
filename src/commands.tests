import random { Rng }
import ./changes { NewElement }
import ./helpers { element, insert, remove, with_text }
import ./protocol { Propose, VersionedHandle }

// Saves a version whose root has these children. Returns it with the selector's last match.
fn add_version(
  edit page: Page,
  name: Str,
  children: [NewElement],
  selector: Str,
) -> VersionedHandle {
  _ = page.apply(page.tree.at(1).children.map(remove) + children.map(child => insert(1, child)))
  page.save(name)
  handle = page.query(parser.parse(selector)).last() else panic("it has a match")
  VersionedHandle { version: name, handle }
}

fn proposal(edit page: Page, targets: [VersionedHandle], use_text: Bool) -> Text? {
  :to_propose(wanted, _) =
    run(edit page, 1, :propose(Propose { targets, use_text })) else panic("it's a proposal")
  propose.propose(wanted, use_text) catch Refusal { code: :no_selector, .. } { return none }
}

// A button that's up to 32 levels below the id, among classes that come and go.
fn branch(edit rng: Rng, id: Str) -> NewElement {
  var inner = with_text("button", id)
  for level in reverse 0..(if rng.below(4) == 0 { 32 } else { 1 + rng.below(4) }) {
    var classes = ["card", "dark", "wide"].filter(_ => rng.below(3) > 0)
    rng.shuffle(edit classes)
    inner =
      element("div class={classes.join("+")} {if level == 0 { "id={id}" } else { "" }}", [inner])
  }

  inner
}

// Saves some versions, in each of which `#cart button` finds just the target.
fn carts(edit page: Page, edit rng: Rng) -> List<VersionedHandle> {
  List.filled_by(2 + rng.below(6), i => {
    var branches = ["cart", "saved", "ad", "help"].map(id => branch(edit rng, id))
    rng.shuffle(edit branches)
    add_version(edit page, "v{i}", branches, "#cart button")
  })
}

test "if an ancestor's id and the tag find the element, it gets a selector with no text" (
  seed: u64,
  use_text: Bool,
) {
  set_time_limit(120s)
  var rng = random.new(seed), page = Page()
  targets = carts(edit page, edit rng)
  expect proposal(edit page, targets, use_text) is some(text) and not text.contains(":text")
}

test "the order of the targets changes neither the selector nor whether there is one" (
  seed: u64,
  use_text: Bool,
) {
  set_time_limit(120s)
  var rng = random.new(seed), page = Page()
  var targets = carts(edit page, edit rng)

  // A version may be named twice, even for another element.
  if rng.below(8) == 0 {
    targets.push(VersionedHandle { ..targets[0], handle: targets[0].handle - 1 })
  }

  first = proposal(edit page, targets, use_text)
  expect proposal(edit page, targets.reversed(), use_text) == first
  rng.shuffle(edit targets)
  expect proposal(edit page, targets, use_text) == first
}
