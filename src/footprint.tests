import random
import ./changes { Change }
import ./helpers { element, insert, move, remove, set, set_text, unset }
import ./model { Compound, Model, Part, Pattern, random_element, random_pattern }
import ./parser
import ./snapshot { Snapshot }

fn footprint_of(before: Tree, batch: [Change]) -> Footprint {
  after = before.after(batch)
  Footprint.of(before, after, Difference.of(before, after, batch))
}

// The page is html 1, with ul#todo 2 (which has li 3 and li 4) and ul#done 5.
fn lists() -> Tree {
  todo = element("ul id=todo", [element("li"), element("li")])
  Tree().after([insert(1, todo), insert(1, element("ul id=done"))])
}

fn affects(selector: Str, change: Change, scope: Scope = :match_list) -> Bool {
  footprint_of(lists(), [change]).could_affect(Interest.of(parser.parse(selector)), scope)
}

// The same for a restore that undoes the change.
fn undoing_affects(selector: Str, change: Change, scope: Scope = :match_list) -> Bool {
  before = lists().after([change])
  after = before.restored(Snapshot.of(lists()).nodes)
  footprint = Footprint.of(before, after, Difference.between(before, after))
  footprint.could_affect(Interest.of(parser.parse(selector)), scope)
}

test "a call is left alone by a change that has nothing to do with it" {
  expect not affects(".error", insert(2, element("li class=new")))
  expect not affects("#done > li", insert(2, element("li")))
  expect not affects("#done > :first-child", remove(3))
  expect not affects("li.late", set(3, "class", "soon"))
  expect not affects("li + li", set(3, "title", "x"))
  expect not affects("*", set_text(3, "x"))
  expect not affects("#done", set_text(3, "x"), :with_insides)
}

test "nor by elements that only have between them what it asks for" {
  expect not affects("ul.new", insert(2, element("li class=new", [element("ul")])))
  expect not affects("ul[hidden]", set(3, "hidden", ""))
  expect not affects("[id^=to]", insert(2, element("li id=item")))
  expect not affects("li:not(.ad)", insert(2, element("li class=ad")))
  expect affects("li:not(.ad:first-child)", insert(2, element("li class=ad")))
}

test "a batch of any size affects a call through its last element" {
  batch = List.filled(max_touched + each(-3, -2, -1, 0), insert(2, element("li")))
    + [insert(2, element("hr"))]
  expect footprint_of(lists(), batch).could_affect(Interest.of(parser.parse("hr")), :match_list)
}

test "a call is affected through its elements' ancestors, siblings and contents" {
  expect affects("#done > li", move(3, 5))
  expect affects("#todo > li", move(3, 5))
  expect affects(".dark li", set(1, "class", "dark"))
  expect affects("ul:not([hidden]) li", set(2, "hidden", ""))
  expect affects("li + li", insert(2, element("hr"), before: 4))
  expect affects("li:not(:first-child)", insert(2, element("hr"), before: 3))
  expect affects("#todo li", set(2, "id", "old"))
  expect affects("#todo + ul", insert(1, element("hr"), before: 5))
  expect affects("li", remove(2))
  expect affects("#todo", set_text(3, "x"), :with_insides)
}

test "a call that tests for text is only affected by text or children in or below its element" {
  expect affects("#done:empty", set_text(5, " "))
  expect affects("#done:not(:empty) + *", move(3, 5))
  expect not affects("#done:empty", set_text(3, "x"))
  expect not affects("#done:empty", remove(3))
  expect not affects("li:empty", set(3, "class", "soon"))
  expect affects("#todo:text(Done)", set_text(3, "Done"))
  expect affects("html:contains(Done) #done", set_text(3, "Done"))
  expect not affects("#done:text(Done)", set_text(3, "Done"))
  expect not affects("#done > :contains(Done)", set_text(3, "Done"))
}

test "a `:has` is affected by what could change its own chains' matches, where it looks" {
  expect affects("#todo:has(.done)", set(3, "class", "done"))
  expect affects("ul:not(:has(li))", move(3, 5))
  expect affects("#todo:has(+ .done)", set(5, "class", "done"))
  expect affects("#todo:has(~ ul > li)", insert(5, element("li")))
  expect affects("#todo:has(hr, + :empty)", set_text(5, "x"))
  expect not affects("#done:has(.done)", set(3, "class", "done"))
  expect not affects("#done:has(> :text(Done))", set_text(3, "Done"))
  expect not affects("ul:has(.done)", insert(2, element("li")))
  expect not affects(":has(#done:text(Done))", set_text(3, "Done"))
  expect not affects("html:has(#done li)", insert(2, element("li")))
}

test "every test inside `:not` counts, and not just the first" {
  expect affects("ul > :not(li.busy)", set(3, "class", "busy"))
  expect affects("ul > :not(hr, .busy)", set(3, "class", "busy"))
  expect affects("ul > :not(hr):not(.busy)", set(3, "class", "busy"))
  expect affects("li:not(li:only-child)", insert(2, element("hr")))
}

test "a call is left alone by a restore that has nothing to do with it" {
  expect not undoing_affects("html", set_text(3, ""), :with_insides)
  expect not undoing_affects("#done", set_text(3, "x"), :with_insides)
  expect not undoing_affects("li", insert(1, element("hr"), before: 2))
  expect not undoing_affects("li", remove(5))
  expect not undoing_affects("ul", move(4, 2, before: 3))
}

test "a restore affects a call through what it removes, brings back, moves or edits" {
  expect undoing_affects("hr", insert(2, element("p", [element("hr")])))
  expect undoing_affects("li", remove(2))
  expect undoing_affects("li", move(4, 2, before: 3))
  expect undoing_affects("li", move(5, 1, before: 2))
  expect undoing_affects("#done li", move(2, 5))
  expect undoing_affects(".dark li", set(1, "class", "dark"))
  expect undoing_affects("#todo", set_text(3, "x"), :with_insides)
}

// Each place in a step where a condition can stand.
fn steps_with(condition: Str) -> List<Part> {
  (a, b) = (Compound { tag: "a" }, Compound { tag: "b" })
  met = Compound { tag: "a", conditions: [condition] }
  [
    Part { joint: " ", compound: met },
    Part { joint: " ", compound: a, nots: [[met]] },
    Part { joint: " ", compound: a, nots: [[b, met]] },
    Part { joint: " ", compound: a, nots: [[b], [met]] },
  ]
}

// Random runs seldom meet the one change that a given condition turns on, so this tries them all.
test "no condition is overlooked, wherever it stands in a selector" {
  set_time_limit(120s)
  condition = model.conditions[each(0..model.conditions.size)]
  inner = Part { joint: ">", compound: Compound { tag: "i" } }
  plain = steps_with(condition)
    .flat_map(step => [Pattern { chains: [[step]] }, Pattern { chains: [[step, inner]] }])
  patterns = plain + plain.map(it => Pattern {
    chains: [[Part { joint: " ", compound: Compound { tag: "html", hases: [it] } }]],
  })

  // The page is html 1, with a 2 (which has i 3). Elements come and go on both sides of that a.
  var batch: List<Change> = [insert(1, element("a", [element("i")]))]
  batch.append([insert(1, element("p")), insert(1, element("p")), insert(1, element("p"), 2)])
  batch.append([insert(1, element("p"), 2), remove(4), remove(6), remove(5), remove(7)])
  for name in ["id", "class", "k"] {
    for value in model.values { batch.push(set(2, name, value)) }
    batch.append([set(2, name, "x"), unset(2, name), set(2, name, "y"), unset(2, name)])
  }

  // Its text changes, then its child's does, and then that child leaves and comes back.
  for handle in [2, 3] {
    for text in model.texts { batch.push(set_text(handle, text)) }
  }

  batch.append([move(3, 1), set_text(2, " "), set_text(2, ""), move(3, 2)])
  for (own, below) in [("", "x"), ("x", "y"), ("y", "x")] {
    batch.append([set_text(2, own), set_text(3, below), move(3, 1), move(3, 2)])
  }

  var tree = Tree(), page = Model {}, affected_count = 0
  for change in batch {
    next = page.after(change) else panic("the change is valid")
    footprint = footprint_of(tree, [change])
    for pattern in patterns.filter(it => next.search(it) != page.search(it)) {
      expect footprint.could_affect(Interest.of(parser.parse(pattern.text())), :match_list)
      affected_count += 1
    }

    (tree, page) = (tree.after([change]), next)
  }

  expect affected_count > patterns.size or condition == ":root"
}

test "no call is passed over when a fresh search would find something else" (seed: u64) {
  set_time_limit(120s)
  var rng = random.new(seed), tree = Tree(), model = Model {}
  patterns = List.filled_by(40, _ => random_pattern(edit rng))
  interests = patterns.map(pattern => Interest.of(parser.parse(pattern.text())))
  for round in 0..25 {
    before = copy model
    var batch = List<Change>()
    for _ in 0..=rng.below(4) / 2 * rng.below(4) {
      change = if round < 3 {
        insert(1, random_element(edit rng, 3))
      } else {
        model.random_change(edit rng)
      }

      model = model.after(change) else continue
      batch.push(change)
    }

    footprint = footprint_of(tree, batch)
    tree = tree.after(batch)
    expect_no_call_missed(footprint, patterns, interests, before, model)
  }
}

test "nor is one passed over by a restore" (seed: u64) {
  set_time_limit(120s)
  var rng = random.new(seed), tree = Tree(), model = Model {}
  patterns = List.filled_by(40, _ => random_pattern(edit rng))
  interests = patterns.map(pattern => Interest.of(parser.parse(pattern.text())))
  for _ in 0..3 {
    change = insert(1, random_element(edit rng, 3))
    (tree, model) = (tree.after([change]), model.after(change) else panic("it's valid"))
  }

  for _ in 0..15 {
    snapshot = Snapshot.of(tree)
    var saved = model.saved()
    for _ in 0..=rng.below(4) {
      change = model.random_change(edit rng)
      model = model.after(change) else continue
      tree = tree.after([change])
      saved.note_removals(model)
    }

    before = copy model
    model.restore(saved)
    restored = tree.restored(snapshot.nodes)
    footprint = Footprint.of(tree, restored, Difference.between(tree, restored))
    tree = restored
    expect_no_call_missed(footprint, patterns, interests, before, model)
  }
}

fn expect_no_call_missed(
  footprint: Footprint,
  patterns: [Pattern],
  interests: [Interest],
  before: Model,
  after: Model,
) {
  for i, pattern in patterns {
    if footprint.could_affect(interests[i], :match_list) { continue }
    handles = before.search(pattern)
    expect after.search(pattern) == handles
    if footprint.could_affect(interests[i], :with_insides) { continue }
    expect handles.all(handle => after.branch(handle) == before.branch(handle))
  }
}
