import random
import ./call_model { Action, ModelEnding, ModelPage }
import ./helpers { element, insert, move, orders, remove, replace_with, set, set_text }
import ./model { Row }
import ./parser

// html 1, with ul 2 (which has li 3 and li 4) and p 5
fn sample() -> Page {
  var page = Page()
  _ = page.apply([
    insert(1, element("ul", [element("li"), element("li")])),
    insert(1, element("p")),
  ])
  page
}

fn Page.watch(edit self, selector: Str, goal: Goal, timeout: Millis? = none) {
  _ = @wait(1, parser.parse(selector), goal, timeout)
}

// Takes the endings, and words each as "1 settled [2] at 100".
fn Page.news(edit self) -> List<Text> {
  @take_endings().map(ending => {
    Verdict { outcome, handles, time, .. } = ending.verdict
    "{ending.call} {outcome.name} {handles.value} at {time}"
  })
}

test "calls end in order of time, each at its own moment" {
  var page = sample()
  page.watch("b", :appear, timeout: 300)
  page.watch("li", :settle(200))
  page.watch("li", :vanish, timeout: 200)
  page.watch("b", :settle(10))
  page.advance(199)
  expect page.news() == []
  page.advance(1000)
  expect page.news()
    == ["2 settled [3, 4] at 200", "3 timed_out [] at 200", "1 timed_out [] at 300"]
  expect page.now == 1199
}

test "settling wins a tie with the timeout" {
  var page = sample()
  page.watch("p", :settle(50), timeout: 50)
  page.watch("p", :settle(51), timeout: 50)
  page.advance(50)
  expect page.news() == ["1 settled [5] at 50", "2 timed_out [] at 50"]
}

test "a time of 0 looks at the page once" {
  var page = sample()
  page.watch("p", :appear, timeout: 0)
  page.watch("b", :appear, timeout: 0)
  page.watch("p", :settle(0))
  expect page.news() == ["1 appeared [5] at 0", "2 timed_out [] at 0", "3 settled [5] at 0"]
}

test "an ending has the revision that the page was at" {
  var page = sample()
  page.watch("b", :appear)
  page.watch("i", :appear, timeout: 10)
  for _ in 0..300 { _ = page.apply([]) }
  _ = page.apply([insert(1, element("b"))])
  _ = page.apply([])
  page.advance(10)
  expect page.take_endings().map(ending => ending.verdict.revision) == [302, 303]
}

// Returns when the selector settles for 100 ms, if the batch comes at 60 ms.
fn settles_at(selector: Str, batch: [Change]) -> Int? {
  var page = sample()
  page.watch(selector, :settle(100))
  page.advance(60)
  _ = page.apply(batch)
  page.advance(1000)
  page.take_endings().first()?.verdict.time
}

test "a change to the matches, or in or below one, starts the quiet period again" {
  expect settles_at("ul", [set(2, "a", "b")]) == 160
  expect settles_at("html", [set_text(3, "loading")]) == 160
  expect settles_at("ul", [move(3, 5)]) == 160
  expect settles_at("li", [move(3, 2)]) == 160
  expect settles_at("li", [replace_with(3, element("li"))]) == 160
  expect settles_at("b", [insert(1, element("b"))]) == 160
  expect settles_at("p", [remove(5)]) is none
}

test "a change elsewhere, or one that its batch undoes, doesn't" {
  expect settles_at("ul", [set_text(5, "tick"), set(1, "a", "b")]) == 100
  expect settles_at("ul", [move(2, 5)]) == 100
  expect settles_at("ul", [set_text(3, "x"), set_text(3, "")]) == 100
  expect settles_at("ul", [insert(2, element("li")), remove(6), move(3, 5), move(3, 2, before: 4)])
    == 100
}

test "a match that appears inside another joins the list that settles" {
  var page = Page()
  _ = page.apply([insert(1, element("ul"))])
  page.watch("ul", :settle(100))
  for change in [insert(2, element("li")), insert(3, element("ul")), insert(1, element("p"))] {
    page.advance(60)
    _ = page.apply([change])
  }

  page.advance(39)
  expect page.news() == []
  page.advance(1)
  expect page.calls.ended.map(ending => ending.verdict.revision) == [4]
  expect page.news() == ["1 settled [2, 4] at 220"]
}

fn page_of_orders() -> Page {
  var page = Page()
  _ = page.apply(orders())
  page
}

test "a change of text in another element ends a call, and leaves a saved version as it was" {
  var page = page_of_orders()
  page.save("a")
  _ = page.apply([move(9, 2, before: 3)])
  page.watch(`tr:contains("#1042"):has(:text(Paid)) button`, :appear)
  _ = page.apply([set_text(12, "Paid"), set_text(12, "Due")])
  expect page.news() == []
  _ = page.apply([set_text(12, "Paid")])
  expect page.news() == ["1 appeared [14] at 0"]

  paid = parser.parse("span:text(Paid)")
  expect page.query(paid) == [12, 6] and search.find(page.versions.get("a").value, paid) == [6]
}

test "an element vanishes when the last thing that its neighbor has to hold moves out" {
  var page = page_of_orders()
  page.watch("table:has(.badge) + p", :vanish)
  _ = page.apply([remove(6)])
  expect page.news() == []
  _ = page.apply([move(12, 1)])
  expect page.news() == ["1 vanished [] at 0"]
}

test "a change in what a selector reads only disturbs it in its matches, or in their list" {
  var page = page_of_orders()
  page.watch(`table:contains("#1041") + p`, :settle(100))
  page.watch(`table:contains("#1041")`, :settle(100))
  page.watch("td:contains(old) ~ * > button, p", :settle(100))
  page.advance(60)
  _ = page.apply([set_text(4, "#1041 (old)")])
  page.advance(40)
  expect page.news() == ["1 settled [15] at 100"]
  page.advance(60)
  expect page.news() == ["2 settled [2] at 160", "3 settled [8, 15] at 160"]
}

test "the clock has an end" {
  var page = sample()
  page.advance(max_time)
  page.watch("p", :settle(max_time), timeout: max_time)
  expect page.advance(1) fails Refusal { code: :over_limit, .. }
  expect page.news() == []
}

test "a page with all the versions that it may have can still replace one" {
  var page = sample()
  for i in 0..100 { page.save("v{i}") }
  expect page.save("more") fails Refusal { code: :over_limit, .. }
  _ = page.apply([remove(2)])
  page.save("v0")
  expect page.versions.get("v0").nodes.size == 2 and page.versions.get("v1").nodes.size == 5
}

fn Page.act(edit self, client: ClientId, action: Action) {
  match action {
    :apply(batch) => {
      earlier = @tree.last_handle
      created = @apply(batch)
      expect created == List.filled_by(@tree.last_handle - earlier, i => earlier + 1 + i)
    }
    :wait(pattern, goal, timeout) => _ = @wait(client, parser.parse(pattern.text()), goal, timeout)
    :advance(span) => @advance(span)
    :cancel(id) => @cancel(client, id)
    :save(name) => @save(name)
    :restore(name) => @restore(name)
  }
}

fn rows_of(tree: Tree, handle: Handle = 1, depth: Int = 0) -> List<Row> {
  at = tree.at(handle)
  row = Row {
    handle,
    depth,
    tag: at.content.tag,
    attributes: at.content.attributes,
    text: at.content.text,
  }

  [row] + at.children.flat_map(child => rows_of(tree, child, depth + 1))
}

fn as_in_model(ending: Ending) -> ModelEnding {
  Ending { call, client, verdict: Verdict { outcome, handles, revision, time } } = ending
  ModelEnding { call, client, outcome: outcome.name, handles: handles.value, revision, time }
}

test "calls end just as they would if each searched the page after every step" (seed: u64) {
  set_time_limit(120s)
  var rng = random.new(seed), page = Page(), model = ModelPage {}
  for _ in 0..144 {
    client = rng.below(5) / 4
    action = model.random_action(edit rng)
    if action is :wait(pattern, _, _) {
      expect page.query(parser.parse(pattern.text())) == model.tree.search(pattern)
    }

    expected = model.act(client, action)
    if expected is none {
      expect page.act(client, action) fails Refusal { .. }
    } else {
      page.act(client, action)
    }

    expect page.take_endings().map(as_in_model) == (expected else [])
    expect page.tree.last_handle == model.tree.last_handle and page.revision == model.revision
    expect rows_of(page.tree) == model.tree.rows
  }
}
