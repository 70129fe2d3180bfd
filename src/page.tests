import random
import ./helpers { element, insert, move, remove, replace_with, set, set_text }
import ./model { Model, Pattern, Row, random_pattern }
import ./parser

// html 1, with ul 2 (which has li 3 and li 4) and p 5
fn sample() -> Page {
  var page = Page()
  _ = page.apply([
    insert(1, element("ul", [element("li"), element("li")])),
    insert(1, element("p")),
  ])
  page
}

fn Page.watch(edit self, selector: Str, goal: Goal, timeout: Millis? = none) {
  _ = @wait(1, parser.parse(selector), goal, timeout)
}

// Takes the endings, and words each as "1 settled [2] at 100".
fn Page.news(edit self) -> List<Text> {
  @take_endings().map(ending => {
    Verdict { outcome, handles, time, .. } = ending.verdict
    "{ending.call} {outcome.name} {handles.value} at {time}"
  })
}

test "calls end in order of time, each at its own moment" {
  var page = sample()
  page.watch("b", :appear, timeout: 300)
  page.watch("li", :settle(200))
  page.watch("li", :vanish, timeout: 200)
  page.watch("b", :settle(10))
  page.advance(199)
  expect page.news() == []
  page.advance(1000)
  expect page.news()
    == ["2 settled [3, 4] at 200", "3 timed_out [] at 200", "1 timed_out [] at 300"]
  expect page.now == 1199
}

test "settling wins a tie with the timeout" {
  var page = sample()
  page.watch("p", :settle(50), timeout: 50)
  page.watch("p", :settle(51), timeout: 50)
  page.advance(50)
  expect page.news() == ["1 settled [5] at 50", "2 timed_out [] at 50"]
}

test "a time of 0 looks at the page once" {
  var page = sample()
  page.watch("p", :appear, timeout: 0)
  page.watch("b", :appear, timeout: 0)
  page.watch("p", :settle(0))
  expect page.news() == ["1 appeared [5] at 0", "2 timed_out [] at 0", "3 settled [5] at 0"]
}

// Returns when the selector settles for 100 ms, if the batch comes at 60 ms.
fn settles_at(selector: Str, batch: [Change]) -> Int? {
  var page = sample()
  page.watch(selector, :settle(100))
  page.advance(60)
  _ = page.apply(batch)
  page.advance(1000)
  page.take_endings().first()?.verdict.time
}

test "a change to the matches, or in or below one, starts the quiet period again" {
  expect settles_at("ul", [set(2, "a", "b")]) == 160
  expect settles_at("html", [set_text(3, "loading")]) == 160
  expect settles_at("ul", [move(3, 5)]) == 160
  expect settles_at("li", [move(3, 2)]) == 160
  expect settles_at("li", [replace_with(3, element("li"))]) == 160
  expect settles_at("b", [insert(1, element("b"))]) == 160
  expect settles_at("p", [remove(5)]) is none
}

test "a change elsewhere, or one that its batch undoes, doesn't" {
  expect settles_at("ul", [set_text(5, "tick"), set(1, "a", "b")]) == 100
  expect settles_at("ul", [move(2, 5)]) == 100
  expect settles_at("ul", [set_text(3, "x"), set_text(3, "")]) == 100
  expect settles_at("ul", [insert(2, element("li")), remove(6), move(3, 5), move(3, 2, before: 4)])
    == 100
}

test "the clock has an end" {
  var page = sample()
  page.advance(max_time)
  page.watch("p", :settle(max_time), timeout: max_time)
  expect page.advance(1) fails Refusal { code: :over_limit, .. }
  expect page.news() == []
}

test "a page with all the versions that it may have can still replace one" {
  var page = sample()
  for i in 0..100 { page.save("v{i}") }
  expect page.save("more") fails Refusal { code: :over_limit, .. }
  _ = page.apply([remove(2)])
  page.save("v0")
  expect page.versions.get("v0").nodes.size == 2 and page.versions.get("v1").nodes.size == 5
}

// A call in the model. It has seen the same branches of the page ever since `since`.
data ModelCall {
  id: Int,
  pattern: Pattern,
  goal: Goal,
  deadline: Int?,
  seen: List<List<Row>> = [],
  since: Int,
}

// Looks at every call afresh, drops those that are over, and words their endings as `news` does.
fn poll(edit waiting: List<ModelCall>, model: Model, now: Int) -> List<Text> {
  var news = List<Text>(), rest = List<ModelCall>()
  for call in waiting {
    handles = model.search(call.pattern)
    seen = handles.map(handle => model.branch(handle))
    since = if seen == call.seen { call.since } else { now }
    match call.goal {
      :appear if handles != [] => news.push("{call.id} appeared {handles} at {now}")
      :vanish if handles == [] => news.push("{call.id} vanished [] at {now}")
      :settle(quiet) if handles != [] and now - since >= quiet =>
        news.push("{call.id} settled {handles} at {now}")
      _ if call.deadline == now => news.push("{call.id} timed_out [] at {now}")
      else => rest.push(ModelCall { ..call, seen, since })
    }
  }

  waiting = rest
  news
}

test "calls end just as they would if each searched the page after every step" (seed: u64) {
  set_time_limit(120s)
  var rng = random.new(seed), page = Page(), model = Model {}, waiting = List<ModelCall>()
  var now = 0, last_id = 0
  for _ in 0..120 {
    var expected = List<Text>()
    match rng.below(10) {
      0..=3 => {
        var batch = List<Change>(), next: Model? = model
        for _ in 0..=rng.below(6) / 2 * rng.below(3) {
          batch.push((next else model).random_change(edit rng))
          next = next?.after(batch[batch.size - 1])
        }

        if next is some(after) {
          expect page.apply(batch).size == after.last_handle - model.last_handle
          model = after
        } else {
          expect page.apply(batch) fails Refusal { .. }
        }
      }
      4..=7 => {
        pattern = random_pattern(edit rng)
        handles = model.search(pattern)
        expect page.query(parser.parse(pattern.text())) == handles

        // Most calls ask for what isn't so yet, and so have to wait.
        goal: Goal = match rng.below(10) {
          0..=2 => :settle(rng.below(8))
          n => if handles.is_empty() == (n < 9) { :appear } else { :vanish }
        }

        timeout: Millis? = if rng.below(3) == 0 { rng.below(10) } else { none }
        page.watch(pattern.text(), goal, timeout)
        last_id += 1
        waiting.push(ModelCall {
          id: last_id,
          pattern,
          goal,
          deadline: timeout.map(it => now + it),
          since: now,
        })
      }
      8 => {
        span = rng.below(4)
        page.advance(span)
        for _ in 0..span {
          now += 1
          expected.append(poll(edit waiting, model, now))
        }
      }
      else => if last_id > 0 {
        id = 1 + rng.below(last_id)
        page.cancel(1, id)
        if waiting.any(call => call.id == id) { expected.push("{id} canceled [] at {now}") }
        waiting.retain(call => call.id != id)
      }
    }

    expect page.news() == expected + poll(edit waiting, model, now)
  }
}
