import ./helpers { element, insert, move, orders, set_text, with_text }
import ./parser
import ./tree { Tree }

// html 1
//   nav 2, with a 3 and a 4
//   ul 5, with li 6 (which has ul 7, with li 8), li 9, hr 10 and li 11
fn sample() -> Tree {
  nav = element("nav id=top", [element("a href=/home lang=en-GB"), element("a href lang=eng")])
  list = element("ul class=list+wide", [
    element("li class=done", [element("ul", [element("li")])]),
    element("li class=not-done"),
    element("hr"),
    element("li class=+new++done"),
  ])

  Tree().after([insert(1, nav), insert(1, list)])
}

fn found(text: Str, tree: Tree = sample()) -> List<Handle> {
  find(Snapshot.of(tree), parser.parse(text))
}

// The handles of the elements that a search tries.
fn tried(text: Str) -> List<Handle> {
  page = Snapshot.of(sample())
  candidates(page, parser.parse(text).chains[0]).map(position => page.nodes[position].handle)
}

test "the rarest feature of any step narrows the search" {
  expect tried("html li.new") == [11]
  expect tried("#top > *") == [2, 3, 4]
  expect tried(".not-done + *") == [9, 10]
  expect tried("hr ~ *") == [10, 11]
  expect tried(".missing li") == []
}

test "tags and attributes" {
  expect found("*") == List.filled_by(11, i => i + 1)
  expect found("LI") == [6, 8, 9, 11]
  expect found("#top") == [2] and found("#TOP") == []
  expect found(".done") == [6, 11] and found(".wide.list") == [5] and found("ul.done") == []
  expect found("[href]") == [3, 4] and found("[href='']") == [4]
  expect found("[href^='/h']") == [3] and found("[href$=me]") == [3] and found("[href*=om]") == [3]
  expect found("[href^=ho], [href$=om], [href*=x]") == []
  expect found("[lang|=en]") == [3] and found("[lang|=eng]") == [4]
  expect found("[href^=''], [href$=''], [href*=''], [class~=''], [class~='list wide']") == []
}

test "ancestors and siblings" {
  expect found(".list li") == [6, 8, 9, 11]
  expect found(".list > li") == [6, 9, 11]
  expect found("li + li") == [9]
  expect found("li ~ li") == [9, 11]
  expect found("nav + ul li li") == [8]
  expect found("html > ul li") == [6, 8, 9, 11]  // For 8, the nearest ul is the wrong one.
  expect found("a ~ ul, li + ul, * html") == []
}

test "positions and exclusions" {
  expect found(":root") == [1]
  expect found("li:first-child") == [6, 8] and found("li:last-child") == [8, 11]
  expect found(":only-child") == [1, 7, 8]
  expect found(".list > :nth-child(even)") == [9, 11]
  expect found(".list > :nth-child(-n+2)") == [6, 9]
  expect found(".list > :nth-child(n+3)") == [10, 11]
  expect found(".list > :nth-last-child(2)") == [10]
  expect found("li:not(.done)") == [8, 9] and found("li:not(.done.new, :only-child)") == [6, 9]
}

test "an element is empty if it has no children and no text, not even a space" {
  expect found(":empty") == [3, 4, 8, 9, 10, 11]
  tree = sample().after([set_text(3, " "), set_text(9, "x")])
  expect found(":empty", tree) == [4, 8, 10, 11]
  expect found("a:not(:empty), li:not(:empty) + :empty", tree) == [3, 10]
  expect found(":not(:empty) ~ li, .done :empty", tree) == [8, 9, 11]
}

test "an element is found by its full text, or by a part of it" {
  tree = Tree().after(orders())
  expect found(`:text("Paid")`, tree) == [5, 6]
  expect found("span:contains(Paid)", tree) == [6, 12]
  expect found(`span:text(" Not Paid")`, tree) == [12]
  expect found(":contains(paid)", tree) == []
  expect found(`tr:text("#1041PaidRefund")`, tree) == [3]
  expect found(":empty", tree) == [15]
  expect found(`:contains("")`, tree) == found("*", tree) and found(`:text(" ")`, tree) == [15]
  expect found(`:contains("Refund#")`, tree) == [1, 2]
  expect found("td:not(:contains(Paid), :text(Refund))", tree) == [4, 10]
}

test "an element is found by what's below or after it" {
  tree = Tree().after(orders())
  expect found(`tr:has(:text("Paid")) button`, tree) == [8]
  expect found("tr:has(+ tr)", tree) == [3]
  expect found("tr:not(:has(.badge:not(:text(Paid))))", tree) == [3]
  expect found("tr:has(> .badge)", tree) == [] and found("td:has(tr .badge)", tree) == []
  expect found("td:has(~ td > button)", tree) == [4, 5, 10, 11]
  expect found(":has(> button, + p)", tree) == [2, 7, 13]
  expect found(":has(span):has(~ *)", tree) == [2, 3, 5, 11]
  expect found(":has(td + td span:contains(Not))", tree) == [1, 2, 9]
  expect found(":has(:root), tr:has(tr), p:has(*)", tree) == []
}

test "only the six kinds of space are spaces, and a run of them may span elements" {
  space = each(" ", "\t", "\n", "\r", "\u{c}", "\u{a0}")
  inner = [with_text("b", space), with_text("i", "{space}à{space}"), with_text("u", "c{space}")]
  tree = Tree().after([insert(1, with_text("p", "{space}a{space}", inner))])
  expect found(`:text("a à c")`, tree) == [1, 2]
  expect found(":text('{space}à{space}{space}')", tree) == [4]
  expect found(":contains('à{space}{space}c{space}')", tree) == [1, 2]
  expect found(":text('')", tree) == [3]

  other = Tree().after([set_text(1, "a\u{b}\u{2003}\u{85}b")])
  expect found(`:contains("a b"), :text(ab)`, other) == []
  expect found(":text('a\u{b}\u{2003}\u{85}b')", other) == [1]
}

test "matches come once each, in page order and not in order of age" {
  expect found("hr, a, nav > *") == [3, 4, 10]
  expect found("hr, a", sample().after([move(2, 1), move(4, 2, before: 3)])) == [10, 4, 3]
}

test "a selector with many ways to fail is still quick" {
  deep = Tree().after(List.filled_by(300, i => insert(i + 1, element("a"))))
  expect found("x" + " a".repeat(40), deep) == []
  expect found(":has({"a ".repeat(40)} x)", deep) == []
  wide = Tree().after(List.filled(300, insert(1, element("a"))))
  expect found("x" + " ~ a".repeat(40), wide) == []
  expect found(":has({" ~ a".repeat(40)} ~ x)", wide) == []
}
