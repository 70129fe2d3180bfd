import ./helpers { element, insert, move, remove, replace_with, set, set_text, unset }
import ./snapshot { Snapshot }

// Writes the tree as "html1(ul2(li3 li4))", and checks that each child knows its parent.
fn Tree.outline(self, handle: Handle = root) -> Text {
  Element { content, children, .. } = @at(handle)
  expect children.all(child => @at(child).parent == handle)
  inner = children.map(child => @outline(child)).join(" ")
  if inner.is_empty() { "{content.tag}{handle}" } else { "{content.tag}{handle}({inner})" }
}

fn list() -> Tree {
  Tree().after([insert(1, element("ul", [element("li", [element("a")]), element("li")]))])
}

expect list().outline() == "html1(ul2(li3(a4) li5))"

expect list().after([insert(2, element("HR"), before: 5)]).outline()
  == "html1(ul2(li3(a4) hr6 li5))"

expect list().after([remove(3)]).outline() == "html1(ul2(li5))"
expect list().after([move(5, 2, before: 3)]).outline() == "html1(ul2(li5 li3(a4)))"
expect list().after([move(3, 2)]).outline() == "html1(ul2(li5 li3(a4)))"
expect list().after([move(3, 2, before: each(3, 5))]).outline() == list().outline()
expect list().after([move(3, 5)]).outline() == "html1(ul2(li5(li3(a4))))"

test "a replacement that looks the same gets new handles" {
  tree = list().after([replace_with(3, element("li", [element("a")]))])
  expect tree.outline() == "html1(ul2(li6(a7) li5))"
  expect tree.element(each(3, 4)) fails Refusal { code: :removed, .. }
  expect tree.element(each(-1, 0, 8)) fails Refusal { code: :no_such_handle, .. }
}

test "a change can name an element that its batch created" {
  tree = Tree().after([insert(1, element("p")), set(2, "ID", "x"), set_text(2, "hello")])
  expect tree.element(2).content.attributes["id"] == "x"
  expect tree.element(2).content.text == "hello"
}

test "the page stays a tree" {
  bad = each(
    remove(1),
    replace_with(1, element("html")),
    move(1, 2),
    move(2, 2),
    move(2, 4),
    move(5, 2, before: 4),
    insert(1, element("p"), before: 3),
  )

  expect list().after([set(2, "a", "b"), bad]) fails Refusal { code: :bad_place, change: 1, .. }
}

expect list().after([remove(3), set_text(4, "")]) fails Refusal { code: :removed, change: 1, .. }

// Saves the list, makes the changes and restores it.
fn list_restored_after(batch: [Change]) -> Tree {
  list().after(batch).restored(Snapshot.of(list()).nodes)
}

test "a restore keeps the handles of the elements that stayed, wherever they went" {
  expect list_restored_after([]).outline() == list().outline()
  expect list_restored_after([move(5, 2, before: 3)]).outline() == list().outline()
  expect list_restored_after([move(4, 1), move(2, 4)]).outline() == list().outline()
  expect list_restored_after([insert(1, element("p")), move(2, 6)]).outline() == list().outline()
}

test "what a restore brings back gets new handles, in page order" {
  expect list_restored_after([remove(2)]).outline() == "html1(ul6(li7(a8) li9))"
  expect list_restored_after([move(4, 1), remove(2)]).outline() == "html1(ul6(li7(a4) li8))"

  tree = list_restored_after([replace_with(3, element("li", [element("a")]))])
  expect tree.outline() == "html1(ul2(li8(a9) li5))"
  expect tree.element(each(3, 4, 6, 7)) fails Refusal { code: :removed, .. }
}

test "a restore doesn't free the handles of what it removes" {
  tree = list_restored_after([insert(1, element("p"))]).after([insert(1, element("b"))])
  expect tree.outline() == "html1(ul2(li3(a4) li5) b7)"
}

test "a restore puts back text, and attributes in their order, even the root's" {
  handle = each(1, 3)
  saved = list().after([set(handle, "a", "1"), set(handle, "b", "2"), set_text(handle, "old")])
  later =
    saved.after([unset(handle, "a"), set(handle, "a", "1"), set_text(handle, each("old", ""))])
  tree = later.restored(Snapshot.of(saved).nodes)
  expect tree.at(handle).content.attributes.keys() == ["a", "b"]
  expect tree.at(handle).content == saved.at(handle).content
}
