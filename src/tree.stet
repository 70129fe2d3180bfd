// A page's elements, and how a batch changes them.
import shared_state { Table, Visitor }
import ./changes { Change, Handle, Move, NewElement }
import ./content { Content }
import ./refusal { Refusal }

pub const root: Handle = 1
pub const max_elements = 100_000

pub data Element { content: Frozen<Content>, parent: Handle?, children: List<Handle> = [] }

// Handles count up, so none is given out twice. A copy of a Tree shares its elements.
pub type Tree { elements: Table<Handle, Element>, pub readonly last_handle: Handle }
  claim every handle: Handle {
    if @elements.has(handle) { handle <= @last_handle }
  }
  claim every method { revives_nothing(old self, self) }

// Of the handles that had been given out, those that meant nothing still mean nothing.
pub spec fn revives_nothing(before: Tree, after: Tree) -> Bool {
  before.last_handle <= after.last_handle and every handle: Handle {
    if handle <= before.last_handle and after.has(handle) { before.has(handle) }
  }
}

pub fn Tree.new() -> Tree {
  var elements = Table<Handle, Element>()
  html = Content("html", Map(), "") catch _ { panic("html is a valid tag") }
  elements.put(root, Element { content: Frozen.of(html), parent: none })
  Tree { elements, last_handle: root }
}

pub fn Tree.visit_tables(edit self, edit visitor: Visitor) { @elements.visit(edit visitor) }

// Looks up a handle that a client sent.
pub fn Tree.element(self, handle: Handle) -> read Element {
  @elements.get(handle)
    else fail if root <= handle <= @last_handle {
      Refusal(:removed, "element {handle} has been removed")
    } else {
      Refusal(:no_such_handle, "no element has had the handle {handle}")
    }
}

pub fn Tree.has(self, handle: Handle) -> Bool { @elements.has(handle) }

// Looks up a handle that came from this tree.
pub fn Tree.at(self, handle: Handle) -> read Element { @elements.at(handle) }

// The handles that have been given out since this tree was `earlier`, in order.
pub fn Tree.handles_since(self, earlier: Tree) -> List<Handle> {
  List.filled_by(@last_handle - earlier.last_handle, i => earlier.last_handle + 1 + i)
}

// Returns the tree as it is after the whole batch. Each change sees those before it.
pub fn Tree.after(self, batch: [Change]) -> Tree {
  claim if succeeds { revives_nothing(self, result) }

  var tree = copy self
  for index, change in batch {
    tree.apply(change) catch refusal { fail Refusal { ..refusal, change: index } }
  }

  tree
}

fn Tree.apply(edit self, change: Change) {
  claim if succeeds and change is :remove(it) { not @has(it.handle) }
  claim if succeeds and change is :replace(it) { not @has(it.handle) }

  match change {
    :insert(insert) => @insert(insert.element, insert.parent, @slot(insert.parent, insert.before))
    :replace(replacement) => {
      (parent, slot) = @remove(replacement.handle)
      @insert(replacement.element, parent, slot)
    }
    :remove(removal) => _ = @remove(removal.handle)
    :move(move) => @move(move)
    :set_attribute(set) => @edit_content(set.handle, it => it.set_attribute(set.name, set.value))
    :remove_attribute(unset) => @edit_content(unset.handle, it => it.remove_attribute(unset.name))
    :set_text(set) => @edit_content(set.handle, it => it.text = set.text)
  }
}

// Returns the index among the parent's children for an element that goes in front of `before`.
fn Tree.slot(self, parent: Handle, before: Handle?) -> Size {
  children = @element(parent).children
  sibling = before else return children.size
  if @element(sibling).parent != parent {
    fail Refusal(:bad_place, "element {sibling} isn't a child of {parent}")
  }

  children.find(sibling) else panic("a parent lists its children")
}

fn Tree.insert(edit self, element: NewElement, parent: Handle, slot: Size) {
  handle = @create(element, parent)
  @elements.at_to_edit(parent).children.insert(slot, handle)
}

// Numbers the new elements in page order. The JSON reader limits how deep this can go.
fn Tree.create(edit self, element: NewElement, parent: Handle) -> Handle {
  // A new element never takes over a handle, whether its element has been removed or not.
  claim if succeeds { result > old @last_handle }

  if @elements.size() >= max_elements {
    fail Refusal(:over_limit, "a page can have at most {max_elements} elements")
  }

  content = Frozen.of(Content(element.tag, element.attributes, element.text))
  @last_handle += 1
  handle = @last_handle
  @elements.put(handle, Element { content, parent })
  for index, child in element.children { @insert(child, handle, index) }
  handle
}

// Removes an element and all that's below it. Returns the parent and the slot that it had.
fn Tree.remove(edit self, handle: Handle) -> (Handle, Size) {
  claim if succeeds { handle <= @last_handle and not @has(handle) }

  place = @detach(handle)
  for gone in @subtree(handle) { @elements.remove(gone) }
  place
}

fn Tree.move(edit self, move: Move) {
  Move { handle, parent, before } = move
  var ancestor: Handle? = parent
  while ancestor is some(above) {
    if above == handle {
      fail Refusal(:bad_place, "element {handle} can't go inside itself")
    }

    ancestor = @element(above).parent
  }

  slot = @slot(parent, before)
  (old_parent, old_slot) = @detach(handle)
  shift = if old_parent == parent and old_slot < slot { 1 } else { 0 }
  @elements.at_to_edit(parent).children.insert(slot - shift, handle)
  @elements.at_to_edit(handle).parent = parent
}

// Takes an element out of its parent's children. Returns the parent and the slot that it had.
fn Tree.detach(edit self, handle: Handle) -> (Handle, Size) {
  claim if succeeds { (old self).has(handle) }

  parent = @element(handle).parent else fail Refusal(:bad_place, "the root has to stay where it is")
  slot = @slot(parent, handle)
  _ = @elements.at_to_edit(parent).children.remove(slot)
  (parent, slot)
}

fn Tree.edit_content<E>(edit self, handle: Handle, change: nonblocking fn(edit Content) fails E) {
  _ = @element(handle)
  @elements.at_to_edit(handle).content.edit_value(content => change(edit content))
}

// Returns an element's handle and those of all that's below it, in no particular order.
fn Tree.subtree(self, top: Handle) -> List<Handle> {
  claim result.has(top)

  var found: List<Handle> = [top], done = 0
  while done < found.size {
    found.extend(@at(found[done]).children)
    done += 1
  }

  found
}

// Returns these elements and all that are above them.
pub fn Tree.with_ancestors(self, handles: [Handle]) -> Set<Handle> {
  var found = Set<Handle>()
  for start in handles {
    var handle = start
    while found.add(handle) { handle = @at(handle).parent else break }
  }

  found
}
