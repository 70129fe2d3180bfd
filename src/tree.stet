// A page's elements, and how a batch changes them.
part restoring, restoring_proof, tree_proof

import shared_state { Visitor }
import ./changes { Change, Handle, Move, NewElement }
import ./content { Content }
import ./elements { Element, Elements, has_no_repeats }
import ./meaning {
  History, Restore, does, edits, element_count, has_room, inserts, is_allowed, is_below_root,
  is_built, is_place, is_valid, keeps_tags, leads_to, moves, removes, slot_in, stops_at, with_child,
  without_child,
}
import ./order
import ./refusal { Refusal }
import ./snapshot { Node, is_linked, is_placed, shows }

pub const root: Handle = 1
pub const max_elements = 100_000

// Handles count up, so none is given out twice. A copy of a Tree shares its elements.
pub type Tree { elements: Elements, pub readonly last_handle: Handle, ranks: ProofOnly<Ranks> }
  claim @ranks.by_handle.size == @last_handle + 1
  claim every handle: Handle {
    if @elements.has(handle) { root <= handle <= @last_handle }
  }
  // The page is a tree. Every element but the root has a parent, which lists it once and is the
  // only one to list it. Ranks fall from child to parent, so going up always leads to the root.
  claim @elements.has(root) and @elements.parent_of(root) is none
  claim every handle: Handle {
    if handle != root and @elements.has(handle) {
      @elements.parent_of(handle) is some(parent)
        and @elements.has(parent)
        and 0 <= @ranks.of(parent) < @ranks.of(handle)
    }
  }
  claim every parent: Handle {
    every child: Handle {
      @elements.children_of(parent).has(child) == (@elements.parent_of(child) == parent)
    }
  }
  claim every parent: Handle { has_no_repeats(@elements.children_of(parent)) }
  claim @ranks.of(root) == 0
  claim every method { revives_nothing(old self, self) }

spec data Ranks { by_handle: List<Int> }

spec fn Ranks.of(self, handle: Int) -> Int { @by_handle.get(handle) else 0 }

// A number that's larger for an element than for its parent.
pub spec fn Tree.rank(self, handle: Handle) -> Int { max(@ranks.of(handle), 0) }

// A number that's smaller for an element than for its parent.
pub spec fn Tree.height(self, handle: Handle) -> Int {
  claim result >= 0

  @ranks.by_handle.sum(rank => max(rank, 0)) - @rank(handle)
}

pub fn Tree.size(self) -> Int { @elements.size() }

pub spec fn Tree.content_of(self, handle: Handle) -> Content? { @elements.content_of(handle) }

pub spec fn Tree.parent_of(self, handle: Handle) -> Handle? { @elements.parent_of(handle) }

pub spec fn Tree.children_of(self, handle: Handle) -> [Handle] { @elements.children_of(handle) }

// Whether an element is `top`, or is below it.
pub spec fn Tree.is_within(self, handle: Handle, top: Handle) -> Bool {
  claim if result { @has(handle) and @has(top) and @rank(top) <= @rank(handle) }
  decreases @rank(handle)

  @has(handle) and (handle == top or (@parent_of(handle) is some(up) and @is_within(up, top)))
}

// Of the handles that had been given out, those that meant nothing still mean nothing.
pub spec fn revives_nothing(before: Tree, after: Tree) -> Bool {
  before.last_handle <= after.last_handle and every handle: Handle {
    if handle <= before.last_handle and after.has(handle) { before.has(handle) }
  }
}

pub fn Tree.new() -> Tree {
  html = Content("html", Map(), "") catch _ { panic("html is a valid tag") }
  bare_tree(Frozen.of(html), last_handle: root)
}

// A tree that has only its root.
fn bare_tree(take html: Frozen<Content>, last_handle: Handle) -> Tree {
  require last_handle >= root
  claim result.last_handle == last_handle and result.children_of(root).is_empty()
  claim identical(result.content_of(root), some(html.value))
  claim every it: Handle { result.has(it) == (it == root) }

  var elements = Elements()
  elements.add(root, html, none)
  spec ranks = Ranks { by_handle: range_list(0, last_handle + 1).map(_ => 0) }
  Tree { elements, last_handle, ranks: proof_only(ranks) }
}

pub fn Tree.visit_tables(edit self, edit visitor: Visitor) {
  claim is_same(old self, self)

  @elements.visit_tables(edit visitor)
}

// Whether two trees have the same elements, however those are stored.
pub spec fn is_same(a: Tree, b: Tree) -> Bool {
  every it: Handle {
    identical(a.content_of(it), b.content_of(it))
      and a.parent_of(it) == b.parent_of(it)
      and a.children_of(it) == b.children_of(it)
  }
}

// Looks up a handle that a client sent.
pub fn Tree.element(self, handle: Handle) -> read Element {
  @elements.get(handle)
    else fail if root <= handle <= @last_handle {
      Refusal(:removed, "element {handle} has been removed")
    } else {
      Refusal(:no_such_handle, "no element has had the handle {handle}")
    }
}

pub fn Tree.has(self, handle: Handle) -> Bool { @elements.has(handle) }

pub fn Tree.is_child(self, handle: Handle, parent: Handle) -> Bool {
  @elements.get(handle)?.parent == parent
}

// Looks up a handle that came from this tree.
pub fn Tree.at(self, handle: Handle) -> read Element {
  @elements.get(handle) else panic("it's in the tree")
}

// The handles that have been given out since this tree was `earlier`, in order.
pub fn Tree.handles_since(self, earlier: Tree) -> List<Handle> {
  claim result == range_list(earlier.last_handle + 1, @last_handle + 1)
  claim every it: Handle {
    if earlier.last_handle < it <= @last_handle { result.has(it) }
  }

  List.filled_by(@last_handle - earlier.last_handle, i => earlier.last_handle + 1 + i)
}

// Returns the tree as it is after the whole batch. Each change sees those before it.
pub fn Tree.after(self, batch: [Change]) -> Tree {
  claim if succeeds {
    revives_nothing(self, result) and leads_to(self, batch, result)
  }

  claim if fails refusal {
    refusal.change is some(index) and stops_at(self, batch, index)
  }

  var tree = copy self
  spec var history = History { trees: [self] }
  for index, change in batch {
    invariant revives_nothing(self, tree) and history.follows(self, batch[..index], tree)

    tree.apply(change) catch refusal { fail Refusal { ..refusal, change: index } }
    spec history = History { trees: history.trees + [tree] }
  }

  tree
}

fn Tree.apply(edit self, change: Change) {
  claim if succeeds and change is :remove(it) { not @has(it.handle) }
  claim if succeeds and change is :replace(it) { not @has(it.handle) }
  claim if succeeds {
    is_allowed(old self, change) and does(old self, change, self)
  }

  claim if is_allowed(old self, change) and has_room(old self, change) { succeeds }

  match change {
    :insert(insert) => @insert(insert.element, insert.parent, @slot(insert.parent, insert.before))
    :replace(replacement) => {
      (parent, slot) = @remove(replacement.handle)
      @insert(replacement.element, parent, slot)
    }
    :remove(removal) => _ = @remove(removal.handle)
    :move(move) => @move(move)
    :set_attribute(set) => @edit_content(set.handle, it => it.set_attribute(set.name, set.value))
    :remove_attribute(unset) => @edit_content(unset.handle, it => it.remove_attribute(unset.name))
    :set_text(set) => @edit_content(set.handle, it => it.text = set.text)
  }
}

// Returns the index among the parent's children for an element that goes in front of `before`.
fn Tree.slot(self, parent: Handle, before: Handle?) -> Size {
  claim succeeds == is_place(self, parent, before)
  claim if succeeds { result == slot_in(@children_of(parent), before) }

  children = @element(parent).children
  sibling = before else return children.size
  if @element(sibling).parent != parent {
    fail Refusal(:bad_place, "element {sibling} isn't a child of {parent}")
  }

  children.find(sibling) else panic("a parent lists its children")
}

// Returns an element's parent, and its index among that one's children.
fn Tree.place(self, handle: Handle) -> (Handle, Size) {
  claim succeeds == is_below_root(self, handle)
  claim if succeeds {
    @parent_of(handle) == result.0 and @children_of(result.0).find(handle) == result.1
  }

  parent = @element(handle).parent else fail Refusal(:bad_place, "the root has to stay where it is")
  (parent, @slot(parent, handle))
}

// Numbers the new elements in page order. The JSON reader limits how deep this can go.
fn Tree.insert(edit self, element: NewElement, parent: Handle, slot: Size) {
  claim if succeeds {
    is_valid(element) and inserts(old self, self, element, parent, slot)
  }

  claim if succeeds { @size() <= old @size() + element_count(element) }
  claim if is_valid(element) and old @size() + element_count(element) <= max_elements { succeeds }

  if @elements.size() >= max_elements {
    fail Refusal(:over_limit, "a page can have at most {max_elements} elements")
  }

  handle = @create(Content(element.tag, element.attributes, element.text), parent, slot)
  spec start = self
  for index, child in element.children {
    spec count = element.children[..index].sum(it => element_count(it))

    invariant @last_handle == handle + count and @size() <= start.size() + count
    invariant revives_nothing(start, self) and @children_of(handle).size == index
    invariant every it: Handle {
      if it <= handle {
        identical(@content_of(it), start.content_of(it))
          and @parent_of(it) == start.parent_of(it)
          and (it == handle or @children_of(it) == start.children_of(it))
      }
    }

    invariant every i in 0..index {
      @children_of(handle)[i] == handle + 1 + element.children[..i].sum(it => element_count(it))
        and is_valid(element.children[i])
        and is_built(self, @children_of(handle)[i], element.children[i])
    }

    spec earlier = self
    @insert(child, handle, index)
    prove every i in 0..index {
      is_built(self, earlier.children_of(handle)[i], element.children[i])
    } by {
      stays_built(earlier, self, earlier.children_of(handle)[i], element.children[i])
    }
  }
}

fn Tree.create(edit self, take content: Content, parent: Handle, slot: Size) -> Handle {
  // A new element never takes over a handle, whether its element has been removed or not.
  claim result > old @last_handle
  claim result == old @last_handle + 1 and @last_handle == result and @size() <= old @size() + 1
  claim identical(@content_of(result), some(content)) and @children_of(result).is_empty()
  claim (old self).has(parent)
    and @children_of(parent) == with_child((old self).children_of(parent), slot, result)
  claim every it: Handle {
    if it < result {
      identical(@content_of(it), (old self).content_of(it))
        and @parent_of(it) == (old self).parent_of(it)
        and (it == parent or @children_of(it) == (old self).children_of(it))
    }
  }

  handle = @last_handle + 1
  @elements.attach(parent, slot, handle)
  @elements.add(handle, Frozen.of(content), parent)
  @last_handle = handle
  @ranks = proof_only(Ranks { by_handle: @ranks.by_handle + [@ranks.of(parent) + 1] })
  handle
}

// Removes an element and all that's below it. Returns the parent and the slot that it had.
fn Tree.remove(edit self, handle: Handle) -> (Handle, Size) {
  claim if succeeds { handle <= @last_handle and not @has(handle) }
  claim succeeds == is_below_root(old self, handle)
  claim if succeeds { removes(old self, self, handle) and @size() <= old @size() }
  claim if succeeds {
    (old self).parent_of(handle) == result.0
      and (old self).children_of(result.0).find(handle) == result.1
  }

  (parent, slot) = @place(handle)
  gone = @subtree(handle)
  @elements.detach(parent, slot)
  @elements.remove_all(gone)
  (parent, slot)
}

fn Tree.move(edit self, move: Move) {
  claim succeeds == is_allowed(old self, :move(move))
  claim if succeeds { moves(old self, self, move) }

  Move { handle, parent, before } = move
  if @is_inside(parent, handle) {
    fail Refusal(:bad_place, "element {handle} can't go inside itself")
  }

  slot = @slot(parent, before)
  (old_parent, old_slot) = @place(handle)
  shift = if old_parent == parent and old_slot < slot { 1 } else { 0 }
  spec ranks = @ranks_after_move(handle, parent)
  @elements.relink(handle, (old_parent, old_slot), (parent, slot - shift))
  @ranks = proof_only(ranks)
}

fn Tree.is_inside(self, start: Handle, top: Handle) -> Bool {
  claim if @has(start) { succeeds and result == @is_within(start, top) }

  var handle = start
  while handle != top {
    invariant if @has(start) {
      @has(handle) and @is_within(handle, top) == @is_within(start, top)
    }

    handle = @element(handle).parent else return false
  }

  true
}

fn Tree.edit_content<E>(edit self, handle: Handle, change: nonblocking fn(edit Content) fails E) {
  _ = @element(handle)
  @elements.edit_content(handle, change)
}

// Returns an element's handle and those of all that's below it, in no particular order.
pub fn Tree.subtree(self, top: Handle) -> List<Handle> {
  proved require @has(top)
  claim every it: Handle { result.has(it) == @is_within(it, top) } by {
    closed_has_all_within(self, result, top, it)
  }

  var found: List<Handle> = [top], done = 0
  while done < found.size {
    invariant 0 <= done <= found.size
      and found.has(top)
      and every it in found { @is_within(it, top) }
    invariant every i in 0..done {
      every child in @children_of(found[i]) { found.has(child) }
    }

    found.extend(@at(found[done]).children)
    done += 1
  }

  found
}

// Returns these elements and all that are above them.
pub fn Tree.with_ancestors(self, handles: [Handle]) -> Set<Handle> {
  proved require every it in handles { @has(it) }
  claim every top: Handle {
    result.has(top) == any it in handles { @is_within(it, top) }
  } by {
    prove every it in handles {
      if @is_within(it, top) { result.has(top) }
    } by {
      closed_has_all_above(self, result, it, top)
    }
  }

  var found = Set<Handle>()
  for done, start in handles {
    invariant every it in handles[..done] { found.has(it) }
    invariant every top in found {
      any it in handles { @is_within(it, top) }
    }

    invariant every it in found {
      if @parent_of(it) is some(up) { found.has(up) }
    }

    var handle = start
    while found.add(handle) {
      invariant @is_within(start, handle) and (handle == start or found.has(start))
      invariant every it in handles[..done] { found.has(it) }
      invariant every top in found {
        any it in handles { @is_within(it, top) }
      }

      invariant every it in found {
        if @parent_of(it) is some(up) { found.has(up) or up == handle }
      }

      proof is_within_parent(self, start, handle)
      handle = @at(handle).parent else break
    }
  }

  found
}
