// A page's elements by handle, and the small edits that a change is made of. One edit may leave the
// links at odds with each other. It's up to tree.stet to combine them so that they agree again.
import shared_state { Table, Visitor }
import ./changes { Handle }
import ./content { Content }

pub data Element { content: Frozen<Content>, parent: Handle?, children: List<Handle> = [] }

// A copy shares its elements.
pub type Elements { table: Table<Handle, Element> = Table() }

pub fn Elements.new() -> Elements { Elements {} }

pub fn Elements.size(self) -> Size { @table.size() }

pub fn Elements.has(self, handle: Handle) -> Bool { @table.has(handle) }

pub fn Elements.get(self, handle: Handle) -> read Element? { @table.get(handle) }

// A proof's numbers have no limit, and this is defined for all of them.
spec fn Elements.find(self, handle: Handle) -> Element? {
  if Int.min_value() <= handle <= Int.max_value() { @get(handle) } else { none }
}

pub spec fn Elements.content_of(self, handle: Handle) -> Content? { @find(handle)?.content.value }

pub spec fn Elements.parent_of(self, handle: Handle) -> Handle? { @find(handle)?.parent }

pub spec fn Elements.children_of(self, handle: Handle) -> [Handle] {
  if @find(handle) is some(element) { element.children } else { [] }
}

pub spec fn has_no_repeats(handles: [Handle]) -> Bool {
  every j in 0..handles.size {
    every i in 0..j { handles[i] != handles[j] }
  }
}

// Whether the same elements are there, and all but one are as they were.
pub spec fn only_differs_at(before: Elements, after: Elements, handle: Handle) -> Bool {
  after.size() == before.size()
    and before.has(handle)
    and after.has(handle)
    and every other: Handle {
      other == handle or identical(after.get(other), before.get(other))
    }
}

pub fn Elements.visit_tables(edit self, edit visitor: Visitor) {
  claim every it: Handle { identical(@get(it), (old self).get(it)) }

  @table.visit(edit visitor)
}

pub fn Elements.add(edit self, handle: Handle, take content: Frozen<Content>, parent: Handle?) {
  claim @has(handle) and identical(@content_of(handle), some(content.value))
  claim @parent_of(handle) == parent and @children_of(handle).is_empty()
  claim every other: Handle {
    other == handle or identical(@get(other), (old self).get(other))
  }

  claim @size() <= old @size() + 1

  @table.put(handle, Element { content, parent })
}

pub fn Elements.remove_all(edit self, handles: [Handle]) {
  claim @size() <= old @size()
  claim every it: Handle {
    if handles.has(it) { not @has(it) } else { identical(@get(it), (old self).get(it)) }
  }

  for handle in handles { @table.remove(handle) }
}

pub fn Elements.attach(edit self, parent: Handle, slot: Size, child: Handle) {
  spec was = (old self).children_of(parent)
  claim only_differs_at(old self, self, parent)
  claim identical(@content_of(parent), (old self).content_of(parent))
  claim @parent_of(parent) == (old self).parent_of(parent)
  claim slot <= was.size and @children_of(parent) == was[..slot] + [child] + was[slot..]
  claim every it: Handle { @children_of(parent).has(it) == (was.has(it) or it == child) }
  claim if has_no_repeats(was) and not was.has(child) { has_no_repeats(@children_of(parent)) }

  @table.at_to_edit(parent).children.insert(slot, child)
}

pub fn Elements.detach(edit self, parent: Handle, slot: Size) {
  spec was = (old self).children_of(parent)
  proved require has_no_repeats(@children_of(parent))
  claim only_differs_at(old self, self, parent)
  claim identical(@content_of(parent), (old self).content_of(parent))
  claim @parent_of(parent) == (old self).parent_of(parent)
  claim slot < was.size and @children_of(parent) == was.without(slot)
  claim every it: Handle {
    @children_of(parent).has(it) == (was.has(it) and it != was[slot])
  }

  claim has_no_repeats(@children_of(parent))

  _ = @table.at_to_edit(parent).children.remove(slot)
}

// Moves a child from one list of children to another, or within one. `from` and `to` are each a
// parent and an index among its children, and the index in `to` doesn't count the child itself.
pub fn Elements.relink(edit self, child: Handle, from: (Handle, Size), to: (Handle, Size)) {
  proved require every it: Handle {
    has_no_repeats(@children_of(it)) and @children_of(it).has(child) == (it == from.0)
  }

  proved require @children_of(from.0).get(from.1) == child
  claim @size() == old @size()
  claim every it: Handle { @has(it) == (old self).has(it) }
  claim every it: Handle { identical(@content_of(it), (old self).content_of(it)) }
  claim every it: Handle {
    @parent_of(it) == if it == child { to.0 } else { (old self).parent_of(it) }
  }

  claim every it: Handle { has_no_repeats(@children_of(it)) }
  claim every it: Handle {
    every other: Handle {
      @children_of(it).has(other)
        == if other == child { it == to.0 } else { (old self).children_of(it).has(other) }
    }
  }

  spec rest = (old self).children_of(from.0).without(from.1)
  spec others = if to.0 == from.0 { rest } else { (old self).children_of(to.0) }
  claim to.1 <= others.size and @children_of(to.0) == others[..to.1] + [child] + others[to.1..]
  claim every it: Handle {
    it == to.0 or @children_of(it) == if it == from.0 { rest } else { (old self).children_of(it) }
  }

  @detach(from.0, from.1)
  @attach(to.0, to.1, child)
  @set_parent(child, to.0)
}

fn Elements.set_parent(edit self, child: Handle, parent: Handle) {
  claim only_differs_at(old self, self, child)
  claim identical(@content_of(child), (old self).content_of(child))
  claim @parent_of(child) == parent and @children_of(child) == (old self).children_of(child)

  @table.at_to_edit(child).parent = parent
}

pub fn Elements.edit_content<E>(
  edit self,
  handle: Handle,
  change: nonblocking fn(edit Content) fails E,
) {
  @table.at_to_edit(handle).content.edit_value(content => change(edit content))
}
