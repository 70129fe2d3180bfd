// A page at one moment, laid out flat in page order for searching.
import ./changes { Handle }
import ./content { Content }
import ./features { Feature }
import ./order { order_from, page_order }
import ./tree { Tree, root }

// `parent` and `previous` (the sibling just before) are positions in the snapshot. `number` is the
// element's place among its parent's children, counted from 1, and `number_from_end` is likewise.
pub data Node {
  handle: Handle,
  content: Frozen<Content>,
  parent: Size? = none,
  previous: Size? = none,
  end: Size = 0,  // the position after its last descendant
  number: Size = 1,
  number_from_end: Size = 1,
}

// Where a selector looks next, as it's read from right to left.
pub fn Node.neighbor(self, is_sibling: Bool) -> Size? {
  if is_sibling { @previous } else { @parent }
}

type Index = Map<Feature, List<Size>>

pub type Snapshot { pub readonly nodes: List<Node>, index: Index } where is_linked(nodes)
  claim is_index_of(@index, @nodes)

// Whether the links are those of a tree in page order, as far as a search relies on that.
pub fn is_linked(nodes: [Node]) -> Bool {
  every position, node in nodes {
    position < node.end <= nodes.size
      and (if node.parent is some(up) { up < position and node.end <= nodes[up].end } else { true })
      and (if node.previous is some(back) {
        back < position
          and nodes[back].end == position
          and node.parent is not none
          and nodes[back].parent == node.parent
      } else {
        true
      })
  }
}

// The positions of the elements that have a feature, in page order. One may be repeated.
pub fn Snapshot.having(self, feature: Feature) -> [Size] {
  (@index.get(feature) else return [])[..]
}

// Whether these are all the tree's elements, in page order, each with its content and its place.
pub spec fn shows(nodes: [Node], tree: Tree) -> Bool {
  nodes.map(node => node.handle) == page_order(tree, root)
    and every position in 0..nodes.size { is_placed(nodes, position, tree) }
    and every position, node in nodes { spans(node, position, tree) }
}

// Whether the element and all that's below it lie from `position` up to its `end`.
pub spec fn spans(node: Node, position: Int, tree: Tree) -> Bool {
  all = page_order(tree, root)
  0 <= position <= node.end <= all.size and all[position..node.end] == page_order(tree, node.handle)
}

pub spec fn is_placed(nodes: [Node], position: Int, tree: Tree) -> Bool {
  node = nodes.get(position) else return false
  if not identical(tree.content_of(node.handle), some(node.content.value)) { return false }
  up = node.parent
    else return node.handle == root
      and node.previous is none
      and node.number == 1
      and node.number_from_end == 1

  if up >= position { return false }
  siblings = tree.children_of(nodes[up].handle)
  siblings.get(node.number - 1) == node.handle
    and node.number + node.number_from_end == siblings.size + 1
    and if node.previous is some(back) {
      back < position and siblings.get(node.number - 2) == nodes[back].handle
    } else {
      node.number == 1
    }
}

// An element whose children aren't all in the snapshot yet.
data Unfinished {
  handle: Handle,
  position: Size,
  children: [Handle],
  done: Size = 0,
  previous: Size? = none,
}

spec fn Unfinished.is_right(self, nodes: [Node], tree: Tree) -> Bool {
  @position < nodes.size
    and nodes[@position].handle == @handle
    and @children == tree.children_of(@handle)
    and if @previous is some(back) {
      back < nodes.size and @children.get(@done - 1) == nodes[back].handle
    } else {
      @done == 0
    }
}

// The elements that are still to come.
spec fn remaining(path: [Unfinished], tree: Tree) -> [Handle] {
  last = path.last() else return []
  order_from(tree, last.handle, last.done) + remaining(path[..path.size - 1], tree)
}

// Whether each element on the path is followed by what's below it, and then by what's still to come
// of those further up.
spec fn is_nested(path: [Unfinished], tree: Tree) -> Bool {
  last = path.last() else return true
  all = page_order(tree, root)
  above = path[..path.size - 1]
  last.position <= all.size
    and all[last.position..] == page_order(tree, last.handle) + remaining(above, tree)
    and is_nested(above, tree)
}

pub fn Snapshot.of(tree: Tree) -> Snapshot {
  claim shows(result.nodes, tree)

  html = tree.at(root)
  var nodes: List<Node> = [Node { handle: root, content: html.content }]
  var path: List<Unfinished> = [Unfinished { handle: root, position: 0, children: html.children }]
  while path.pop() is some(parent) {
    invariant nodes.map(node => node.handle) + remaining(path, tree) == page_order(tree, root)
    invariant every it in path { it.is_right(nodes, tree) }
    invariant every it in 0..nodes.size { is_placed(nodes, it, tree) }
    invariant is_nested(path, tree)
    invariant every at, node in nodes {
      spans(node, at, tree) or any it in path { it.position == at }
    }

    handle = parent.children.get(parent.done) else {
      prove nodes.size + remaining(path, tree).size == page_order(tree, root).size
      nodes[parent.position].end = nodes.size
      prove spans(nodes[parent.position], parent.position, tree)
      continue
    }

    element = tree.at(handle)
    position = nodes.size
    nodes.push(Node {
      handle,
      content: element.content,
      parent: parent.position,
      previous: parent.previous,
      number: parent.done + 1,
      number_from_end: parent.children.size - parent.done,
    })

    path.push(Unfinished { ..parent, done: parent.done + 1, previous: position })
    path.push(Unfinished { handle, position, children: element.children })
  }

  Snapshot { index: index_of(nodes), nodes }
}

// The index lists each element under each of its features, in page order.
spec fn is_index_of(index: Index, nodes: [Node]) -> Bool {
  is_in_order(index, nodes.size) and lists_all(index, nodes, nodes.size)
}

spec fn is_in_order(index: Index, last: Int) -> Bool {
  every _, positions in index {
    positions.is_sorted() and every it in positions { it <= last }
  }
}

spec fn lists_all(index: Index, nodes: [Node], count: Int) -> Bool {
  every position, node in nodes {
    every feature: Feature {
      if position < count and node.content.has_feature(feature) { lists(index, feature, position) }
    }
  }
}

spec fn lists(index: Index, feature: Feature, position: Int) -> Bool {
  index.get(feature) is some(positions) and any it in positions { it == position }
}

fn index_of(nodes: [Node]) -> Index {
  claim is_index_of(result, nodes)

  var index = Index()
  for position, node in nodes {
    invariant is_in_order(index, position) and lists_all(index, nodes, position)

    all = node.content.features()
    for done, feature in all {
      invariant is_in_order(index, position) and lists_all(index, nodes, position)
      invariant every it in all[..done] { lists(index, it, position) }

      index.get_or_insert(feature, []).push(position)
    }
  }

  index
}
