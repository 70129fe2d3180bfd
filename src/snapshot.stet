// A page at one moment, laid out flat in page order for searching.
import ./changes { Handle }
import ./content { Content }
import ./features { Feature }
import ./tree { Tree, root }

// `parent` and `previous` (the sibling just before) are positions in the snapshot. `number` is the
// element's place among its parent's children, counted from 1, and `number_from_end` is likewise.
pub data Node {
  handle: Handle,
  content: Frozen<Content>,
  parent: Size? = none,
  previous: Size? = none,
  end: Size = 0,  // the position after its last descendant
  number: Size = 1,
  number_from_end: Size = 1,
}

// Where a selector looks next, as it's read from right to left.
pub fn Node.neighbor(self, is_sibling: Bool) -> Size? {
  if is_sibling { @previous } else { @parent }
}

pub type Snapshot { pub readonly nodes: List<Node>, index: Map<Feature, List<Size>> }

// The positions of the elements that have a feature, in page order. One may be repeated.
pub fn Snapshot.having(self, feature: Feature) -> [Size] {
  (@index.get(feature) else return [])[..]
}

// An element whose children aren't all in the snapshot yet.
data Unfinished { position: Size, children: [Handle], done: Size = 0, previous: Size? = none }

pub fn Snapshot.of(tree: Tree) -> Snapshot {
  html = tree.at(root)
  var nodes: List<Node> = [Node { handle: root, content: html.content }]
  var path: List<Unfinished> = [Unfinished { position: 0, children: html.children }]
  while path.pop() is some(parent) {
    handle = parent.children.get(parent.done) else {
      nodes[parent.position].end = nodes.size
      continue
    }

    element = tree.at(handle)
    position = nodes.size
    nodes.push(Node {
      handle,
      content: element.content,
      parent: parent.position,
      previous: parent.previous,
      number: parent.done + 1,
      number_from_end: parent.children.size - parent.done,
    })

    path.push(Unfinished { ..parent, done: parent.done + 1, previous: position })
    path.push(Unfinished { position, children: element.children })
  }

  Snapshot { index: index_of(nodes), nodes }
}

fn index_of(nodes: [Node]) -> Map<Feature, List<Size>> {
  var index = Map<Feature, List<Size>>()
  for position, node in nodes {
    for feature in node.content.features() { index.get_or_insert(feature, []).push(position) }
  }

  index
}
