// Why an element's full text is one stretch of a layout.
part of full_text

spec fn Layout.is_of(self, nodes: [Node]) -> Bool {
  next = @first + @starts.size - 1
  @first <= next <= nodes.size
    and @bytes == squeezed(text_between(nodes, @first, next))
    and every i, start in @starts {
      start == squeezed(text_between(nodes, @first, @first + i)).size
    }
}

// An element's full text, as it's compared.
spec fn compared(nodes: [Node], position: Int) -> [u8] {
  node = nodes.get(position) else return []
  tidied(text_between(nodes, position, node.end))
}

// What `add_squeezed` works out, as a recursion.
spec fn squeezed_onto(bytes: [u8], text: [u8]) -> [u8] {
  last = text.last() else return bytes
  before = squeezed_onto(bytes, text[..text.size - 1])
  if not last.is_space() { return before + [last] }
  if before.is_empty() or before.last() == ' ' { before } else { before + [' '] }
}

proof fn squeezes_in_turn(a: [u8], b: [u8]) {
  claim squeezed(a + b) == squeezed_onto(squeezed(a), b)
  decreases b.size

  if b.size > 0 { squeezes_in_turn(a, b[..b.size - 1]) }
}

proof fn squeezes_apart(a: [u8], b: [u8]) {
  claim squeezed(a + b) == squeezed(a) + squeezed(b)
    or squeezed(a + b) == squeezed(a) + [' '] + squeezed(b)
  claim squeezed(b).first() != ' '
  decreases b.size

  if b.size > 0 { squeezes_apart(a, b[..b.size - 1]) }
}

proof fn texts_join(nodes: [Node], start: Int, middle: Int, end: Int) {
  require 0 <= start <= middle <= end <= nodes.size
  claim text_between(nodes, start, end)
    == text_between(nodes, start, middle) + text_between(nodes, middle, end)
  decreases end - middle

  if middle < end { texts_join(nodes, start, middle, end - 1) }
}

// Between two starts lies those elements' text, perhaps after one space.
proof fn has_stretch(layout: Layout, nodes: [Node], start: Int, end: Int) {
  require layout.is_of(nodes), layout.first <= start <= end < layout.first + layout.starts.size

  spec low = layout.starts[start - layout.first]
  spec high = layout.starts[end - layout.first]
  spec text = squeezed(text_between(nodes, start, end))
  claim low <= high <= layout.bytes.size and text.first() != ' '
  claim layout.bytes[low..high] == text or layout.bytes[low..high] == [' '] + text

  next = layout.first + layout.starts.size - 1
  texts_join(nodes, layout.first, start, end)
  texts_join(nodes, layout.first, end, next)
  squeezes_apart(text_between(nodes, layout.first, start), text_between(nodes, start, end))
  squeezes_apart(text_between(nodes, layout.first, end), text_between(nodes, end, next))
}

// The part of an element's text that's laid out so far is at most two spaces longer than all of it.
proof fn only_grows(layout: Layout, nodes: [Node], position: Int) {
  spec next = layout.first + layout.starts.size - 1

  require layout.is_of(nodes),
    layout.first <= position <= next,
    position < nodes.size,
    next <= nodes[position].end <= nodes.size

  claim layout.bytes.size - layout.starts[position - layout.first] - 2
    <= compared(nodes, position).size

  has_stretch(layout, nodes, position, next)
  texts_join(nodes, position, next, nodes[position].end)
  squeezes_apart(
    text_between(nodes, position, next),
    text_between(nodes, next, nodes[position].end),
  )
}

spec fn Gap.is_of(self, bytes: [u8], wanted: [u8]) -> Bool {
  @start <= @end <= bytes.size
    and (@end == bytes.size or appears_at(bytes, wanted, @end))
    and every at in @start..@end { not appears_at(bytes, wanted, at) }
}

proof fn gap_decides(gap: Gap, bytes: [u8], wanted: [u8], start: Int, end: Int) {
  require gap.is_of(bytes, wanted), gap.start <= start <= gap.end, start <= end <= bytes.size
  claim bytes[start..end].contains(wanted) == (gap.end + wanted.size <= end)
}
