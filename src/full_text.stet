// Compares elements' full texts, in time that doesn't grow with how deeply they're nested.
//
// A snapshot keeps no full texts, so a search that has no use for them doesn't pay for them.
part full_text_proof

import ./fresh { breakable, squeezed, tidied }
import ./matching { passes, text_between }
import ./snapshot { Node, Snapshot }

// The texts of the elements from `first` on, end to end, with each run of spaces made one. In page
// order, an element's full text is one stretch of that. `starts` says where each element's text
// begins, and then where the next one's will.
type Layout { first: Size = 0, bytes: List<u8> = [], starts: List<Size> = [0] }

// The position of the first element that isn't laid out yet.
fn Layout.next(self) -> Int { @first + @starts.size - 1 }

fn Layout.covers(self, page: Snapshot, position: Size) -> Bool {
  page.nodes[position].end <= @next() and @first <= position
}

// Lays out an element and all that's below it, but stops once that's sure to be over `limit` bytes.
// Given elements in page order, it reads each text only once.
fn Layout.cover(edit self, page: Snapshot, position: Size, limit: Size?) {
  proved require @is_of(page.nodes)
  claim @is_of(page.nodes) and position < page.nodes.size
  claim @covers(page, position)
    or (limit is some(size) and compared(page.nodes, position).size > size)

  end = page.nodes[position].end
  if not @first <= position < @next() { self = Layout { first: position } }

  start = @starts[position - @first]
  while @next() < end {
    proof only_grows(self, page.nodes, position)

    // A space at either end won't count.
    if limit is some(size) and @bytes.size - start - 2 > size { return }
    proof squeezes_in_turn(
      text_between(page.nodes, @first, @next()),
      breakable(page.nodes[@next()].content.text),
    )
    add_squeezed(edit @bytes, page.nodes[@next()].content.text)
    @starts.push(@bytes.size)
  }
}

// Returns where an element's full text begins and ends in `bytes`, without a space at either end.
fn Layout.span(self, page: Snapshot, position: Size) -> (Size, Size) {
  proved require @is_of(page.nodes), position < page.nodes.size, @covers(page, position)
  claim result.0 <= result.1 <= @bytes.size
    and @bytes[result.0..result.1] == compared(page.nodes, position)

  proof has_stretch(self, page.nodes, position, page.nodes[position].end)
  var start = @starts[position - @first], end = @starts[page.nodes[position].end - @first]
  if start < end and @bytes[start] == ' ' { start += 1 }
  if start < end and @bytes[end - 1] == ' ' { end -= 1 }
  (start, end)
}

fn Layout.text_of(self, page: Snapshot, position: Size) -> [u8] {
  proved require @is_of(page.nodes), position < page.nodes.size, @covers(page, position)
  claim result == compared(page.nodes, position)

  (start, end) = @span(page, position)
  @bytes[start..end]
}

fn add_squeezed(edit bytes: List<u8>, text: Str) {
  claim bytes == squeezed_onto(old bytes, breakable(text))

  plain = text.bytes.replace("\u{a0}", " ")
  for byte in plain {
    if not byte.is_space() {
      bytes.push(byte)
    } else if bytes.last() is some(last) and last != ' ' {
      bytes.push(' ')
    }
  }
}

fn tidy(text: Str) -> List<u8> {
  claim result == tidied(breakable(text))

  var bytes = List<u8>()
  proof squeezes_in_turn([], breakable(text))
  add_squeezed(edit bytes, text)
  if bytes.last() == ' ' { _ = bytes.pop() }
  bytes
}

// Returns each element's full text as it's compared, or none if that's over `limit` bytes.
pub fn short_texts(page: Snapshot, limit: Size) -> List<Text?> {
  var texts = List<Text?>(), layout = Layout {}
  for position in 0..page.nodes.size {
    layout.cover(page, position, limit)
    if layout.covers(page, position) and layout.text_of(page, position).size <= limit {
      texts.push(layout.text_of(page, position).utf8() else panic("it's cut between characters"))
    } else {
      texts.push(none)
    }
  }

  texts
}

// Returns those of the elements whose full text is `text`.
pub fn equal_to(page: Snapshot, positions: [Size], text: Str) -> List<Size> {
  claim every it: Size {
    result.has(it) == (positions.has(it) and passes(page.nodes, it, :text_is(text)))
  }

  wanted = tidy(text)
  var found = List<Size>(), layout = Layout {}
  for position in positions {
    layout.cover(page, position, limit: wanted.size)
    if layout.covers(page, position) and layout.text_of(page, position) == wanted {
      found.push(position)
    }
  }

  found
}

// Returns those of the elements whose full text contains `text`.
pub fn containing(page: Snapshot, positions: [Size], text: Str) -> List<Size> {
  claim every it: Size {
    result.has(it) == (positions.has(it) and passes(page.nodes, it, :text_contains(text)))
  }

  wanted = tidy(text)
  var found = List<Size>(), layout = Layout {}, gap = Gap { start: 0, end: 0 }
  for position in positions {
    if not layout.covers(page, position) {
      layout.cover(page, position, limit: none)
      gap = Gap { start: layout.bytes.size, end: layout.bytes.size }
    }

    (start, end) = layout.span(page, position)
    if not gap.start <= start <= gap.end { gap = gap_from(layout.bytes, wanted, start) }
    proof gap_decides(gap, layout.bytes, wanted, start, end)
    if gap.end + wanted.size <= end { found.push(position) }
  }

  found
}

// From `start` on, the wanted text first occurs at `end`, or else that's where the bytes run out.
// One search so answers for all the elements whose texts begin in between.
data Gap { start: Size, end: Size }

fn gap_from(bytes: [u8], wanted: [u8], start: Size) -> Gap {
  claim result.start == start and result.is_of(bytes, wanted)

  distance = bytes[start..].find_bytes(wanted) else return Gap { start, end: bytes.size }
  Gap { start, end: start + distance }
}
