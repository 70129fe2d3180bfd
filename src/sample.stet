// One version of a page with the element that's wanted in it, as a proposal sees them. This file
// says what's true of an element there, and rivals.stet what else a chain would match.
part rivals

import bitset { BitSet }
import ./content { Content }
import ./features
import ./matching { node_could_pass }
import ./selector { Relation, Series, Step, Test }
import ./snapshot { Snapshot }
import ./text_index { Glossary, TextIndex }

// These bound the work. They can make a proposal longer, or make the search miss one.
const max_relatives = 32
const max_traits = 100
pub const max_trait_size = 200

// It refers to elements by their positions in the snapshot.
pub type Sample {
  page: Frozen<Snapshot>,
  pub readonly wanted: Size,
  texts: TextIndex? = none,  // only if the selector may use text
  // The elements that pass each test, where that's slow to work out again.
  known: Map<Test, Places> = Map(),
  // The steps of a recent chain from right to left, each with the places for the step before it.
  trail: List<(Step, Places)> = [],
}

pub fn Sample.new(take page: Frozen<Snapshot>, wanted: Size) -> Sample { Sample { page, wanted } }

// The same sample, in which the glossary's texts are traits too.
pub fn Sample.with_texts(self, glossary: Glossary) -> Sample {
  Sample { page: @page, wanted: @wanted, texts: TextIndex(@page, glossary) }
}

pub fn Sample.glossary(self) -> Glossary { Glossary(@page.value, max_trait_size) }

pub fn Sample.content(self, position: Size) -> read Content { @page.nodes[position].content.value }

// Decides a test that came from `traits`, in any of the samples. The node or the texts decide each.
pub fn Sample.passes(self, position: Size, test: Test) -> Bool {
  node_could_pass(@page.nodes[position], test) and (@texts?.could_pass(position, test) else true)
}

// The elements that could come before this one in a chain, nearest first.
pub fn Sample.relatives_of(self, start: Size, relation: Relation) -> List<Size> {
  limit = if relation.is_direct { 1 } else { max_relatives }
  var found = List<Size>(), position = start
  while found.size < limit {
    position = @page.nodes[position].neighbor(relation.is_sibling) else break
    found.push(position)
  }

  found
}

// Tests that the element passes. The tag comes first, as it has to in a selector's text.
pub fn Sample.traits(self, position: Size, with_positions: Bool) -> List<Test> {
  node = @page.nodes[position]
  var details = Set<Test>()
  for name, value in node.content.attributes {
    details.add(:has_attribute(name))
    details.add(:compare(name, :equals, value))
    if name == "class" {
      for word in value.words() { details.add(:compare(name, :has_word, word)) }
    }
  }

  if @texts is some(index) { details.extend(index.traits(position, max_traits)) }

  var tests: List<Test> = [:tag(node.content.tag)]
  tests.extend(details.keys().sorted_by(test => test.text().size).first_items(max_traits))
  tests.retain(test => test.text().size <= max_trait_size)
  if node.parent is none {
    tests.push(:root)
  } else if with_positions {
    tests.push(:nth(Series { start: i32(node.number) }))
    tests.push(:nth_last(Series { start: i32(node.number_from_end) }))
  }

  tests
}
