// Proposes a short selector that finds one element, and no other, in several versions of a page.
//
// It works in two stages. First it drafts chains that say all that's true of the element and of a
// few of its relatives in every version, until some chain rules out all other elements. Then it
// strikes out what that chain can do without.
import ./changes { Handle }
import ./matching
import ./parser { max_selector_size, max_steps }
import ./refusal { Refusal }
import ./rivals { Rivals }
import ./search
import ./selector { Relation, Series, Step, Test, chain_text, step_count }
import ./snapshot { Node, Snapshot }
import ./text_index { Glossary, TextIndex }
import ./versions { VersionedHandle, Versions }

// These bound the work. They can make a proposal longer, or make the search miss one.
const max_drafted_steps = 4
const max_longest_drafts = 300  // The shorter ones are all tried.
const max_versions_read = 16    // over all the tries, if there's more than one
const max_finalists = 8
const max_relatives = 32
const max_traits = 100
const max_trait_size = 200

// The element, as it is in one version.
pub type Target { page: Frozen<Snapshot>, handle: Handle }

// Which selector is found depends on the targets' order, and it mustn't depend on the caller's. So
// this sorts them, and it's the only way for another module to get any.
pub fn targets_in(versions: Versions, named: [VersionedHandle]) -> List<Target> {
  named
    .sorted_by(it => (it.version[..], it.handle))
    .map(it => Target { page: versions.get(it.version), handle: it.handle })
}

// The same, by its position. It has `texts` if the selector may use them.
data Spot { page: Frozen<Snapshot>, position: Size, texts: read TextIndex? = none }

// A chain that matches the element in every version. `heads` says where its first step does.
data Draft { chain: List<Step>, heads: List<Size> }

// Browsers don't know `:text`, so even with `use_text` it's the last thing to be tried.
pub fn propose(targets: [Target], use_text: Bool = false) -> Text {
  require not targets.is_empty()
  claim if succeeds { identifies(result, targets) }

  spots = targets.map(target => {
    position = target.page.nodes.find_where(node => node.handle == target.handle)
      else fail Refusal(:no_such_handle, "element {target.handle} isn't in that version")
    Spot { page: target.page, position }
  })

  text = shortest(spots)
    else (if use_text { shortest_with_text(spots) } else { none })
    else fail Refusal(:no_selector, "no selector was found that picks it out in every version")
  if not identifies(text, targets) { panic("a proposal doesn't pick out its element") }
  text
}

fn shortest_with_text(spots: [Spot]) -> Text? {
  glossary = Glossary(spots[0].page.value, max_trait_size)
  indexes = spots.map(spot => TextIndex(spot.page, glossary))
  shortest(List.filled_by(spots.size, i => Spot { ..spots[i], texts: indexes[i] }))
}

// The drafts follow the first version's relatives, so if that leads nowhere, another goes first.
fn shortest(spots: [Spot]) -> Text? {
  var rivals = spots.map(spot => Rivals(spot.page, spot.position, spot.texts))
  for lead in 0..(max_versions_read / spots.size).clamp(1, spots.size) {
    led = spots[lead..] + spots[..lead]

    // With positions, a draft is often unique by luck, before it reaches a helpful ancestor.
    var chains = unique_drafts(led, edit rivals, with_positions: false)
    chains.append(unique_drafts(led, edit rivals, with_positions: true))
    if chains.is_empty() and unique_path(led, edit rivals) is some(path) { chains.push(path) }

    text =
      shortest_of(chains, edit rivals) else shortest_of(unique_by_id(led, edit rivals), edit rivals)
    if text is not none { return text }
  }

  none
}

fn shortest_of(chains: [List<Step>], edit rivals: [Rivals]) -> Text? {
  texts = chains
    .map(chain => shortened(chain, edit rivals))
    .filter(chain => step_count([chain]) <= max_steps)
    .map(chain => chain_text(chain))
  texts.filter(it => it.size <= max_selector_size).min_by(it => it.size)
}

// Tries the text just as a client would.
pub fn identifies(text: Str, targets: [Target]) -> Bool {
  selector = parser.parse(text) catch _ { return false }
  targets.all(target => search.find(target.page.value, selector) == [target.handle])
}

// Returns some drafts that match nothing else, with as few steps as any that it finds.
fn unique_drafts(spots: [Spot], edit rivals: [Rivals], with_positions: Bool) -> List<List<Step>> {
  var drafts: List<Draft> = [first_draft(spots, with_positions)]
  for length in 1..=max_drafted_steps {
    var finalists = List<List<Step>>()
    for draft in drafts {
      if finalists.size < max_finalists and is_unique(draft.chain, edit rivals) {
        finalists.push(draft.chain)
      }
    }

    if not finalists.is_empty() or length == max_drafted_steps { return finalists }

    var longer = List<Draft>()
    for draft in drafts {
      if length + 1 == max_drafted_steps and longer.size >= max_longest_drafts { break }
      longer.append(draft.extensions(spots, with_positions))
    }

    drafts = longer
  }

  []
}

// The last resort is to name each parent in turn, which in a single version always works.
fn unique_path(spots: [Spot], edit rivals: [Rivals]) -> List<Step>? {
  var draft = first_draft(spots, with_positions: true)
  while not is_unique(draft.chain, edit rivals) {
    if draft.chain.size == max_steps { return none }
    draft = try draft.extensions_by(spots, :child, with_positions: true).first()
  }

  draft.chain
}

// The chains like `#id tag` that match nothing else. A draft can miss one, by pairing that ancestor
// with another that only looks more like it.
fn unique_by_id(spots: [Spot], edit rivals: [Rivals]) -> List<List<Step>> {
  tag = Test.tag(spots[0].node().content.tag)
  if tag.text().size > max_trait_size or not spots.all(spot => spot.passes(tag)) { return [] }

  ancestors = spots.map(spot => spot.relatives_of(spot.position, :descendant))
  ancestors[0]
    .filter_map(it => Test.compare("id", :equals, try it.node().content.attributes.get("id")))
    .filter(id => id.text().size <= max_trait_size)
    .filter(id => ancestors.all(above => above.any(it => it.passes(id))))
    .map(id => [Step { tests: [id] }, Step { tests: [copy tag] }].list())
    .filter(chain => is_unique(chain, edit rivals))
}

fn first_draft(spots: [Spot], with_positions: Bool) -> Draft {
  tests = spots[0].traits(with_positions).filter(test => spots.all(it => it.passes(test)))
  Draft { chain: [Step { tests }], heads: spots.map(spot => spot.position) }
}

// The drafts that have one more step in front.
fn Draft.extensions(self, spots: [Spot], with_positions: Bool) -> List<Draft> {
  relations: [Relation; 4] = [:descendant, :child, :next_sibling, :later_sibling]
  relations.flat_map(relation => @extensions_by(spots, relation, with_positions))
}

// Each relative in the first version is paired with the one that's most like it in each other.
fn Draft.extensions_by(
  self,
  spots: [Spot],
  relation: Relation,
  with_positions: Bool,
) -> List<Draft> {
  relatives = List.filled_by(spots.size, i => spots[i].relatives_of(@heads[i], relation))
  if relatives.any(it => it.is_empty()) { return [] }

  var rest = copy @chain, drafts = List<Draft>()
  rest[0].relation = relation
  for first in relatives[0] {
    var tests = first.traits(with_positions), heads: List<Size> = [first.position]
    for others in relatives[1..] {
      likest = others.min_by(other => tests.count(test => not other.passes(test)))
        else panic("it has relatives")
      tests.retain(test => likest.passes(test))
      heads.push(likest.position)
    }

    if not drafts.any(draft => draft.chain[0].tests == tests) {
      drafts.push(Draft { chain: [Step { tests }] + rest, heads })
    }
  }

  drafts
}

fn Spot.node(self) -> read Node { @page.nodes[@position] }

fn Spot.passes(self, test: Test) -> Bool {
  matching.passes_alone(@node(), test) and (@texts?.allows(@position, test) else true)
}

// The elements that could come before one of this version's in a chain, nearest first.
fn Spot.relatives_of(self, start: Size, relation: Relation) -> List<Spot> {
  limit = if relation.is_direct { 1 } else { max_relatives }
  var found = List<Spot>(), position = start
  while found.size < limit {
    position = @page.nodes[position].neighbor(relation.is_sibling) else break
    found.push(Spot { ..self, position })
  }

  found
}

// Tests that the element passes. The tag comes first, as it has to in a selector's text.
fn Spot.traits(self, with_positions: Bool) -> List<Test> {
  node = @node()
  var details = Set<Test>()
  for name, value in node.content.attributes {
    details.add(:has(name))
    details.add(:compare(name, :equals, value))
    if name == "class" {
      for word in value.words() { details.add(:compare(name, :has_word, word)) }
    }
  }

  if @texts is some(index) { details.extend(index.traits(@position, max_traits)) }

  var tests: List<Test> = [:tag(node.content.tag)]
  tests.extend(details.keys().sorted_by(test => test.text().size).first_items(max_traits))
  tests.retain(test => test.text().size <= max_trait_size)
  if node.parent is none {
    tests.push(:root)
  } else if with_positions {
    tests.push(:nth(Series { start: i32(node.number) }))
    tests.push(:nth_last(Series { start: i32(node.number_from_end) }))
  }

  tests
}

// The chain has to match the wanted element in each version.
fn is_unique(chain: [Step], edit rivals: [Rivals]) -> Bool {
  for edit version in rivals {
    if version.any_passes(version.places_for(chain, 0), chain[0].tests) { return false }
  }

  true
}

// Cuts down each step of a unique chain in turn, and keeps it unique.
fn shortened(take chain: List<Step>, edit rivals: [Rivals]) -> List<Step> {
  for at in 0..chain.size {
    places = List.filled_by(rivals.size, i => rivals[i].places_for(chain, at))
    chain[at].tests = fewest_tests(chain[at].tests, tests => {
      for i, edit version in rivals {
        if version.any_passes(places[i], tests) { return false }
      }

      true
    })
  }

  chain
}

// Returns a short part of `tests` that's enough, and from which no test can be dropped.
fn fewest_tests(tests: [Test], is_enough: fn([Test]) -> Bool) -> List<Test> {
  if is_enough([]) { return [] }

  by_size = tests.sorted_by(test => test.text().size)
  var kept = copy tests
  for longest in reverse by_size {
    rest = kept.filter(test => test != longest)
    if is_enough(rest) { kept = rest }
  }

  // One long test may still be shorter than the several that were kept.
  size = kept.sum(test => test.text().size)
  single = by_size.first_where(test => test.text().size < size and is_enough([test]))
  if single is some(test) { [test] } else { kept }
}
