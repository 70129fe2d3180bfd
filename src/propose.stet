// Proposes a short selector that finds one element, and no other, in several versions of a page.
//
// It works in two stages. First it drafts chains that say all that's true of the element and of a
// few of its relatives in every version, until some chain rules out all other elements. Then it
// strikes out what that chain can do without.
import ./changes { Handle }
import ./parser { max_selector_size, max_steps }
import ./refusal { Refusal }
import ./sample { Sample, max_trait_size }
import ./search
import ./selector { Relation, Step, Test, chain_text, step_count }
import ./snapshot { Snapshot }
import ./versions { VersionedHandle, Versions }

// These bound the work. They can make a proposal longer, or make the search miss one.
const max_drafted_steps = 4
const max_longest_drafts = 300  // The shorter ones are all tried.
const max_versions_read = 16    // over all the tries, if there's more than one
const max_finalists = 8

// The element, as it is in one version.
pub type Target { page: Frozen<Snapshot>, handle: Handle }

// Which selector is found depends on the targets' order, and it mustn't depend on the caller's. So
// this sorts them, and it's the only way for another module to get any.
pub fn targets_in(versions: Versions, named: [VersionedHandle]) -> List<Target> {
  named
    .sorted_by(it => (it.version[..], it.handle))
    .map(it => Target { page: versions.get(it.version), handle: it.handle })
}

// How to draft: which sample's relatives to follow, and whether to test positions.
data Style { lead: Size, with_positions: Bool }

// A chain that matches the element in every version. `heads` says where its first step does in
// each sample.
data Draft { chain: List<Step>, heads: List<Size> }

// Browsers don't know `:text`, so even with `use_text` it's the last thing to be tried.
pub fn propose(targets: [Target], use_text: Bool = false) -> Text {
  require not targets.is_empty()
  claim if succeeds { identifies(result, targets) }

  samples = targets.map(Target.sample)
  text = shortest(samples)
    else (if use_text { shortest_with_text(samples) } else { none })
    else fail Refusal(:no_selector, "no selector was found that picks it out in every version")
  if not identifies(text, targets) { panic("a proposal doesn't pick out its element") }
  text
}

fn Target.sample(self) -> Sample {
  position = @page.nodes.find_where(node => node.handle == @handle)
    else fail Refusal(:no_such_handle, "element {@handle} isn't in that version")
  Sample(@page, position)
}

fn shortest_with_text(samples: [Sample]) -> Text? {
  glossary = samples[0].glossary()
  shortest(samples.map(sample => sample.with_texts(glossary)))
}

// The drafts follow one sample's relatives, so if that leads nowhere, another takes the lead.
fn shortest(take samples: List<Sample>) -> Text? {
  for lead in 0..(max_versions_read / samples.size).clamp(1, samples.size) {
    // With positions, a draft is often unique by luck, before it reaches a helpful ancestor.
    var chains = unique_drafts(edit samples, Style { lead, with_positions: false })
    chains.append(unique_drafts(edit samples, Style { lead, with_positions: true }))
    if chains.is_empty() and unique_path(edit samples, lead) is some(path) { chains.push(path) }

    text = shortest_of(chains, edit samples)
      else shortest_of(unique_by_id(edit samples, lead), edit samples)
    if text is not none { return text }
  }

  none
}

fn shortest_of(chains: [List<Step>], edit samples: [Sample]) -> Text? {
  texts = chains
    .map(chain => shortened(chain, edit samples))
    .filter(chain => step_count([chain]) <= max_steps)
    .map(chain => chain_text(chain))
  texts.filter(it => it.size <= max_selector_size).min_by(it => it.size)
}

// Tries the text just as a client would.
pub fn identifies(text: Str, targets: [Target]) -> Bool {
  selector = parser.parse(text) catch _ { return false }
  targets.all(target => search.find(target.page.value, selector) == [target.handle])
}

// Returns some drafts that match nothing else, with as few steps as any that it finds.
fn unique_drafts(edit samples: [Sample], style: Style) -> List<List<Step>> {
  var drafts: List<Draft> = [first_draft(samples, style)]
  for length in 1..=max_drafted_steps {
    var finalists = List<List<Step>>()
    for draft in drafts {
      if finalists.size < max_finalists and is_unique(draft.chain, edit samples) {
        finalists.push(draft.chain)
      }
    }

    if not finalists.is_empty() or length == max_drafted_steps { return finalists }

    var longer = List<Draft>()
    for draft in drafts {
      if length + 1 == max_drafted_steps and longer.size >= max_longest_drafts { break }
      longer.append(draft.extensions(samples, style))
    }

    drafts = longer
  }

  []
}

// The last resort is to name each parent in turn, which in a single version always works.
fn unique_path(edit samples: [Sample], lead: Size) -> List<Step>? {
  style = Style { lead, with_positions: true }
  var draft = first_draft(samples, style)
  while not is_unique(draft.chain, edit samples) {
    if draft.chain.size == max_steps { return none }
    draft = try draft.extensions_by(samples, :child, style).first()
  }

  draft.chain
}

// The chains like `#id tag` that match nothing else. A draft can miss one, by pairing that ancestor
// with another that only looks more like it.
fn unique_by_id(edit samples: [Sample], lead: Size) -> List<List<Step>> {
  tag = Test.tag(samples[lead].content(samples[lead].wanted).tag)
  if tag.text().size > max_trait_size or not all_pass(samples, tag) { return [] }

  ancestors = samples.map(sample => sample.relatives_of(sample.wanted, :descendant))
  ancestors[lead]
    .filter_map(
      it => Test.compare("id", :equals, try samples[lead].content(it).attributes.get("id"))
    )
    .filter(id => id.text().size <= max_trait_size)
    .filter(id => every i in 0..samples.size { ancestors[i].any(it => samples[i].passes(it, id)) })
    .map(id => [Step { tests: [id] }, Step { tests: [copy tag] }].list())
    .filter(chain => is_unique(chain, edit samples))
}

// Whether the wanted element passes the test in every sample.
fn all_pass(samples: [Sample], test: Test) -> Bool {
  samples.all(sample => sample.passes(sample.wanted, test))
}

fn first_draft(samples: [Sample], style: Style) -> Draft {
  leader = samples[style.lead]
  tests = leader.traits(leader.wanted, style.with_positions).filter(test => all_pass(samples, test))
  Draft { chain: [Step { tests }], heads: samples.map(sample => sample.wanted) }
}

// The drafts that have one more step in front.
fn Draft.extensions(self, samples: [Sample], style: Style) -> List<Draft> {
  relations: [Relation; 4] = [:descendant, :child, :next_sibling, :later_sibling]
  relations.flat_map(relation => @extensions_by(samples, relation, style))
}

// Each relative in the leading sample is paired with the one that's most like it in each other,
// going round from the lead.
fn Draft.extensions_by(self, samples: [Sample], relation: Relation, style: Style) -> List<Draft> {
  Style { lead, with_positions } = style
  relatives = List.filled_by(samples.size, i => samples[i].relatives_of(@heads[i], relation))
  if relatives.any(it => it.is_empty()) { return [] }

  var rest = copy @chain, drafts = List<Draft>()
  rest[0].relation = relation
  for first in relatives[lead] {
    var tests = samples[lead].traits(first, with_positions), heads = copy @heads
    heads[lead] = first
    for turn in 1..samples.size {
      i = (lead + turn) % samples.size
      sample = samples[i]
      likest = relatives[i].min_by(other => tests.count(test => not sample.passes(other, test)))
        else panic("it has relatives")
      tests.retain(test => sample.passes(likest, test))
      heads[i] = likest
    }

    if not drafts.any(draft => draft.chain[0].tests == tests) {
      drafts.push(Draft { chain: [Step { tests }] + rest, heads })
    }
  }

  drafts
}

// The chain has to match the wanted element in each version.
fn is_unique(chain: [Step], edit samples: [Sample]) -> Bool {
  for edit sample in samples {
    if sample.any_passes(sample.places_for(chain, 0), chain[0].tests) { return false }
  }

  true
}

// Cuts down each step of a unique chain in turn, and keeps it unique.
fn shortened(take chain: List<Step>, edit samples: [Sample]) -> List<Step> {
  for at in 0..chain.size {
    places = List.filled_by(samples.size, i => samples[i].places_for(chain, at))
    chain[at].tests = fewest_tests(chain[at].tests, tests => {
      for i, edit sample in samples {
        if sample.any_passes(places[i], tests) { return false }
      }

      true
    })
  }

  chain
}

// Returns a short part of `tests` that's enough, and from which no test can be dropped.
fn fewest_tests(tests: [Test], is_enough: fn([Test]) -> Bool) -> List<Test> {
  if is_enough([]) { return [] }

  by_size = tests.sorted_by(test => test.text().size)
  var kept = copy tests
  for longest in reverse by_size {
    rest = kept.filter(test => test != longest)
    if is_enough(rest) { kept = rest }
  }

  // One long test may still be shorter than the several that were kept.
  size = kept.sum(test => test.text().size)
  single = by_size.first_where(test => test.text().size < size and is_enough([test]))
  if single is some(test) { [test] } else { kept }
}
