// Finds chains that match just the wanted element in every sample, however much they have to say.
//
// A draft says all that's true of the element, and of a few of its relatives, in every sample. It's
// given more steps until it rules out all other elements.
import ./parser { max_steps }
import ./sample { Sample, is_unique, max_trait_size }
import ./selector { Relation, Step, Test }

// These bound the work. They can make a proposal longer, or make the search miss one.
const max_drafted_steps = 4
const max_longest_drafts = 300  // The shorter ones are all tried.
const max_finalists = 8

// The ways to find chains, in the order to try them.
pub type Method = by_relatives | by_id

// `lead` is the sample whose relatives are followed.
pub fn Method.unique_chains(self, edit samples: [Sample], lead: Size) -> List<List<Step>> {
  match self {
    :by_relatives => unique_by_relatives(edit samples, lead)
    :by_id => unique_by_id(edit samples, lead)
  }
}

// How to draft: which sample's relatives to follow, and whether to test positions.
data Style { lead: Size, with_positions: Bool }

// A chain that matches the element in every version. `heads` says where its first step does in
// each sample.
data Draft { chain: List<Step>, heads: List<Size> }

fn unique_by_relatives(edit samples: [Sample], lead: Size) -> List<List<Step>> {
  // With positions, a draft is often unique by luck, before it reaches a helpful ancestor.
  var chains = unique_drafts(edit samples, Style { lead, with_positions: false })
  chains.append(unique_drafts(edit samples, Style { lead, with_positions: true }))
  if chains.is_empty() and unique_path(edit samples, lead) is some(path) { chains.push(path) }
  chains
}

// Returns some drafts that match nothing else, with as few steps as any that it finds.
fn unique_drafts(edit samples: [Sample], style: Style) -> List<List<Step>> {
  var drafts: List<Draft> = [first_draft(samples, style)]
  for length in 1..=max_drafted_steps {
    var finalists = List<List<Step>>()
    for draft in drafts {
      if finalists.size < max_finalists and is_unique(draft.chain, edit samples) {
        finalists.push(draft.chain)
      }
    }

    if not finalists.is_empty() or length == max_drafted_steps { return finalists }

    var longer = List<Draft>()
    for draft in drafts {
      if length + 1 == max_drafted_steps and longer.size >= max_longest_drafts { break }
      longer.append(draft.extensions(samples, style))
    }

    drafts = longer
  }

  []
}

// The last resort is to name each parent in turn, which in a single version always works.
fn unique_path(edit samples: [Sample], lead: Size) -> List<Step>? {
  style = Style { lead, with_positions: true }
  var draft = first_draft(samples, style)
  while not is_unique(draft.chain, edit samples) {
    if draft.chain.size == max_steps { return none }
    draft = try draft.extensions_by(samples, :child, style).first()
  }

  draft.chain
}

// The chains like `#id tag` that match nothing else. A draft can miss one, by pairing that ancestor
// with another that only looks more like it.
fn unique_by_id(edit samples: [Sample], lead: Size) -> List<List<Step>> {
  tag = Test.tag(samples[lead].content(samples[lead].wanted).tag)
  if tag.text().size > max_trait_size or not all_pass(samples, tag) { return [] }

  ancestors = samples.map(sample => sample.relatives_of(sample.wanted, :descendant))
  ancestors[lead]
    .filter_map(
      it => Test.compare("id", :equals, try samples[lead].content(it).attributes.get("id"))
    )
    .filter(id => id.text().size <= max_trait_size)
    .filter(id => every i in 0..samples.size { ancestors[i].any(it => samples[i].passes(it, id)) })
    .map(id => [Step { tests: [id] }, Step { tests: [copy tag] }].list())
    .filter(chain => is_unique(chain, edit samples))
}

// Whether the wanted element passes the test in every sample.
fn all_pass(samples: [Sample], test: Test) -> Bool {
  samples.all(sample => sample.passes(sample.wanted, test))
}

fn first_draft(samples: [Sample], style: Style) -> Draft {
  leader = samples[style.lead]
  tests = leader.traits(leader.wanted, style.with_positions).filter(test => all_pass(samples, test))
  Draft { chain: [Step { tests }], heads: samples.map(sample => sample.wanted) }
}

// The drafts that have one more step in front.
fn Draft.extensions(self, samples: [Sample], style: Style) -> List<Draft> {
  relations: [Relation; 4] = [:descendant, :child, :next_sibling, :later_sibling]
  relations.flat_map(relation => @extensions_by(samples, relation, style))
}

// Each relative in the leading sample is paired with the one that's most like it in each other,
// going round from the lead.
fn Draft.extensions_by(self, samples: [Sample], relation: Relation, style: Style) -> List<Draft> {
  Style { lead, with_positions } = style
  relatives = List.filled_by(samples.size, i => samples[i].relatives_of(@heads[i], relation))
  if relatives.any(it => it.is_empty()) { return [] }

  var rest = copy @chain, drafts = List<Draft>()
  rest[0].relation = relation
  for first in relatives[lead] {
    var tests = samples[lead].traits(first, with_positions), heads = copy @heads
    heads[lead] = first
    for turn in 1..samples.size {
      i = (lead + turn) % samples.size
      sample = samples[i]
      likest = relatives[i].min_by(other => tests.count(test => not sample.passes(other, test)))
        else panic("it has relatives")
      tests.retain(test => sample.passes(likest, test))
      heads[i] = likest
    }

    if not drafts.any(draft => draft.chain[0].tests == tests) {
      drafts.push(Draft { chain: [Step { tests }] + rest, heads })
    }
  }

  drafts
}
