// Proposes a short selector that finds one element, and no other, in several versions of a page.
//
// It works in two stages. First drafts.stet finds chains that match the element and no other. Then
// this strikes out what each can do without, and picks the shortest.
import ./changes { Handle }
import ./drafts { Method }
import ./parser { max_selector_size, max_steps }
import ./refusal { Refusal }
import ./sample { Sample, Trial }
import ./search
import ./selector { Step, Test, chain_text, step_count }
import ./snapshot { Snapshot }
import ./versions { VersionedHandle, Versions }

// Each lead reads every version, so with more versions, fewer take the lead. One always does.
const max_versions_read = 16

// The element, as it is in one version.
pub type Target { page: Frozen<Snapshot>, handle: Handle }

// Which selector is found depends on the targets' order, and it mustn't depend on the caller's. So
// this sorts them, and it's the only way for another module to get any.
pub fn targets_in(versions: Versions, named: [VersionedHandle]) -> List<Target> {
  named
    .sorted_by(it => (it.version[..], it.handle))
    .map(it => Target { page: versions.get(it.version), handle: it.handle })
}

// Browsers don't know `:text`, so even with `use_text` it's the last thing to be tried.
pub fn propose(targets: [Target], use_text: Bool = false) -> Text {
  require not targets.is_empty()
  claim if succeeds { identifies(result, targets) }

  samples = targets.map(Target.sample)
  text = find_selector(samples)
    else (if use_text { find_with_text(samples) } else { none })
    else fail Refusal(:no_selector, "no selector was found that picks it out in every version")
  if not identifies(text, targets) { panic("a proposal doesn't pick out its element") }
  text
}

fn Target.sample(self) -> Sample {
  position = @page.nodes.find_where(node => node.handle == @handle)
    else fail Refusal(:no_such_handle, "element {@handle} isn't in that version")
  Sample(@page, position)
}

fn find_with_text(samples: [Sample]) -> Text? {
  glossary = samples[0].glossary()
  find_selector(samples.map(sample => sample.with_texts(glossary)))
}

// Each method follows one sample's relatives, so if none leads anywhere, the next takes the lead.
fn find_selector(take samples: List<Sample>) -> Text? {
  for lead in 0..(max_versions_read / samples.size).clamp(1, samples.size) {
    for method in Method.all {
      chains = method.unique_chains(edit samples, lead)
      texts = chains.filter_map(chain => text_within_limits(trimmed(chain, edit samples)))
      if texts.min_by(it => it.size) is some(shortest) { return shortest }
    }
  }

  none
}

// It's none if a client couldn't send it.
fn text_within_limits(chain: List<Step>) -> Text? {
  text = chain_text(chain)
  if step_count([chain]) <= max_steps and text.size <= max_selector_size { text } else { none }
}

// Tries the text just as a client would.
pub fn identifies(text: Str, targets: [Target]) -> Bool {
  selector = parser.parse(text) catch _ { return false }
  targets.all(target => search.find(target.page.value, selector) == [target.handle])
}

// Cuts down each step of a unique chain in turn, and keeps it unique.
fn trimmed(take chain: List<Step>, edit samples: [Sample]) -> List<Step> {
  for at in 0..chain.size {
    var trial = Trial(chain, at)
    kept = fewest_tests(chain[at].tests, tests => trial.is_unique_with(tests, edit samples))
    chain[at].tests = kept
  }

  chain
}

// Returns a short part of `tests` that's enough, and from which no test can be dropped.
fn fewest_tests(tests: [Test], is_enough: fn([Test]) -> Bool) -> List<Test> {
  if is_enough([]) { return [] }

  by_size = tests.sorted_by(test => test.text().size)
  var kept = copy tests
  for longest in reverse by_size {
    rest = kept.filter(test => test != longest)
    if is_enough(rest) { kept = rest }
  }

  // One long test may still be shorter than the several that were kept.
  size = kept.sum(test => test.text().size)
  single = by_size.first_where(test => test.text().size < size and is_enough([test]))
  if single is some(test) { [test] } else { kept }
}
