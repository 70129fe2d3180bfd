// Looks up the short full texts of a saved version. A proposal tries the same few texts in
// thousands of drafts, and can't afford to read the page for each.
//
// Nothing here is Frozen, because that would count as memory that the server holds, and leave less
// for other connections' requests.
import ./full_text { short_texts }
import ./selector { Step, Test }
import ./snapshot { Snapshot }

// Gives a number to each text of the first version, from the shortest to write up. A text that
// isn't in that version is of no use in the others.
pub type Glossary { texts: List<Text>, numbers: Map<Text, u32>, limit: Size }

pub type TextIndex {
  page: Frozen<Snapshot>,
  glossary: read Glossary,
  numbers: List<u32?>,       // of each element's text
  places: List<(u32, u32)>,  // each of those with its position, sorted
}

// It has the texts of up to `limit` bytes.
pub fn Glossary.new(page: Snapshot, limit: Size) -> Glossary {
  texts = Set.of(short_texts(page, limit).filter_map(text => copy text))
    .keys()
    .map(text => (Test.text_is(text).text().size, copy text))
    .sorted()
    .map(((_, text)) => copy text)
  var numbers = Map<Text, u32>()
  for number, text in texts { numbers[text] = u32(number) }

  Glossary { texts, numbers, limit }
}

pub fn TextIndex.new(page: Frozen<Snapshot>, glossary: Glossary) -> TextIndex {
  numbers = short_texts(page.value, glossary.limit).map(text => copy glossary.numbers.get(try text))
  var places = List<(u32, u32)>()
  for position, number in numbers {
    if number is some(known) { places.push((known, u32(position))) }
  }

  places.sort()
  TextIndex { page, glossary, numbers, places }
}

// Tests that an element passes: one for its own full text, and one for each of the `count` shortest
// below it.
pub fn TextIndex.traits(self, position: Size, count: Size) -> List<Test> {
  var tests = List<Test>()
  if @numbers[position] is some(own) { tests.push(:text_is(@glossary.texts[own])) }

  var below = @numbers[position + 1..@page.nodes[position].end].filter_map(number => number)
  below.sort()
  below.dedup()
  for number in below.first_items(count) {
    tests.push(:has([[Step { tests: [:text_is(@glossary.texts[number])] }]]))
  }

  tests
}

// The positions of the elements that have one of the glossary's texts.
pub fn TextIndex.having(self, text: Str) -> List<Size> {
  number = @glossary.numbers[text]
  start = @places.partition_point(place => place.0 < number)
  end = @places.partition_point(place => place.0 <= number)
  @places[start..end].map(place => Size(place.1))
}

// This decides a test that came from `traits`, in any of the versions. A plain test isn't one of
// text, so it could pass.
pub fn TextIndex.could_pass(self, position: Size, test: Test) -> Bool {
  match test {
    :text_is(text) => @numbers[position] == @glossary.numbers[text]
    :has([[Step { tests: [:text_is(text)], .. }]]) => {
      number = @glossary.numbers[text]
      next = @places.partition_point(place => place <= (number, u32(position)))
      @places.get(next) is some((found, at)) and found == number and at < @page.nodes[position].end
    }
    else => true
  }
}
