// What a selector is made of, and how it's written. The syntax is part of CSS's.

// An element matches if it's at the end of any of the chains.
pub data Selector { chains: List<List<Step>> }

// One element of a chain, such as `> li.done:not(.hidden)`. It has to pass all of `tests`, and to
// fail at least one test of each exclusion. The first step's `relation` is only used inside a
// `:has`, where it's to the element that's being tested.
pub data Step {
  relation: Relation = :descendant,
  tests: List<Test>,
  exclusions: List<List<Test>> = [],
}

// How an element stands to that of the step before.
pub table Relation | symbol: Str | is_sibling: Bool | is_direct: Bool {
  descendant       | " "         | false            | false
  child            | " > "       | false            | true
  later_sibling    | " ~ "       | true             | false
  next_sibling     | " + "       | true             | true
}

// `#x` is short for `[id=x]`, and `.x` for `[class~=x]`.
pub type Test =
  | tag(Text)
  | has_attribute(Text)  // `[name]`
  | compare(name: Text, operator: Operator, value: Text)
  | nth(Series)
  | nth_last(Series)
  | root
  | empty
  | text_is(Text)
  | text_contains(Text)
  | has(List<List<Step>>)  // `:has(…)`

// Whether it's settled by an element's tag, its attributes and its place among its siblings.
pub fn Test.is_plain(self) -> Bool {
  match self {
    :tag(_) | :has_attribute(_) | :compare(_, _, _) | :nth(_) | :nth_last(_) | :root => true
    :empty | :text_is(_) | :text_contains(_) | :has(_) => false
  }
}

// Whether it's settled by an element's tag and attributes alone.
pub fn Test.is_of_content(self) -> Bool { self is :tag(_) | :has_attribute(_) | :compare(_, _, _) }

pub fn Step.is_plain(self) -> Bool {
  @tests.all(Test.is_plain) and @exclusions.all(tests => tests.all(Test.is_plain))
}

pub fn Step.all_tests(self) -> List<Test> {
  claim every test in @tests { result.has(test) }
  claim every tests in @exclusions {
    every test in tests { result.has(test) }
  }

  @tests + @exclusions.flat_map(tests => tests)
}

// The chains of each `:has` among the tests.
pub fn relative_chains(tests: [Test]) -> List<List<Step>> {
  claim every test in tests {
    if test is :has(chains) {
      every chain in chains { result.has(chain) }
    }
  }

  var all = List<List<Step>>()
  for test in tests {
    if test is :has(chains) { all.extend(chains) }
  }

  all
}

pub table Operator | symbol: Str {
  equals           | "="
  has_word         | "~="
  starts_with      | "^="
  ends_with        | "$="
  contains         | "*="
  has_dash_prefix  | "|="
}

// How many steps the chains have, with those in any `:has`.
pub fn step_count(chains: [List<Step>]) -> Int {
  // allow(may-not-terminate): a `:has` can't be nested.
  chains.sum(chain => chain.size + chain.sum(step => step_count(relative_chains(step.all_tests()))))
}

// The numbers `stride * n + start`, for n = 0, 1, 2 and so on.
pub data Series { stride: i32 = 0, start: i32 }

pub fn Selector.text(self) -> Text { @chains.map(chain => chain_text(chain)).join(", ") }

pub fn chain_text(chain: [Step]) -> Text {
  var text = ""
  for index, step in chain {
    if index > 0 { text.add(step.relation.symbol) }
    text.add(compound_text(step.tests))
    for tests in step.exclusions { text.add(":not({compound_text(tests)})") }
  }

  text
}

// A tag can only come first.
fn compound_text(tests: [Test]) -> Text {
  if tests.is_empty() { "*" } else { tests.map(Test.text).join("") }
}

pub fn Test.text(self) -> Text {
  match self {
    :tag(tag) => name_text(tag)
    :has_attribute(name) => "[{name_text(name)}]"
    :compare("id", :equals, value) if value != "" => "#{name_text(value)}"
    :compare("class", :has_word, value) if value != "" => ".{name_text(value)}"
    :compare(name, operator, value) => "[{name_text(name)}{operator.symbol}{value_text(value)}]"
    :nth(Series { stride: 0, start: 1 }) => ":first-child"
    :nth_last(Series { stride: 0, start: 1 }) => ":last-child"
    :nth(series) => ":nth-child({series.text()})"
    :nth_last(series) => ":nth-last-child({series.text()})"
    :root => ":root"
    :empty => ":empty"
    :text_is(text) => ":text({quoted(text)})"
    :text_contains(text) => ":contains({quoted(text)})"
    :has(chains) => ":has({chains.map(chain => relative_text(chain)).join(", ")})"
  }
}

fn relative_text(chain: [Step]) -> Text {
  "{chain[0].relation.symbol.trim_start()}{chain_text(chain)}"
}

fn Series.text(self) -> Text {
  if @stride == 0 { "{@start}" } else { "{@stride}n{if @start < 0 { "" } else { "+" }}{@start}" }
}

// Whether a name can have this character without an escape.
pub fn is_name_char(char: Char) -> Bool {
  char is 'a'..='z' | 'A'..='Z' | '0'..='9' | '-' | '_' or Int(char) >= 0x80
}

fn name_text(name: Str) -> Text {
  if name == "-" { return `\-` }

  var text = ""
  for char in name.chars {
    // A name can't begin the way that a number does.
    if is_control(char) or (char.is_digit() and (text == "" or text == "-")) {
      text.add(hex_escape(char))
    } else {
      if not is_name_char(char) { text.add(`\`) }
      text.push_char(char)
    }
  }

  text
}

fn value_text(value: Str) -> Text {
  if value != "" and name_text(value) == value { value } else { quoted(value) }
}

fn quoted(value: Str) -> Text {
  var text = `"`
  for char in value.chars {
    if is_control(char) {
      text.add(hex_escape(char))
    } else {
      if char is '"' | '\\' { text.add(`\`) }
      text.push_char(char)
    }
  }

  text + `"`
}

fn is_control(char: Char) -> Bool { Int(char) < 0x20 or Int(char) == 0x7f }

fn hex_escape(char: Char) -> Text { "\\{Int(char).hex(1)} " }
