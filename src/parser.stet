// Reads a selector's text.
import scan { Scanner }
import ./refusal { Refusal }
import ./selector { Operator, Relation, Selector, Series, Step, Test, is_name_char, step_count }

pub const max_selector_size = 4096
pub const max_steps = 64

const spaces = ascii_set(" \t\n\r\u{c}")

pub fn parse(text: Str) -> Selector fails Refusal {
  if text.size > max_selector_size {
    fail Refusal(:over_limit, "a selector can have at most {max_selector_size} bytes")
  }

  var input = scan.new(text)
  chains = parse_chains(edit input, Nesting {}) catch e {
    fail Refusal(:bad_selector, "at byte {e.offset}: {e.message}")
  }

  if step_count(chains) > max_steps {
    fail Refusal(:over_limit, "a selector can describe at most {max_steps} elements")
  }

  Selector { chains }
}

// Which brackets a step is in. A `:has` starts afresh, so it may have a `:not` of its own.
data Nesting { is_in_has: Bool = false, is_in_not: Bool = false }

fn parse_chains(edit input: Scanner, nesting: Nesting) -> List<List<Step>> {
  var chains: List<List<Step>> = [parse_chain(edit input, nesting)]
  while input.eat(",") { chains.push(parse_chain(edit input, nesting)) }
  chains
}

// Reads up to a comma, the bracket that closes a `:has`, or the end.
fn parse_chain(edit input: Scanner, nesting: Nesting) -> List<Step> {
  input.skip_while(spaces)
  first = if nesting.is_in_has { eat_combinator(edit input) } else { none }
  var chain: List<Step> = [parse_step(edit input, first else :descendant, nesting)]
  loop {
    has_space = input.eat_while(spaces) != ""
    if input.peek() is none | some(',') or (nesting.is_in_has and input.peek() == ')') {
      return chain
    }

    relation = eat_combinator(edit input)
    if relation is none and not has_space { fail input.error("this can't continue a selector") }
    chain.push(parse_step(edit input, relation else :descendant, nesting))
  }
}

// Reads a `>`, a `+` or a `~`.
fn eat_combinator(edit input: Scanner) -> Relation? {
  for relation in Relation.all {
    if relation != :descendant and input.eat(relation.symbol.trim()) { return relation }
  }

  none
}

fn parse_step(edit input: Scanner, relation: Relation, nesting: Nesting) -> Step {
  input.skip_while(spaces)
  start = input.offset()
  var step = Step { relation, tests: [] }
  if not input.eat("*") and is_at_name(input) {
    step.tests.push(:tag(parse_name(edit input).lower_ascii()))
  }

  loop {
    if input.eat("#") {
      step.tests.push(:compare("id", :equals, parse_name(edit input)))
    } else if input.eat(".") {
      step.tests.push(:compare("class", :has_word, parse_name(edit input)))
    } else if input.eat("[") {
      step.tests.push(parse_attribute(edit input))
    } else if input.eat(":") {
      // allow(may-not-terminate): only `:not` and `:has` recurse, and three deep at most.
      parse_pseudo_class(edit input, edit step, nesting)
    } else if input.offset() == start {
      fail input.error("expected a tag, *, #, ., [ or :")
    } else {
      return step
    }
  }
}

fn parse_attribute(edit input: Scanner) -> Test {
  input.skip_while(spaces)
  name = parse_name(edit input).lower_ascii()
  if input.eat_token("]") { return :has_attribute(name) }

  operator = Operator.all.first_where(it => input.rest.starts_with(it.symbol))
    else fail input.error("expected ], =, ~=, ^=, $=, *= or |=")
  _ = input.eat(operator.symbol)
  :compare(name, operator, parse_value(edit input, closer: "]"))
}

// Reads a string or a name, and the bracket after it.
fn parse_value(edit input: Scanner, closer: Str) -> Text {
  input.skip_while(spaces)
  value = if input.peek() is some('"' | '\'') {
    parse_string(edit input)
  } else {
    parse_name(edit input)
  }

  input.expect_token(closer)
  value
}

fn parse_pseudo_class(edit input: Scanner, edit step: Step, nesting: Nesting) {
  start = input.offset()
  name = parse_name(edit input).lower_ascii()
  first = Series { start: 1 }
  match (name[..], input.eat("(")) {
    ("root", false) => step.tests.push(:root)
    ("empty", false) => step.tests.push(:empty)
    ("first-child", false) => step.tests.push(:nth(first))
    ("last-child", false) => step.tests.push(:nth_last(first))
    ("only-child", false) => step.tests.append([:nth(first), :nth_last(first)])
    ("nth-child", true) => step.tests.push(:nth(parse_series(edit input)))
    ("nth-last-child", true) => step.tests.push(:nth_last(parse_series(edit input)))
    ("text", true) => step.tests.push(:text_is(parse_value(edit input, closer: ")")))
    ("contains", true) => step.tests.push(:text_contains(parse_value(edit input, closer: ")")))
    ("has", true) if not nesting.is_in_has => {
      step.tests.push(:has(parse_chains(edit input, Nesting { is_in_has: true })))
      input.expect_token(")")
    }
    ("not", true) if not nesting.is_in_not => loop {
      excluded = parse_step(edit input, :descendant, Nesting { ..nesting, is_in_not: true })
      step.exclusions.push(excluded.tests)
      if not input.eat_token(",") { return input.expect_token(")") }
    }
    else => fail input.error_at(start, "this use of :{name} isn't supported")
  }
}

// Reads "3)", "odd)", "-n + 2)" or the like.
fn parse_series(edit input: Scanner) -> Series {
  start = input.offset()
  text = input.eat_until(')').trim().lower_ascii()
  input.expect_token(")")
  series_of(text) else fail input.error_at(start, "expected odd, even or a form such as 2n+1")
}

fn series_of(text: Str) -> Series? {
  if text == "odd" { return Series { stride: 2, start: 1 } }
  if text == "even" { return Series { stride: 2, start: 0 } }

  (factor, after_n) = text.cut('n')
  offset = (after_n else return Series { start: try i32.of(try text.to_int()) }).trim()
  stride = try (if factor is "" | "+" | "-" { "{factor}1".to_int() } else { factor.to_int() })
  start = if offset == "" { 0 } else { try signed_number(offset) }
  Series { stride: try i32.of(stride), start: try i32.of(start) }
}

// Here the sign is needed, and a space may follow it.
fn signed_number(text: Str) -> Int? {
  if text.strip_prefix("+") is some(rest) { return "+{rest.trim()}".to_int() }
  "-{(try text.strip_prefix("-")).trim()}".to_int()
}

fn is_at_name(input: Scanner) -> Bool {
  first = input.rest.trim_prefix("-").chars.first() else return false
  first == '\\' or (is_name_char(first) and not first.is_digit())
}

fn parse_name(edit input: Scanner) -> Text {
  if not is_at_name(input) { fail input.error("expected a name") }

  var name = ""
  loop {
    name.add(input.eat_chars_while(is_name_char))
    if not input.eat(`\`) { return name }
    if eat_line_end(edit input) { fail input.error("a name can't go on in the next line") }
    name.push_char(parse_escape(edit input))
  }
}

fn parse_string(edit input: Scanner) -> Text {
  quote = input.next()
  var text = ""
  loop {
    char = input.next() else fail input.error("a string isn't closed")
    if quote == char { return text }
    if char != '\\' {
      text.push_char(char)
    } else if not eat_line_end(edit input) {
      text.push_char(parse_escape(edit input))
    }
  }
}

// After a backslash comes a character, or its code in up to six hex digits and an optional space.
fn parse_escape(edit input: Scanner) -> Char {
  start = input.offset()
  var code = 0
  while input.offset() - start < 6 and input.peek()?.to_digit(16) is some(digit) {
    code = code * 16 + digit
    _ = input.next()
  }

  if input.offset() == start {
    return input.next() else fail input.error("expected a character")
  }

  _ = eat_line_end(edit input) or input.eat(" ") or input.eat("\t")
  Char.of(u32(code)) else fail input.error_at(start, "no character has this code")
}

fn eat_line_end(edit input: Scanner) -> Bool {
  input.eat("\r\n") or input.eat("\n") or input.eat("\r") or input.eat("\u{c}")
}
