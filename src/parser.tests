fn reworded(text: Str) -> Text { parse(text).text() }

expect reworded(" UL>li.a.B+*~p  a,#x ") == "ul > li.a.B + * ~ p a, #x"

expect reworded(`[ Href ^= 'http://' ][a][b="c"][id=x][class~=y][id=""]`)
  == `[href^="http://"][a][b=c]#x.y[id=""]`

expect reworded(`[a$=b][a*=b][a|=b][a~=b]`) == `[a$=b][a*=b][a|=b][a~=b]`
expect reworded("li:not( .a , b#c ):NOT(*):root") == "li:root:not(.a):not(b#c):not(*)"
expect reworded("p:EMPTY:not(:empty)") == "p:empty:not(:empty)"
expect reworded(`:TEXT( Paid ):not(:contains(')"'))`) == `:text("Paid"):not(:contains(")\""))`
expect reworded("a:HAS( b c,>d ,+ e~f):has(~*)") == "a:has(b c, > d, + e ~ f):has(~ *)"
expect reworded(":not(:has(a > b:not(.c)))") == "*:not(:has(a > b:not(.c)))"
expect reworded(":only-child") == ":first-child:last-child"
expect reworded(":nth-child( ODD ):nth-last-child(even)") == ":nth-child(2n+1):nth-last-child(2n+0)"

expect reworded(":nth-child(-n + 3):nth-child(n-2):nth-child(+4)")
  == ":nth-child(-1n+3):nth-child(1n-2):nth-child(4)"

expect reworded(":nth-child(3n):nth-last-child(n)") == ":nth-child(3n+0):nth-last-child(1n+0)"
expect reworded(`.md\:flex#\31 0.\e9t\0000e9a`) == `.md\:flex#\31 0.étéa`
expect reworded(`[a='"\'\\\a b']`) == `[a="\"'\\\a b"]`

// In CSS, a backslash lets a string go on in the next line, and CR LF counts as one space.
expect reworded("[title='two \\\nlines']") == `[title="two lines"]`
expect reworded("#\\31\r\n0a") == `#\31 0a`
expect parse("a\\\nb") fails Refusal { code: :bad_selector, .. }

test "what isn't a selector, or isn't supported, is refused" {
  text = each(
    "",
    " ",
    "a,",
    ",a",
    "> a",
    "a >",
    "a > > b",
    "a*",
    "[a]b",
    "#",
    "#1",
    ".-1",
    "-",
    "a)",
    "[a",
    "[a=]",
    "[a=1]",
    "[a='b]",
    "[a=b i]",
    "[a!=b]",
    "a:hover",
    "a::before",
    ":has",
    ":has()",
    ":has( )",
    ":has(>)",
    ":has(a,)",
    ":has(a >)",
    ":has(> > a)",
    ":has(a",
    ":has(a))",
    "tr:has(td:has(span))",
    "tr:has(:not(:has(a)))",
    ":not(:has(:has(a)))",
    ":has(:not(a b))",
    ":has(:not(> a))",
    ":not(:has(:not(:not(a))))",
    ":not(:has(a):not(b))",
    ":root()",
    ":empty()",
    ":text",
    ":text()",
    ":text( )",
    ":text(1)",
    ":text(a b)",
    ":text('a'",
    ":text('a', 'b')",
    ":contains()",
    ":not()",
    ":not(a b)",
    ":not(:not(a))",
    ":not(a",
    ":nth-child",
    ":nth-child()",
    ":nth-child(1",
    ":nth-child(2n 1)",
    ":nth-child(2 n)",
    ":nth-child(n+-1)",
    ":nth-child(3000000000)",
    `a\`,
    `\d800`,
    `\110000`,
  )

  expect parse(text) fails Refusal { code: :bad_selector, .. }
}

expect parse("ul >> li") fails Refusal { message: "at byte 4: expected a tag, *, #, ., [ or :", .. }

expect parse("a ".repeat(64)).chains[0].size == 64
expect parse("a ".repeat(64) + ",a") fails Refusal { code: :over_limit, .. }
expect parse(":has({"a ".repeat(62)}, b)").chains.size == 1
expect parse(":has({"a ".repeat(62)}, b) c") fails Refusal { code: :over_limit, .. }
expect parse(":not({":has(a)".repeat(64)})") fails Refusal { code: :over_limit, .. }
expect parse("a".repeat(4096)).chains.size == 1
expect parse("a".repeat(4097)) fails Refusal { code: :over_limit, .. }

test "any name, value or series reads back as it was written" (
  name: Text,
  operator: Operator,
  value: Text,
  series: Series,
  relation: Relation,
) {
  key = if name == "" { "id" } else { name.lower_ascii() }
  first = Step { tests: [:tag(key), :compare("id", :equals, value)] }
  second = Step {
    relation,
    tests: [:has_attribute(key), :compare(key, operator, value), :nth(series)],
  }

  third = Step { tests: [:text_is(value), :text_contains(name), :has([[second]])] }
  selector = Selector { chains: [[first, second, third]] }
  if selector.text().size > 4096 {
    expect parse(selector.text()) fails Refusal { code: :over_limit, .. }
  } else {
    expect parse(selector.text()) == selector
  }
}

const line_ends: List<Text> = ["\n", "\r", "\r\n", "\u{c}"]

// The ways to write one character of a string, from CSS Syntax Level 3, 4.3.5 and 4.3.7.
// Unlike in CSS, U+0000 stands for itself.
fn spellings(char: Char) -> List<Text> {
  var ways = ([" ", "\t"] + line_ends).flat_map(
    space => [1, 6].map(digits => "\\{Int(char).hex(digits)}{space}")
  )
  if not line_ends.has("{char}") {
    if char.to_digit(16) is none { ways.push("\\{char}") }
    if char is not '"' | '\\' { ways.push("{char}") }
  }

  ways + line_ends.map(end => "\\{end}{ways[0]}")
}

test "a string means the same however CSS lets it be written" (parts: List<(Char, u8)>) {
  var value = "", written = ""
  for (char, choice) in parts.first_items(100) {
    ways = spellings(char)
    value.push_char(char)
    written.add(ways[choice % ways.size])
  }

  expect parse("[a=\"{written}\"]").chains[0][0].tests == [:compare("a", :equals, value)]
}

const pieces: List<Text> = [
  "a",
  "-",
  "1",
  "n",
  "é",
  " ",
  ",",
  ">",
  "+",
  "*",
  "#",
  ".",
  "[",
  "]",
  "=",
  "'",
  `\`,
  ":not(",
  ":nth-child(",
  ":text(",
  ":has(",
  ")",
]

test "any text is refused, or means the same as its rewording" (choices: List<u8>) {
  text = choices.map(choice => pieces[choice % pieces.size]).join("")
  selector = parse(text) catch _ { return }
  expect parse(selector.text()) == selector
}
