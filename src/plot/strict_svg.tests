// Checks that a browser would draw an SVG file, which takes well-formed XML with its root in the
// SVG namespace. It knows only the XML that timelines use, so it also refuses comments,
// declarations, CDATA, prefixes and names that aren't ASCII.
pub module

import scan { Scanner }

const blank = ascii_set(" \t\r\n")
const name_bytes = ascii_set_where(c => c is 'a'..='z' | 'A'..='Z' | '0'..='9' | '-' | '_' | '.')

data Tag { name: Text, attributes: Map<Text, Text> }

// Fails with the first thing that's wrong, and where it is.
pub fn check(svg: Str) {
  var input = scan.new(svg)
  input.skip_while(blank)
  if not input.eat("<") { fail input.error("there's no root") }
  root = read_element(edit input)
  input.skip_while(blank)
  if not input.is_at_end() { fail input.error("there's more after the root") }
  if root.name != "svg" or root.attributes.get("xmlns") != "http://www.w3.org/2000/svg" {
    fail input.error_at(0, "the root isn't svg in the SVG namespace")
  }
}

// Reads from just after an element's `<` to its end.
fn read_element(edit input: Scanner) -> Tag fails scan.ParseError {
  tag = read_tag(edit input)
  if input.eat("/>") { return tag }
  if not input.eat(">") { fail input.error("the tag isn't closed") }
  loop {
    if read_text(edit input, '<').contains("]]>") { fail input.error("text has ]]> in it") }
    if input.eat("</{tag.name}>") { return tag }
    if input.eat("</") or not input.eat("<") { fail input.error("an element is left open") }
    _ = read_element(edit input)
  }
}

fn read_tag(edit input: Scanner) -> Tag {
  var tag = Tag { name: read_name(edit input), attributes: Map() }
  while not input.eat_while(blank).is_empty() and input.peek_byte() is not some('/' | '>') {
    name = read_name(edit input)
    if tag.attributes.has(name) { fail input.error("an attribute is repeated") }
    tag.attributes[name] = read_value(edit input)
  }

  tag
}

fn read_name(edit input: Scanner) -> Text {
  name = input.eat_while(name_bytes)
  if name.get(0) is not some('a'..='z' | 'A'..='Z') { fail input.error("a name is missing") }
  name
}

fn read_value(edit input: Scanner) -> Text {
  quote = if input.eat("='") {
    Ascii('\'')
  } else if input.eat("=\"") {
    Ascii('"')
  } else {
    fail input.error("a value has no quotes")
  }

  value = read_text(edit input, quote)
  if input.next() is none or value.has('<') { fail input.error("a value isn't closed") }
  value
}

fn read_text(edit input: Scanner, end: Ascii) -> Text {
  text: Text = input.eat_until(end)
  if not text.char_list().all(c => is_allowed(Int(c))) {
    fail input.error("XML forbids a character")
  }

  for at, rest in text.split('&').list() {
    if at > 0 and not starts_with_reference(rest) { fail input.error("an & isn't escaped") }
  }

  text
}

fn starts_with_reference(text: Str) -> Bool {
  (name, some(_)) = text.cut(';') else return false
  if name is "amp" | "lt" | "gt" | "quot" | "apos" { return true }
  code = name.strip_prefix("#x")?.parse_digits(16) else name.strip_prefix("#")?.parse_digits(10)
  code is some(number) and is_allowed(number)
}

fn is_allowed(code: i128) -> Bool {
  code is 0x9 | 0xa | 0xd | 0x20..=0xd7ff | 0xe000..=0xfffd | 0x10000..=0x10ffff
}

fn problem_with(svg: Str) -> Text {
  check(svg) catch e { return e.message }
  "nothing"
}

fn around(content: Str) -> Text { "<svg xmlns='http://www.w3.org/2000/svg'>{content}</svg>\n" }

test "what's in the root has to be well-formed" {
  for (content, problem) in [
    ("<g x='\"' y=\"'\" ><g/>é > &amp;&lt;&#39;&#x27;</g>", "nothing"),
    ("<g x='0' y='0' x='0'/>", "an attribute is repeated"),
    ("<g x='0'y='0'/>", "the tag isn't closed"),
    ("<p:g/>", "the tag isn't closed"),
    ("<g x=0/>", "a value has no quotes"),
    ("<g hidden/>", "a value has no quotes"),
    ("<g x='<'/>", "a value isn't closed"),
    ("<g x='&'/>", "an & isn't escaped"),
    ("<style>/* text & lines */</style>", "an & isn't escaped"),
    ("&nbsp;", "an & isn't escaped"),
    ("&amp", "an & isn't escaped"),
    ("&#0;", "an & isn't escaped"),
    ("1 < 2", "a name is missing"),
    ("]]>", "text has ]]> in it"),
    ("\u{1}", "XML forbids a character"),
    ("\u{ffff}", "XML forbids a character"),
    ("<g>", "an element is left open"),
    ("<g></G>", "an element is left open"),
  ] {
    expect problem_with(around(content)) == problem
  }
}

test "there has to be just one root, which is svg in the SVG namespace" {
  expect problem_with(each("", "x{around("")}")) == "there's no root"
  expect problem_with(around("") + each("x", "<g/>")) == "there's more after the root"
  expect problem_with(around("").replace("</svg>", "")) == "an element is left open"
  expect problem_with(
    each("<svg/>", "<svg xmlns='svg'/>", "<g xmlns='http://www.w3.org/2000/svg'/>")
  ) == "the root isn't svg in the SVG namespace"
}
