// A strict XML parser, written from the standard and not from our writer. It has no comments, CDATA
// or DOCTYPE, since a page could only get one by text breaking out of its element.

pub data Element {
  name: Text,
  attributes: Map<Text, Text> = Map(),
  children: List<Element> = [],
  text: Text = "",
}

const name_bytes = ascii_set_where(c => c is 'a'..='z' | ':' | '-')

// Returns a document's root, or none if it isn't well formed.
pub fn parse(document: Str) -> Element? {
  if not document.chars.all(is_allowed) { return none }
  body = try document.strip_prefix(`<?xml version="1.0" encoding="utf-8"?>`)
  normalized = body.replace("\r\n", "\n").replace("\r", "\n")

  // The first of these stands for the document itself.
  var open: List<Element> = [Element { name: "" }]
  for piece in (try normalized.trim().strip_prefix("<")).split('<') {
    (tag, text) = piece.cut('>')
    if tag.strip_prefix("/") is some(name) {
      closed = try open.pop()
      if closed.name != name or open.is_empty() { return none }
      open[open.size - 1].children.push(closed)
    } else if tag.strip_suffix("/") is some(inside) {
      open[open.size - 1].children.push(try parse_tag(inside))
    } else {
      open.push(try parse_tag(tag))
    }

    if (try text).contains("]]>") { return none }
    open[open.size - 1].text.add(try unescape(try text))
  }

  [top] = open else return none
  if top.children.size == 1 and top.text.is_blank() { top.children[0] } else { none }
}

fn is_allowed(character: Char) -> Bool {
  Int(character) is 0x9 | 0xa | 0xd | 0x20..=0xfffd | 0x10000..=0x10ffff
}

fn is_name(text: Str) -> Bool {
  not text.is_empty() and text.bytes.all(c => name_bytes.has(c))
}

fn parse_tag(tag: Str) -> Element? {
  name = tag.cut(' ').0
  if not is_name(name) { return none }

  var element = Element { name }, rest = tag[name.size..]
  while not rest.is_empty() {
    (key, quoted) = (try rest.strip_prefix(" ")).cut_text(`="`)
    (value, after) = (try quoted).cut('"')
    if not is_name(key) or element.attributes.has(key) { return none }
    element.attributes[key] = try unescape(value.replace("\t", " ").replace("\n", " "))
    rest = try after
  }

  element
}

fn unescape(text: Str) -> Text? {
  pieces = text.split('&').list()
  var plain = Text(pieces[0])
  for piece in pieces[1..] {
    (name, rest) = piece.cut(';')
    plain.add(try referred_to(name))
    plain.add(try rest)
  }

  plain
}

fn referred_to(name: Str) -> Text? {
  match name {
    "amp" => "&"
    "lt" => "<"
    "gt" => ">"
    "quot" => "\""
    "apos" => "'"
    else => {
      code = try (try name.strip_prefix("#")).to_u64()
      character = try Char.of(try u32.of(code))
      if is_allowed(character) { "{character}" } else { none }
    }
  }
}

fn parse_body(body: Str) -> Element? { parse(`<?xml version="1.0" encoding="utf-8"?>` + body) }

test "the test parser reads elements, attributes and references" {
  expect parse_body("<a b=\"&quot;\t&#9;\">1 &lt; 2<c/>&amp;lt;</a>") == Element {
    name: "a",
    attributes: Map.of_pairs([("b", "\" \t")]),
    children: [Element { name: "c" }],
    text: "1 < 2&lt;",
  }
}

test "the test parser refuses what isn't well formed" {
  body = each(
    "<a>",
    "<a></b>",
    "<a/></>",
    "<a/><a/>",
    "<a/>b",
    "<a>1 < 2</a>",
    "<a>b&c</a>",
    "<a>&nbsp;</a>",
    "<a>&#0;</a>",
    "<a>\u{1b}</a>",
    "<a>]]></a>",
    `<a b="c"d"/>`,
    `<a b="c" b="c"/>`,
    `<a b="&"/>`,
  )

  expect parse_body(body) is none
}
