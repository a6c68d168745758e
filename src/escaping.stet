// Escapes text for XML, and proves that a parser gets the same text back.

part proofs/escaping

// Returns text to put between two tags.
pub fn escape(text: Str) -> Text {
  claim result == escaped(text)

  // Each replacement works a byte at a time, so the three together do too.
  proof replace_swaps(text, '&', "&amp;")
  proof replace_swaps(swapped(text, '&', "&amp;"), '<', "&lt;")
  proof replace_swaps(swapped(swapped(text, '&', "&amp;"), '<', "&lt;"), '>', "&gt;")
  proof escapes_once(text)
  text.replace("&", "&amp;").replace("<", "&lt;").replace(">", "&gt;")
}

// Returns an attribute's value in its quotes. A parser would read a bare tab or line feed there as
// a space.
pub fn quote(text: Str) -> Text {
  claim result == "\"" + escaped_value(text) + "\""

  // As in `escape`, there's a step for each replacement.
  proof replace_swaps(escaped(text), '"', "&quot;")
  proof replace_swaps(swapped(escaped(text), '"', "&quot;"), '\t', "&#9;")
  proof replace_swaps(swapped(swapped(escaped(text), '"', "&quot;"), '\t', "&#9;"), '\n', "&#10;")
  proof escapes_once(text)
  "\"{escape(text).replace("\"", "&quot;").replace("\t", "&#9;").replace("\n", "&#10;")}\""
}

pub spec fn escaped(text: [u8]) -> [u8] { text.flat_map(byte => in_text(byte)) }

pub spec fn escaped_value(text: [u8]) -> [u8] { text.flat_map(byte => in_value(byte)) }

spec fn in_text(byte: u8) -> [u8] {
  match byte {
    '&' => "&amp;".bytes
    '<' => "&lt;".bytes
    '>' => "&gt;".bytes
    else => [byte]
  }
}

spec fn in_value(byte: u8) -> [u8] {
  match byte {
    '"' => "&quot;".bytes
    '\t' => "&#9;".bytes
    '\n' => "&#10;".bytes
    else => in_text(byte)
  }
}

// What a parser reads, or none if an ampersand doesn't begin a reference.
spec fn unescaped(xml: [u8]) -> [u8]? {
  decreases xml.size

  if xml.is_empty() { return [] }
  (byte, size) = try first_character(xml)
  [byte] + try unescaped(xml[size..])
}

spec fn first_character(xml: [u8]) -> (u8, Int)? {
  claim if result is some((_, size)) { 1 <= size <= xml.size }

  first = try xml.first()
  if first != '&' { return (first, 1) }
  if xml.starts_with("&amp;") { return ('&', 5) }
  if xml.starts_with("&lt;") { return ('<', 4) }
  if xml.starts_with("&gt;") { return ('>', 4) }
  if xml.starts_with("&quot;") { return ('"', 6) }
  if xml.starts_with("&#9;") { return ('\t', 4) }
  if xml.starts_with("&#10;") { return ('\n', 5) }
  none
}

// No text can open or close a tag, and a parser reads back just what was escaped.
pub proof fn text_reads_back(text: [u8]) {
  claim every byte in escaped(text) { byte != '<' and byte != '>' }
  claim unescaped(escaped(text)) == text

  if not text.is_empty() {
    text_reads_back(text[1..])
    prove escaped(text) == in_text(text[0]) + escaped(text[1..])
  }
}

// The same holds of an attribute's value, which also can't end its quotes or lose its white space.
pub proof fn value_reads_back(text: [u8]) {
  claim every byte in escaped_value(text) { byte is not '<' | '>' | '"' | '\t' | '\n' }
  claim unescaped(escaped_value(text)) == text

  if not text.is_empty() {
    value_reads_back(text[1..])
    prove escaped_value(text) == in_value(text[0]) + escaped_value(text[1..])
    prove first_character(in_value(text[0]) + escaped_value(text[1..]))
      == (text[0], in_value(text[0]).size)
  }
}
