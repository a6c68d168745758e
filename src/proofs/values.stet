// Changing a text's line ends neither hides a forbidden character nor makes one, and puts no
// white space at its ends.

part of values

proof fn line_feeds_keep_validity(text: [u8]) {
  claim is_valid_text(with_line_feeds(text)) == is_valid_text(text)

  replace_keeps_validity(text, "\r\n")
}

spec fn is_line_end(text: [u8]) -> Bool {
  text.size > 0 and every byte in text { byte is '\r' | '\n' }
}

proof fn replace_keeps_validity(text: [u8], end: [u8]) {
  require is_line_end(end)
  decreases text.size
  claim is_valid_text(text.replace(end, "\n")) == is_valid_text(text)

  if text.find_bytes(end) is some(at) {
    rest = text[at + end.size..]
    replace_keeps_validity(rest, end)
  }
}

pub proof fn line_feeds_keep_bare_ends(text: [u8]) {
  require has_bare_ends(text)
  claim has_bare_ends(with_line_feeds(text))

  // There's a step for each of its two replacements.
  replace_keeps_ends(text, "\r\n")
  replace_keeps_ends(text.replace("\r\n", "\n"), "\r")
}

proof fn replace_keeps_ends(text: [u8], end: [u8]) {
  require is_line_end(end)
  decreases text.size

  spec replaced = text.replace(end, "\n")

  claim if text.first() is some(byte) and not is_white_space(byte) { replaced.first() == byte }
  claim if text.last() is some(byte) and not is_white_space(byte) { replaced.last() == byte }

  if text.find_bytes(end) is some(at) { replace_keeps_ends(text[at + end.size..], end) }
}
