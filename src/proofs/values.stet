// Changing a text's line ends neither hides a forbidden character nor makes one.

part of values

proof fn line_feeds_keep_validity(text: [u8]) {
  claim is_valid_text(with_line_feeds(text)) == is_valid_text(text)

  replace_keeps_validity(text, "\r\n")
}

spec fn is_line_end(text: [u8]) -> Bool {
  text.size > 0 and every byte in text { byte is '\r' | '\n' }
}

proof fn replace_keeps_validity(text: [u8], end: [u8]) {
  require is_line_end(end)
  decreases text.size
  claim is_valid_text(text.replace(end, "\n")) == is_valid_text(text)

  if text.find_bytes(end) is some(at) {
    rest = text[at + end.size..]
    replace_keeps_validity(rest, end)
  }
}
