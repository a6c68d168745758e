// Changing a text's line ends neither hides a forbidden character nor makes one.

part of values

proof fn line_feeds_keep_validity(text: [u8]) {
  claim is_valid_text(with_line_feeds(text)) == is_valid_text(text)

  replace_keeps_validity(text, "\r\n")
  replace_keeps_validity(text.replace("\r\n", "\n"), "\r")
}

spec fn is_line_end(text: [u8]) -> Bool {
  text.size > 0 and every byte in text { byte is '\r' | '\n' }
}

proof fn replace_keeps_validity(text: [u8], end: [u8]) {
  require is_line_end(end)
  decreases text.size
  claim is_valid_text(text.replace(end, "\n")) == is_valid_text(text)

  if text.find_bytes(end) is some(at) {
    rest = text[at + end.size..]
    prove text == text[..at] + end + rest
    replace_keeps_validity(rest, end)
    lines_are_valid(text[..at], end, rest)
    lines_are_valid(text[..at], "\n", rest.replace(end, "\n"))
  }
}

proof fn lines_are_valid(first: [u8], end: [u8], second: [u8]) {
  require is_line_end(end)
  claim is_valid_text(first + end + second) == (is_valid_text(first) and is_valid_text(second))

  is_on_one_line(first, end, second, "\u{fffe}")
  is_on_one_line(first, end, second, "\u{ffff}")
}

proof fn is_on_one_line(first: [u8], end: [u8], second: [u8], character: [u8]) {
  require is_line_end(end), character.size == 3, every byte in character { byte >= 128 }
  claim (first + end + second).contains(character)
    == (first.contains(character) or second.contains(character))

  text = first + end + second
  if first.find_bytes(character) is some(at) { prove appears_at(text, character, at) }
  if second.find_bytes(character) is some(at) {
    prove appears_at(text, character, first.size + end.size + at)
  }

  if text.find_bytes(character) is some(at) {
    prove text[at] == character[0] and text[at + 1] == character[1] and text[at + 2] == character[2]
    prove at + 3 <= first.size or at >= first.size + end.size
    if at < first.size {
      prove appears_at(first, character, at)
    } else {
      prove appears_at(second, character, at - first.size - end.size)
    }
  }
}
