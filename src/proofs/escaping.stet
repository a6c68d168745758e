// Replacing each special character in turn is the same as escaping a byte at a time.

part of escaping

// What `replace` does when it looks for one byte.
spec fn swapped(text: [u8], special: u8, reference: [u8]) -> [u8] {
  text.flat_map(byte => if byte == special { reference } else { [byte] })
}

proof fn replace_swaps(text: [u8], special: u8, reference: [u8]) {
  decreases text.size
  claim text.replace([special], reference) == swapped(text, special, reference)

  if text.find_bytes([special]) is some(at) { replace_swaps(text[at + 1..], special, reference) }
}

spec fn text_swaps(text: [u8]) -> [u8] {
  swapped(swapped(swapped(text, '&', "&amp;"), '<', "&lt;"), '>', "&gt;")
}

spec fn value_swaps(text: [u8]) -> [u8] {
  swapped(swapped(swapped(text, '"', "&quot;"), '\t', "&#9;"), '\n', "&#10;")
}

// No replacement touches what an earlier one wrote, so together they escape each byte once.
proof fn escapes_once(text: [u8]) {
  claim text_swaps(text) == escaped(text)
  claim value_swaps(escaped(text)) == escaped_value(text)

  if text.first() is some(byte) {
    rest = text[1..]
    escapes_once(rest)
    prove text == [byte] + rest
    swaps_join([byte], rest)
    swaps_join(in_text(byte), escaped(rest))
    swaps_one(byte)
  }
}

proof fn swaps_join(left: [u8], right: [u8]) {
  claim text_swaps(left + right) == text_swaps(left) + text_swaps(right)
  claim value_swaps(left + right) == value_swaps(left) + value_swaps(right)
}

proof fn swaps_one(byte: u8) {
  claim text_swaps([byte]) == in_text(byte)
  claim value_swaps(in_text(byte)) == in_value(byte)
}
