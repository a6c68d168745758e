// The texts, addresses and times that an Atom document can hold.

part proofs/values

import time
import ./iri

// Text that any XML parser reads back exactly, once it's escaped.
pub type XmlText = Text where is_xml_text(it)

// An absolute IRI, which is a URI that may also hold characters outside ASCII. The check is looser
// than RFC 3987, and records rely on that.
pub type Iri = Text where is_iri(it)

// Seconds since 1970, within the years 0 to 9999 that Atom can write. Many readers drop a fraction
// of a second, and would take two versions within one second for the same.
pub type Time = Int where -62_167_219_200 <= it <= 253_402_300_799

pub type Flaw = forbidden_character | not_absolute_uri | not_file_url | out_of_range | empty

pub data InvalidField { field: Text, flaw: Flaw }

InvalidField is Shown {
  fn text(self) -> Text { "{@field} {describe(@flaw)}" }
}

table describe(flaw: Flaw) -> Str {
  :forbidden_character => "has a control character or another that XML forbids"
  :not_absolute_uri    => "must be an absolute URI"
  :not_file_url        => "must be an http or https URL that ends in a plain file name"
  :out_of_range        => "must be within the years 0 to 9999"
  :empty               => "can't be empty"
}

// `Str.trim` would also take a form feed, which has to be refused.
const white_space = ascii_set(" \t\n\r")

pub fn trim(text: Str) -> Str {
  claim result == trimmed(text)

  text.trim_chars(white_space)
}

// Line ends become line feeds, as they would in a reader's XML parser.
pub fn checked_text(field: Str, text: Str) -> XmlText fails InvalidField {
  claim succeeds == is_valid_text(text)
  claim if succeeds { result == with_line_feeds(text) }

  proof line_feeds_keep_validity(text)
  XmlText.of(text.replace("\r\n", "\n").replace("\r", "\n"))
    else fail InvalidField { field, flaw: :forbidden_character }
}

pub fn checked_name(field: Str, name: Str) -> XmlText fails InvalidField {
  claim succeeds == is_valid_name(name)
  claim if succeeds { result == with_line_feeds(name) }

  if name.is_empty() { fail InvalidField { field, flaw: :empty } }
  checked_text(field, name)
}

pub fn checked_iri(field: Str, text: Str) -> Iri fails InvalidField {
  claim succeeds == is_valid_iri(text)
  claim if succeeds { result == text }

  Iri.of(text) else fail InvalidField { field, flaw: :not_absolute_uri }
}

pub fn checked_time(field: Str, moment: Moment) -> Time fails InvalidField {
  claim succeeds == is_valid_time(moment)
  claim if succeeds { result == moment.seconds() }

  Time.of(moment.seconds()) else fail InvalidField { field, flaw: :out_of_range }
}

pub fn format_time(at: Time) -> Text {
  claim result == time_text(at)

  time.Timestamp.of(Moment.from_seconds(at)).format_fixed(0)
}

// It has only characters that XML 1.0 allows.
pub spec fn is_valid_text(text: [u8]) -> Bool {
  opaque
  (every byte in text { byte is '\t' | '\n' | '\r' | 0x20..=0xff })
    and not text.contains("\u{fffe}")
    and not text.contains("\u{ffff}")
}

pub spec fn is_valid_name(name: [u8]) -> Bool { name.size > 0 and is_valid_text(name) }

pub spec fn is_valid_iri(text: Str) -> Bool { Iri.of(text) is not none }

// It's within the years 0 to 9999. The first is 719,528 days before 1970.
pub spec fn is_valid_time(moment: Moment) -> Bool {
  days_in_400_years = 146_097
  0 <= moment.seconds() + 719_528 * 86_400 < 25 * days_in_400_years * 86_400
}

// A time as RFC 3339 writes it in UTC, which needs no escaping.
pub spec fn time_text(at: Time) -> [u8] {
  opaque

  claim every byte in result { byte != '<' and byte != '>' and byte != '&' }

  time.timestamp_text(at, "", 0)
}

pub spec fn with_line_feeds(text: [u8]) -> [u8] {
  opaque

  claim text.has('\r') or result == text

  text.replace("\r\n", "\n").replace("\r", "\n")
}

// All of a text from its first byte that isn't white space to its last.
pub spec fn trimmed(text: [u8]) -> [u8] {
  opaque

  claim is_valid_text(result) == is_valid_text(text)
  claim has_bare_ends(result)
  claim if has_bare_ends(text) { result == text }

  first = text.find_where(byte => not is_white_space(byte)) else return []
  last = text.find_last_where(byte => not is_white_space(byte)) else return []
  text[first..last + 1]
}

spec fn is_white_space(byte: u8) -> Bool { byte is ' ' | '\t' | '\n' | '\r' }

// It neither begins nor ends with white space.
pub spec fn has_bare_ends(text: [u8]) -> Bool {
  text.is_empty() or not (is_white_space(text[0]) or is_white_space(text[text.size - 1]))
}

pub spec fn is_same_text(kept: XmlText?, given: Text?) -> Bool {
  if given is some(text) {
    kept is some(found) and found == with_line_feeds(text)
  } else {
    kept is none
  }
}

pub spec fn is_same_link(kept: Iri?, given: Text?) -> Bool {
  if given is some(link) { kept is some(found) and found == link } else { kept is none }
}

fn is_xml_text(text: Str) -> Bool {
  text.bytes.all(byte => byte >= ' ' or byte == '\n' or byte == '\t')
    and not text.contains("\u{fffe}")
    and not text.contains("\u{ffff}")
}

fn is_iri(text: Str) -> Bool { is_xml_text(text) and iri.is_absolute(text) }
