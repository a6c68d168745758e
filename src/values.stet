// The texts, addresses and times that an Atom document can hold.

import time
import url

// Text that any XML parser reads back exactly, once it's escaped.
pub type XmlText = Text where is_xml_text(it)

// An absolute IRI, which is a URI that may also hold characters outside ASCII.
pub type Iri = Text where is_iri(it)

// Seconds since 1970, within the years 0 to 9999 that Atom can write. Many readers drop a fraction
// of a second, and would take two versions within one second for the same.
pub type Time = Int where -62_167_219_200 <= it <= 253_402_300_799

pub type Flaw = forbidden_character | not_absolute_uri | not_file_url | out_of_range | empty

pub data InvalidField { field: Text, flaw: Flaw }

InvalidField is Shown {
  fn text(self) -> Text { "{@field} {describe(@flaw)}" }
}

table describe(flaw: Flaw) -> Str {
  :forbidden_character => "has a control character or another that XML forbids"
  :not_absolute_uri    => "must be an absolute URI"
  :not_file_url        => "must be an http or https URL that ends in a plain file name"
  :out_of_range        => "must be within the years 0 to 9999"
  :empty               => "can't be empty"
}

// Line ends become line feeds, as they would in a reader's XML parser.
pub fn checked_text(field: Str, text: Str) -> XmlText fails InvalidField {
  XmlText.of(text.replace("\r\n", "\n").replace("\r", "\n"))
    else fail InvalidField { field, flaw: :forbidden_character }
}

pub fn checked_name(field: Str, name: Str) -> XmlText fails InvalidField {
  if name.is_empty() { fail InvalidField { field, flaw: :empty } }
  checked_text(field, name)
}

pub fn checked_iri(field: Str, text: Str) -> Iri fails InvalidField {
  Iri.of(text) else fail InvalidField { field, flaw: :not_absolute_uri }
}

pub fn checked_time(field: Str, moment: Moment) -> Time fails InvalidField {
  Time.of(moment.seconds()) else fail InvalidField { field, flaw: :out_of_range }
}

pub fn format_time(at: Time) -> Text {
  // It needs no escaping.
  claim every byte in result.bytes { byte != '<' and byte != '>' and byte != '&' }

  "{time.Timestamp.of(Moment.from_seconds(at))}"
}

fn is_xml_text(text: Str) -> Bool {
  text.bytes.all(byte => byte >= ' ' or byte == '\n' or byte == '\t')
    and not text.contains("\u{fffe}")
    and not text.contains("\u{ffff}")
}

fn is_iri(text: Str) -> Bool {
  // url.parse only takes ASCII. An IRI allows other characters just where a URI allows "_".
  ascii = text.bytes.map(byte => if byte < 128 { byte } else { u8('_') }).utf8_lossy()
  is_xml_text(text) and url.parse(ascii)?.raw_scheme is not none
}
