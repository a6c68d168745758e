// Sealed pages and their names.

part proofs/archive

import codec
import sha256
import ./atom
import ./feed { FileName, Header }
import ./history { Change }
import ./markup

const label_start = "  <fh:archive"

// The most bytes that common file systems allow in a name.
const longest_name = 255

// The XML is kept as it was first written, so that not even a new version of this package changes
// it.
pub data Page {
  name: FileName,
  // The page holds the history's changes from the end of the page before it up to this position.
  end: Size,
  xml: Text,
}

// The name has a hash of what the page holds. If a record is lost, or restored from a backup, a
// different page then gets a different name, and neither replaces the old one nor is skipped by
// readers who have it.
pub fn seal(
  header: Header,
  number: Int,
  changes: [Change],
  end: Size,
  previous: FileName?,
) -> Page {
  require not changes.is_empty()
  claim result.end == end
    and result.xml == markup.archive_page(header, result.name, changes, previous)
  claim result.name != header.file_name
  claim result.name.size <= 255
  claim is_written_from(result, changes, previous)
  claim is_sound(result, number, changes[changes.size - 1], previous)

  unnamed = atom.archive_page(header, "", changes, previous)
  name = name_for(header.file_name, suffix(number, unnamed))
  proof markup.archive_has_its_place(header, name, changes, previous)
  proof name_comes_out(header, name, changes, previous)
  Page { name, end, xml: atom.archive_page(header, name, changes, previous) }
}

// Whether a page that was sealed from these has this name. Earlier versions named a page after the
// feed's file even if that left no room.
pub fn is_name_of(
  name: FileName,
  header: Header,
  number: Int,
  changes: [Change],
  previous: FileName?,
) -> Bool {
  require not changes.is_empty()
  claim every page: Page {
    if result
        and page.name == name
        and page.xml == markup.archive_page(header, name, changes, previous) {
      is_written_from(page, changes, previous)
        and is_sound(page, number, changes[changes.size - 1], previous)
    }
  }

  proof markup.archive_has_its_place(header, name, changes, previous)
  proof name_comes_out(header, name, changes, previous)
  ending = suffix(number, atom.archive_page(header, "", changes, previous))
  name == name_for(header.file_name, ending) or name == with_suffix(header.file_name, ending)
}

// The page's number, if a sealed page could have this name. The feed's own part of the name may
// look like a suffix too, so this goes by the last.
pub fn number_in(name: Str) -> Int? {
  claim if result is some(number) { number >= 1 }

  stem = name.cut_last('.').0
  (digits, rest) = (try stem.cut_last_text("-archive-").1).cut('-')
  number = try digits.to_int()
  hash = try codec.from_hex(try rest)
  if number < 1 or digits != "{number}" or hash.size != 8 or rest != codec.hex(hash) { return none }
  number
}

// Whether a page from a record has the text that was sealed under its name, and belongs at this
// place: with this number and newest change, and after the page with that name.
pub fn is_intact(page: Page, number: Int, newest: Change, previous: FileName?) -> Bool {
  claim result == is_sound(page, number, newest, previous)

  has_own_hash(page, number)
    and atom.has_newest(page.xml, newest)
    and atom.links_back(page.xml, previous)
}

pub spec fn is_sound(page: Page, number: Int, newest: Change, previous: FileName?) -> Bool {
  opaque
  matches_name(page, number)
    and markup.has_newest(page.xml, newest)
    and markup.links_back(page.xml, previous)
}

pub spec fn is_written_from(page: Page, changes: [Change], previous: FileName?) -> Bool {
  opaque
  any header: Header {
    page.xml == markup.archive_page(header, page.name, changes, previous)
  }
}

fn has_own_hash(page: Page, number: Int) -> Bool {
  claim result == matches_name(page, number)

  at = page.xml.bytes.find_bytes(label_start) else return false
  rest = page.xml.bytes[at..].strip_prefix(atom.archive_label(page.name)) else return false
  unnamed = page.xml.bytes[..at] + atom.archive_label("").bytes + rest
  page.name.contains(suffix(number, unnamed))
}

spec fn matches_name(page: Page, number: Int) -> Bool {
  opaque
  without_name(page.xml, page.name) is some(unnamed)
    and page.name.bytes.contains(suffix_of(number, unnamed))
}

fn suffix(number: Int, unnamed: [u8]) -> FileName {
  claim result == suffix_of(number, unnamed)

  "-archive-{number}-{codec.hex(sha256.sha256(unnamed)[..8])}"
}

spec fn suffix_of(number: Int, unnamed: [u8]) -> [u8] {
  "-archive-" + signed_decimal(number) + "-" + codec.hex_of(sha256.sha256_of(unnamed)[..8])
}

// A page as it was when it was hashed, before it had a name.
spec fn without_name(xml: [u8], name: [u8]) -> [u8]? {
  at = try xml.find_bytes(label_start)
  label = markup.archive_label(name)
  if not xml[at..].starts_with(label) { return none }
  xml[..at] + markup.archive_label("") + xml[at + label.size..]
}

fn name_for(file_name: FileName, ending: FileName) -> FileName {
  has_room = file_name.size + ending.size <= longest_name
  with_suffix(if has_room { file_name } else { "feed.xml" }, ending)
}

// The extension stays last, since web servers choose a file's media type by it.
fn with_suffix(file_name: FileName, ending: FileName) -> FileName {
  claim result.bytes.contains(ending) and result.size == file_name.size + ending.size

  (stem, rest) = file_name.cut_last('.')
  name = if rest is some(extension) { "{stem}{ending}.{extension}" } else { file_name + ending }
  FileName.of(name) else panic("joining two plain names gives a plain name")
}
