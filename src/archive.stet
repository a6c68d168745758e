// Sealed pages and their names.

import codec
import sha256
import ./atom
import ./feed { FileName, Header }
import ./history { Change }
import ./markup

const label_start = "  <fh:archive"

// The XML is kept as it was first written, so that not even a new version of this package changes
// it.
pub data Page {
  name: FileName,
  // The page holds the history's changes from the end of the page before it up to this position.
  end: Size,
  xml: Text,
}

// The name has a hash of what the page holds. If a record is lost, or restored from a backup, a
// different page then gets a different name, and neither replaces the old one nor is skipped by
// readers who have it.
pub fn seal(
  header: Header,
  number: Int,
  changes: [Change],
  end: Size,
  previous: FileName?,
) -> Page {
  require not changes.is_empty()
  claim result.end == end
    and result.xml == markup.archive_page(header, result.name, changes, previous)
  claim result.name != header.file_name
  claim is_written_from(result, changes, previous)
  claim is_sound(result, number, changes[changes.size - 1], previous)

  name =
    with_suffix(header.file_name, suffix(number, atom.archive_page(header, "", changes, previous)))
  proof markup.archive_has_its_place(header, name, changes, previous)
  proof name_comes_out(header, name, changes, previous)
  Page { name, end, xml: atom.archive_page(header, name, changes, previous) }
}

// Whether a page from a record has the text that was sealed under its name, and belongs at this
// place: with this number and newest change, and after the page with that name.
pub fn is_intact(page: Page, number: Int, newest: Change, previous: FileName?) -> Bool {
  claim result == is_sound(page, number, newest, previous)

  has_own_hash(page, number)
    and atom.has_newest(page.xml, newest)
    and atom.links_back(page.xml, previous)
}

pub spec fn is_sound(page: Page, number: Int, newest: Change, previous: FileName?) -> Bool {
  opaque
  matches_name(page, number)
    and markup.has_newest(page.xml, newest)
    and markup.links_back(page.xml, previous)
}

pub spec fn is_written_from(page: Page, changes: [Change], previous: FileName?) -> Bool {
  opaque
  any header: Header {
    page.xml == markup.archive_page(header, page.name, changes, previous)
  }
}

fn has_own_hash(page: Page, number: Int) -> Bool {
  claim result == matches_name(page, number)

  at = page.xml.bytes.find_bytes(label_start) else return false
  rest = page.xml.bytes[at..].strip_prefix(atom.archive_label(page.name)) else return false
  unnamed = page.xml.bytes[..at] + atom.archive_label("").bytes + rest
  page.name.contains(suffix(number, unnamed))
}

spec fn matches_name(page: Page, number: Int) -> Bool {
  opaque
  without_name(page.xml, page.name) is some(unnamed)
    and page.name.bytes.contains(suffix_of(number, unnamed))
}

fn suffix(number: Int, unnamed: [u8]) -> Text {
  claim result == suffix_of(number, unnamed)

  "-archive-{number}-{codec.hex(sha256.sha256(unnamed)[..8])}"
}

spec fn suffix_of(number: Int, unnamed: [u8]) -> [u8] {
  "-archive-" + signed_decimal(number) + "-" + codec.hex_of(sha256.sha256_of(unnamed)[..8])
}

// A page as it was when it was hashed, before it had a name.
spec fn without_name(xml: [u8], name: [u8]) -> [u8]? {
  at = try xml.find_bytes(label_start)
  label = markup.archive_label(name)
  if not xml[at..].starts_with(label) { return none }
  xml[..at] + markup.archive_label("") + xml[at + label.size..]
}

pub proof fn page_has(page: Page, changes: [Change], previous: FileName?, at: Int) {
  require is_written_from(page, changes, previous), 0 <= at < changes.size
  claim markup.has_part(page.xml, markup.item(changes[at]))

  prove every header: Header {
    markup.has_part(
      markup.archive_page(header, page.name, changes, previous),
      markup.item(changes[at]),
    )
  } by {
    markup.archive_page_has(header, page.name, changes, previous, at)
  }
}

proof fn name_comes_out(header: Header, name: [u8], changes: [Change], previous: FileName?) {
  claim without_name(markup.archive_page(header, name, changes, previous), name)
    == markup.archive_page(header, "", changes, previous)

  updated = changes.last()?.at else 0
  markup.opening_has_no_label(header, updated)
  label_is_found(
    markup.opening(header, updated),
    name,
    markup.archive_links(header, previous) + markup.closing(changes),
  )
}

proof fn label_is_found(before: [u8], name: [u8], after: [u8]) {
  require markup.has_no_label(before)
  claim without_name(before + markup.archive_label(name) + after, name)
    == before + markup.archive_label("") + after

  xml = before + markup.archive_label(name) + after
  prove appears_at(xml, label_start, before.size)
  prove every at in 0..before.size { xml[at + 2] != '<' or xml[at + 4] != 'h' }
  prove every at in 0..before.size { not appears_at(xml, label_start, at) }
  prove xml.find_bytes(label_start) == before.size
}

// The extension stays last, since web servers choose a file's media type by it.
fn with_suffix(file_name: FileName, ending: FileName) -> FileName {
  claim result.bytes.contains(ending) and result.size > file_name.size

  (stem, rest) = file_name.cut_last('.')
  name = if rest is some(extension) { "{stem}{ending}.{extension}" } else { file_name + ending }
  prove appears_at(name, ending, stem.size)
  FileName.of(name) else panic("joining two plain names gives a plain name")
}
