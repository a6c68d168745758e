// Reads back the pages that atom.stet writes. The reading is loose, and a page only counts if
// writing what was read gives the very same bytes.
//
// Sites serve pages that earlier versions wrote. So if the writer changes, this still has to accept
// what it wrote before.

import time
import ./atom
import ./entry { Body, Entry, checked_fields }
import ./feed { Feed, FileName, Header, header_of }
import ./history { Change, have_checked_names, order_of }
import ./markup
import ./values { Iri, Time }

// What a page was written from. Its changes are oldest first.
pub type Parsed {
  pub readonly header: Header,
  pub readonly updated: Time,
  pub readonly changes: List<Change>,
  pub readonly previous: FileName?,
}
  claim have_checked_names(@changes)

// An archive page's links are relative, so it's written the same whatever its header's folder is.
const any_folder = "https://example.com/"

pub fn current_page(xml: Str) -> Parsed? {
  claim if result is some(page) {
    xml == markup.current_page(page.header, page.updated, page.changes, page.previous)
  }

  page = try read_page(xml)
  if atom.current_page(page.header, page.updated, page.changes, page.previous) != xml {
    return none
  }

  page
}

pub fn archive_page(name: Str, xml: Str) -> Parsed? {
  claim if result is some(page) {
    xml == markup.archive_page(page.header, name, page.changes, page.previous)
      and not page.changes.is_empty()
  }

  page = try read_page(xml)
  if page.changes.is_empty() { return none }
  if atom.archive_page(page.header, name, page.changes, page.previous) != xml { return none }
  page
}

// Each field gets the checks that a site's own does, but isn't trimmed.
fn read_page(xml: Str) -> Parsed? {
  var reader = Reader { rest: xml }
  _ = reader.between("<?xml", "\n")
  _ = reader.between("<feed", "\n")
  id = try reader.element("id")
  title = try reader.element("title")
  subtitle = reader.element("subtitle")
  updated = try time_of(try reader.element("updated"))
  author = try reader.author()
  link = reader.link("alternate")
  _ = reader.between("<fh:archive", "\n")
  address = try reader.link("self")
  url = if reader.link("current") is some(name) { any_folder + name } else { address }
  header = header_of(Feed { id, title, author, url, subtitle, link }) catch _ { return none }

  previous: FileName? = if reader.link("prev-archive") is some(older) {
    try FileName.of(older.trim_prefix(header.folder))
  } else {
    none
  }

  Parsed { header, updated, changes: try reader.changes(), previous }
}

type Reader { rest: Str }

fn Reader.changes(edit self) -> List<Change>? {
  claim if result is some(found) { have_checked_names(found) }

  var changes = List<Change>()
  while @between(`<at:deleted-entry ref="`, `"`) is some(id) {
    changes.push(Change { id: try Iri.of(id), at: try time_of(try @between(`when="`, `"/>`)) })
  }

  while @between("<entry>", "\n") is not none { changes.push(try @version()) }

  // A page has its notices apart from its entries, and this puts them back among them.
  changes.sort_by(change => order_of(change))
  changes
}

// Reads what follows an entry's opening tag.
fn Reader.version(edit self) -> Change? {
  claim if result is some(change) { have_checked_names([change]) }
  claim @rest.size <= old @rest.size

  id = try Iri.of(try @element("id"))
  title = try @element("title")
  var entry = Entry { id, title, published: try time.parse(try @element("published")) }
  at = try time_of(try @element("updated"))
  entry.link = @link("alternate")
  while @author() is some(name) { entry.authors.push(name) }
  while @between(`<category term="`, `"/>`) is some(name) { entry.categories.push(name) }
  entry.summary = @element("summary")
  entry.body = @body()
  _ = try @between("</entry>", "\n")

  content = checked_fields(entry) catch _ { return none }
  Change { id, at, content }
}

fn Reader.body(edit self) -> Body? {
  attributes = try @between("<content ", ">")

  // This stands in for a missing body. An empty one has a closing tag.
  if attributes.ends_with("/") { return none }

  text = try @until("</content>")
  if attributes.starts_with(`type="html"`) { :html(text) } else { :text(text) }
}

fn Reader.element(edit self, name: Str) -> Text? { @between("<{name}>", "</{name}>") }

fn Reader.author(edit self) -> Text? { @between("<author><name>", "</name></author>") }

fn Reader.link(edit self, relation: Str) -> Text? {
  @between("<link rel=\"{relation}\" href=\"", `"/>`)
}

// If `start` comes next, apart from white space, returns the text from there up to `end`.
fn Reader.between(edit self, start: Str, end: Str) -> Text? {
  claim @rest.size <= old @rest.size - if result is none { 0 } else { start.size }

  @rest = try @rest.trim_start().strip_prefix(start)
  @until(end)
}

// Returns the text up to `end`, unescaped, and moves past both.
fn Reader.until(edit self, end: Str) -> Text? {
  (xml, rest) = @rest.cut_text(end)
  @rest = try rest
  unescape(xml)
}

// The ampersand goes last, so that it can't begin another reference.
fn unescape(xml: Str) -> Text {
  xml
    .replace("&lt;", "<")
    .replace("&gt;", ">")
    .replace("&quot;", "\"")
    .replace("&#9;", "\t")
    .replace("&#10;", "\n")
    .replace("&amp;", "&")
}

fn time_of(text: Str) -> Time? { Time.of((try time.parse(text)).seconds()) }
