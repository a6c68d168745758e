// Writes pages as Atom (RFC 4287), with archive links (RFC 5005) and removal notices (RFC 6721).

import ./entry { Content }
import ./escaping { escape, quote }
import ./feed { FileName, Header }
import ./history { Change }
import ./markup
import ./values { Time, XmlText, format_time }

const opening = """
  <?xml version="1.0" encoding="utf-8"?>
  <feed xmlns="http://www.w3.org/2005/Atom" xmlns:at="http://purl.org/atompub/tombstones/1.0">

  """

// The changes are oldest first, and the page shows the newest first. `previous` is the newest
// archive page.
pub fn current_page(header: Header, updated: Time, changes: [Change], previous: FileName?) -> Text {
  claim result == markup.current_page(header, updated, changes, previous)

  var out = Text(opening)
  write_header(edit out, header, updated)
  write_link(edit out, "self", "{header.folder}{header.file_name}")
  if previous is some(name) {
    write_link(edit out, "prev-archive", "{header.folder}{name}")
  }

  write_changes(edit out, changes)
  out.add("</feed>\n")
  out
}

// An archive page can never be mended, so its links are relative, and still work if the site moves.
// For the same reason it has no link to the next archive page, which doesn't exist yet.
pub fn archive_page(header: Header, name: Str, changes: [Change], previous: FileName?) -> Text {
  require not changes.is_empty()
  claim result == markup.archive_page(header, name, changes, previous)

  var out = Text(opening)
  write_header(edit out, header, changes[changes.size - 1].at)
  out.add(archive_label(name))
  write_link(edit out, "current", header.file_name)
  if previous is some(older) { write_link(edit out, "prev-archive", older) }
  write_changes(edit out, changes)
  out.add("</feed>\n")
  out
}

// The only part of an archive page that depends on its name.
pub fn archive_label(name: Str) -> Text {
  claim result == markup.archive_label(name)

  var out = "  <fh:archive xmlns:fh=\"http://purl.org/syndication/history/1.0\"/>\n"
  write_link(edit out, "self", name)
  out
}

// These two search pages that an earlier version of this package may have sealed. So if the writer
// changes, they still have to find what it wrote before.
pub fn has_newest(xml: Str, change: Change) -> Bool {
  claim result == markup.has_newest(xml, change)

  mention = if change.content is none {
    " ref={quote(change.id)}"
  } else {
    "    <id>{escape(change.id)}</id>"
  }

  xml.contains("<updated>{format_time(change.at)}</updated>") and xml.contains(mention)
}

pub fn links_back(xml: Str, previous: FileName?) -> Bool {
  claim result == markup.links_back(xml, previous)

  var link = ""
  write_link(edit link, "prev-archive", previous else return true)
  xml.contains(link)
}

fn write_header(edit out: Text, header: Header, updated: Time) {
  claim out == old out + markup.description(header, updated)

  out.add("  <id>{escape(header.id)}</id>\n")
  out.add("  <title>{escape(header.title)}</title>\n")
  if header.subtitle is some(subtitle) { out.add("  <subtitle>{escape(subtitle)}</subtitle>\n") }
  out.add("  <updated>{format_time(updated)}</updated>\n")
  out.add("  <author><name>{escape(header.author)}</name></author>\n")
  if header.link is some(link) { write_link(edit out, "alternate", link) }
}

fn write_link(edit out: Text, relation: Str, address: Str) {
  claim out == old out + markup.link("  ", relation, address)

  out.add("  <link rel={quote(relation)} href={quote(address)}/>\n")
}

fn write_changes(edit out: Text, changes: [Change]) {
  claim out == old out + markup.items(changes)

  // Atom's schema has every other element come before the entries.
  for at, change in reverse changes {
    invariant out == old out + markup.notices(changes[at..])

    if change.content is none {
      out.add("  <at:deleted-entry ref={quote(change.id)} when={quote(format_time(change.at))}/>\n")
    }
  }

  for at, change in reverse changes {
    invariant out == old out + markup.notices(changes) + markup.versions(changes[at..])

    if change.content is some(content) { write_entry(edit out, change.id, change.at, content) }
  }
}

fn write_entry(edit out: Text, id: Str, updated: Time, content: Content) {
  claim out == old out + markup.entry(id, updated, content)

  out.add("  <entry>\n")
  out.add("    <id>{escape(id)}</id>\n")
  out.add("    <title>{escape(content.title)}</title>\n")
  out.add("    <published>{format_time(content.published)}</published>\n")
  out.add("    <updated>{format_time(updated)}</updated>\n")
  if content.link is some(link) {
    out.add("    <link rel=\"alternate\" href={quote(link)}/>\n")
  }

  write_authors(edit out, content.authors)
  write_categories(edit out, content.categories)
  if content.summary is some(summary) { out.add("    <summary>{escape(summary)}</summary>\n") }
  write_body(edit out, content)
  out.add("  </entry>\n")
}

fn write_authors(edit out: Text, names: [XmlText]) {
  claim out == old out + markup.authors(names)

  for name in names {
    out.add("    <author><name>{escape(name)}</name></author>\n")
  }
}

fn write_categories(edit out: Text, names: [XmlText]) {
  claim out == old out + markup.categories(names)

  for name in names { out.add("    <category term={quote(name)}/>\n") }
}

fn write_body(edit out: Text, content: Content) {
  claim out == old out + markup.body(content)

  body = content.body else {
    // Atom requires content of an entry that has no link.
    if content.link is none { out.add("    <content type=\"text\"/>\n") }
    return
  }

  out.add("    <content type={quote(body.kind.name)}")

  // Relative links in the body then lead where they do on the entry's own page.
  if body.kind is :html and content.link is some(link) { out.add(" xml:base={quote(link)}") }
  out.add(">{escape(body.text)}</content>\n")
}
