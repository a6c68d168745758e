// Writes pages as Atom (RFC 4287), with archive links (RFC 5005) and removal notices (RFC 6721).

import ./entry { Content }
import ./escaping { escape, quote }
import ./feed { FileName, Header }
import ./history { Change }
import ./values { Time, format_time }

const opening = """
  <?xml version="1.0" encoding="utf-8"?>
  <feed xmlns="http://www.w3.org/2005/Atom" xmlns:at="http://purl.org/atompub/tombstones/1.0">

  """

// The changes are oldest first, and the page shows the newest first. `previous` is the newest
// archive page.
pub fn current_page(header: Header, updated: Time, changes: [Change], previous: FileName?) -> Text {
  var out = Text(opening)
  write_header(edit out, header, updated)
  write_link(edit out, "self", "{header.folder}{header.file_name}")
  if previous is some(name) {
    write_link(edit out, "prev-archive", "{header.folder}{name}")
  }

  write_changes(edit out, changes)
  out.add("</feed>\n")
  out
}

// An archive page can never be mended, so its links are relative, and still work if the site moves.
// For the same reason it has no link to the next archive page, which doesn't exist yet.
pub fn archive_page(header: Header, name: Str, changes: [Change], previous: FileName?) -> Text {
  require not changes.is_empty()

  var out = Text(opening)
  write_header(edit out, header, changes[changes.size - 1].at)
  out.add("  <fh:archive xmlns:fh=\"http://purl.org/syndication/history/1.0\"/>\n")
  write_link(edit out, "self", name)
  write_link(edit out, "current", header.file_name)
  if previous is some(older) { write_link(edit out, "prev-archive", older) }
  write_changes(edit out, changes)
  out.add("</feed>\n")
  out
}

fn write_header(edit out: Text, header: Header, updated: Time) {
  out.add("  <id>{escape(header.id)}</id>\n")
  out.add("  <title>{escape(header.title)}</title>\n")
  if header.subtitle is some(subtitle) { out.add("  <subtitle>{escape(subtitle)}</subtitle>\n") }
  out.add("  <updated>{format_time(updated)}</updated>\n")
  out.add("  <author><name>{escape(header.author)}</name></author>\n")
  if header.link is some(link) { write_link(edit out, "alternate", link) }
}

fn write_link(edit out: Text, relation: Str, address: Str) {
  out.add("  <link rel={quote(relation)} href={quote(address)}/>\n")
}

fn write_changes(edit out: Text, changes: [Change]) {
  // Atom's schema has every other element come before the entries.
  for change in reverse changes {
    if change.content is none {
      out.add("  <at:deleted-entry ref={quote(change.id)} when={quote(format_time(change.at))}/>\n")
    }
  }

  for change in reverse changes {
    if change.content is some(content) { write_entry(edit out, change.id, change.at, content) }
  }
}

fn write_entry(edit out: Text, id: Str, updated: Time, content: Content) {
  out.add("  <entry>\n")
  out.add("    <id>{escape(id)}</id>\n")
  out.add("    <title>{escape(content.title)}</title>\n")
  out.add("    <published>{format_time(content.published)}</published>\n")
  out.add("    <updated>{format_time(updated)}</updated>\n")
  if content.link is some(link) {
    out.add("    <link rel=\"alternate\" href={quote(link)}/>\n")
  }

  for name in content.authors {
    out.add("    <author><name>{escape(name)}</name></author>\n")
  }

  for name in content.categories { out.add("    <category term={quote(name)}/>\n") }
  if content.summary is some(summary) { out.add("    <summary>{escape(summary)}</summary>\n") }
  write_body(edit out, content)
  out.add("  </entry>\n")
}

fn write_body(edit out: Text, content: Content) {
  body = content.body else {
    // Atom requires content of an entry that has no link.
    if content.link is none { out.add("    <content type=\"text\"/>\n") }
    return
  }

  out.add("    <content type={quote(body.kind.name)}")

  // Relative links in the body then lead where they do on the entry's own page.
  if body.kind is :html and content.link is some(link) { out.add(" xml:base={quote(link)}") }
  out.add(">{escape(body.text)}</content>\n")
}
