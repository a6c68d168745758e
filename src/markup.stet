// What each page has to be, for the claims of atom.stet. Nothing here is built. A site's text only
// reaches a page by way of `escaped` or `escaped_value`.

part proofs/markup

import ./entry { Content }
import ./escaping { escaped, escaped_value }
import ./feed { FileName, Header }
import ./history { Change }
import ./values { Time, XmlText, time_text }

pub spec fn current_page(
  header: Header,
  updated: Time,
  changes: [Change],
  previous: FileName?,
) -> [u8] {
  opening(header, updated)
    + link("  ", "self", header.folder + header.file_name)
    + (if previous is some(name) { link("  ", "prev-archive", header.folder + name) } else { [] })
    + closing(changes)
}

pub spec fn archive_page(
  header: Header,
  name: [u8],
  changes: [Change],
  previous: FileName?,
) -> [u8] {
  opening(header, changes.last()?.at else 0)
    + archive_label(name)
    + archive_links(header, previous)
    + closing(changes)
}

// Says that a page is an archive, and which one.
pub spec fn archive_label(name: [u8]) -> [u8] {
  line("  ", empty("fh:archive", ` xmlns:fh="http://purl.org/syndication/history/1.0"`))
    + link("  ", "self", name)
}

pub spec fn archive_links(header: Header, previous: FileName?) -> [u8] {
  link("  ", "current", header.file_name)
    + (if previous is some(older) { link("  ", "prev-archive", older) } else { [] })
}

pub spec fn opening(header: Header, updated: Time) -> [u8] {
  prolog() + description(header, updated)
}

spec fn prolog() -> [u8] {
  line("", `<?xml version="1.0" encoding="utf-8"?>`)
    + `<feed xmlns="http://www.w3.org/2005/Atom"`
    + line("", ` xmlns:at="http://purl.org/atompub/tombstones/1.0">`)
}

pub spec fn closing(changes: [Change]) -> [u8] { items(changes) + line("", "</feed>") }

pub spec fn description(header: Header, updated: Time) -> [u8] {
  line("  ", element("id", header.id))
    + line("  ", element("title", header.title))
    + (if header.subtitle is some(text) { line("  ", element("subtitle", text)) } else { [] })
    + line("  ", date("updated", updated))
    + author("  ", header.author)
    + (if header.link is some(address) { link("  ", "alternate", address) } else { [] })
}

// Each change is there once: the removals and then the entries, both from the newest.
pub spec fn items(changes: [Change]) -> [u8] { notices(changes) + versions(changes) }

pub spec fn notices(changes: [Change]) -> [u8] {
  oldest = changes.first() else return []
  notices(changes[1..]) + notice(oldest)
}

pub spec fn versions(changes: [Change]) -> [u8] {
  oldest = changes.first() else return []
  versions(changes[1..]) + version(oldest)
}

pub spec fn item(change: Change) -> [u8] {
  if change.content is none { notice(change) } else { version(change) }
}

pub spec fn notice(change: Change) -> [u8] {
  if change.content is not none { return [] }
  attributes = attribute("ref", change.id) + attribute("when", time_text(change.at))
  line("  ", empty("at:deleted-entry", attributes))
}

pub spec fn version(change: Change) -> [u8] {
  if change.content is some(content) { entry(change.id, change.at, content) } else { [] }
}

pub spec fn entry(id: [u8], updated: Time, content: Content) -> [u8] {
  line("  ", "<entry>")
    + line("    ", element("id", id))
    + line("    ", element("title", content.title))
    + line("    ", date("published", content.published))
    + line("    ", date("updated", updated))
    + (if content.link is some(address) { link("    ", "alternate", address) } else { [] })
    + authors(content.authors)
    + categories(content.categories)
    + (if content.summary is some(text) { line("    ", element("summary", text)) } else { [] })
    + body(content)
    + line("  ", "</entry>")
}

pub spec fn authors(names: [XmlText]) -> [u8] {
  opaque
  names.flat_map(name => author("    ", name))
}

pub spec fn categories(names: [XmlText]) -> [u8] {
  opaque
  names.flat_map(name => line("    ", empty("category", attribute("term", name))))
}

pub spec fn body(content: Content) -> [u8] {
  opaque
  given = content.body else {
    if content.link is not none { return [] }
    return line("    ", empty("content", ` type="text"`))
  }

  base = if content.link is some(address) { attribute("xml:base", address) } else { [] }
  attributes = match given.kind {
    :text => ` type="text"`.bytes
    :html => ` type="html"`.bytes + base
  }

  line("    ", "<content" + attributes + ">" + escaped(given.text) + "</content>")
}

pub spec fn link(indent: [u8], relation: [u8], address: [u8]) -> [u8] {
  line(indent, empty("link", attribute("rel", relation) + attribute("href", address)))
}

spec fn author(indent: [u8], name: [u8]) -> [u8] {
  line(indent, "<author>" + element("name", name) + "</author>")
}

spec fn element(name: [u8], text: [u8]) -> [u8] {
  "<" + name + ">" + escaped(text) + "</" + name + ">"
}

spec fn date(name: [u8], at: Time) -> [u8] { "<" + name + ">" + time_text(at) + "</" + name + ">" }

spec fn empty(name: [u8], attributes: [u8]) -> [u8] { "<" + name + attributes + "/>" }

spec fn attribute(name: [u8], value: [u8]) -> [u8] {
  " " + name + `="` + escaped_value(value) + `"`
}

spec fn line(indent: [u8], markup: [u8]) -> [u8] { indent + markup + "\n" }

// A page has this change's entry or notice, and is dated by it.
pub spec fn has_newest(xml: [u8], change: Change) -> Bool {
  has_part(xml, date("updated", change.at)) and has_part(xml, mention(change))
}

pub spec fn mention(change: Change) -> [u8] {
  if change.content is none {
    attribute("ref", change.id)
  } else {
    "    " + element("id", change.id)
  }
}

// An archive page links to the one before it, if there is one.
pub spec fn links_back(xml: [u8], previous: FileName?) -> Bool {
  if previous is some(name) { has_part(xml, link("  ", "prev-archive", name)) } else { true }
}

pub spec fn has_part(xml: [u8], sought: [u8]) -> Bool {
  opaque
  xml.contains(sought)
}
