// Reads one Atom page back into the values that a site passed in. It panics at whatever RFC 4287
// forbids, and at an element that no field accounts for.

import stablefeed { Body, Entry, Feed }
import time
import ./xml_parser { Element }

// An entry's version or, with no entry, its removal.
pub data Seen { updated: Moment, entry: Entry? }

pub data Page {
  // Its url is the page's link to itself. A page gives no size or hold, so those are the defaults.
  feed: Feed,
  updated: Moment,
  is_archive: Bool,
  // Each link's address, by its relation.
  links: Map<Text, Text>,
  items: Map<Text, Seen>,
}

pub fn read_page(document: Str) -> Page {
  var root = xml_parser.parse(document) else panic("this isn't well formed: {document}")
  if root.name != "feed"
      or root.attributes.get("xmlns") != "http://www.w3.org/2005/Atom"
      or root.attributes.get("xmlns:at") != "http://purl.org/atompub/tombstones/1.0" {
    panic("this isn't an Atom feed")
  }

  links = take_links(edit root)
  feed = Feed {
    id: take_one(edit root, "id").text,
    title: plain_text(take_one(edit root, "title")),
    author: name_of(take_one(edit root, "author")),
    url: links["self"],
    subtitle: take_optional(edit root, "subtitle").map(plain_text),
    link: links.get("alternate"),
  }

  updated = moment_of(take_one(edit root, "updated").text)
  is_archive = take_optional(edit root, "fh:archive") is not none
  notices = take_all(edit root, "at:deleted-entry").map(read_notice)
  entries = take_all(edit root, "entry").map(element => read_entry(element))
  check_nothing_left(root)

  items = Map.of_pairs(notices + entries)
  if items.size != notices.size + entries.size { panic("an id is on one page twice") }
  if items.any((_, seen) => seen.updated > updated) { panic("a page is older than its entry") }
  Page { feed, updated, is_archive, links, items }
}

fn read_notice(element: Element) -> (Text, Seen) {
  (element.attributes["ref"], Seen { updated: moment_of(element.attributes["when"]), entry: none })
}

fn read_entry(take element: Element) -> (Text, Seen) {
  link: Text? = take_links(edit element).get("alternate")
  content = take_optional(edit element, "content")
  if link is none and content is none { panic("an entry needs a link or content") }

  entry = Entry {
    id: take_one(edit element, "id").text,
    title: plain_text(take_one(edit element, "title")),
    published: moment_of(take_one(edit element, "published").text),
    link,
    summary: take_optional(edit element, "summary").map(plain_text),
    body: content.map(found => body_of(found, link)),
    authors: take_all(edit element, "author").map(author => name_of(author)),
    categories: take_all(edit element, "category").map(category => category.attributes["term"]),
  }

  updated = moment_of(take_one(edit element, "updated").text)
  check_nothing_left(element)
  (entry.id, Seen { updated, entry })
}

fn body_of(content: Element, link: Text?) -> Body {
  if content.attributes.get("type") != "html" { return :text(plain_text(content)) }
  if content.attributes.get("xml:base") != link { panic("HTML isn't based on its entry's link") }
  check_nothing_left(content)
  :html(content.text)
}

fn plain_text(element: Element) -> Text {
  if (element.attributes.get("type") else "text") != "text" { panic("{element.name} isn't text") }
  check_nothing_left(element)
  element.text
}

fn name_of(take author: Element) -> Text { plain_text(take_one(edit author, "name")) }

fn moment_of(text: Str) -> Moment { time.parse(text) else panic("{text} isn't a time") }

fn take_links(edit parent: Element) -> Map<Text, Text> {
  elements = take_all(edit parent, "link")
  links = Map.of(elements, link => (link.attributes["rel"], link.attributes["href"]))
  if links.size != elements.size { panic("two links have one relation") }
  links
}

fn take_all(edit parent: Element, name: Str) -> List<Element> {
  found = parent.children.filter(child => child.name == name)
  parent.children.retain(child => child.name != name)
  found
}

fn take_optional(edit parent: Element, name: Str) -> Element? {
  found = take_all(edit parent, name)
  if found.size > 1 { panic("{parent.name} has more than one {name}") }
  found.first()
}

fn take_one(edit parent: Element, name: Str) -> Element {
  take_optional(edit parent, name) else panic("{parent.name} has no {name}")
}

fn check_nothing_left(element: Element) {
  if element.children.first() is some(child) { panic("{element.name} has a stray {child.name}") }
}
