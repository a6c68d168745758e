// A feed reader, written from RFC 5005 and RFC 6721. It sees only the documents, by their URLs.

import url

// An entry's version or, with no title, its removal. The times are all of one width, so they
// compare as text.
pub data Seen { updated: Text, title: Text? }

pub data Reader { entries: Map<Text, Seen> = Map(), archives: Set<Text> = Set() }

// Follows the links from the current page, as far as an archive page that it has read before.
pub fn Reader.catch_up(edit self, web: Map<Text, Text>, feed_url: Str) {
  var address = Text(feed_url)
  loop {
    xml = web.get(address) else panic("a link leads to {address}, which is missing")
    @read_page(xml)
    link = between(xml, `rel="prev-archive" href="`, `"`) else return
    address = url.resolve(address, link) else panic("{link} isn't a link")
    if @archives.has(address) { return }
    @archives.add(address)
  }
}

pub fn Reader.titles(self) -> Map<Text, Text> {
  var titles = Map<Text, Text>()
  for id, seen in @entries {
    if seen.title is some(title) { titles[id] = title }
  }

  titles
}

fn Reader.read_page(edit self, xml: Str) {
  var ids = Set<Text>()
  for (id, seen) in items_on(xml) {
    if ids.has(id) { panic("{id} is on one page twice") }
    ids.add(id)

    known = @entries.get(id) else seen
    if known.updated == seen.updated and known != seen { panic("two versions of {id} tie") }
    if known.updated <= seen.updated { @entries[id] = seen }
  }
}

fn items_on(xml: Str) -> List<(Text, Seen)> {
  var items = List<(Text, Seen)>()
  for notice in parts_after(xml, "<at:deleted-entry") {
    items.push(
      (field(notice, `ref="`, `"`), Seen { updated: field(notice, `when="`, `"`), title: none })
    )
  }

  for entry in parts_after(xml, "<entry>") {
    seen = Seen { updated: field(entry, "<updated>", "<"), title: field(entry, "<title>", "<") }
    items.push((field(entry, "<id>", "<"), seen))
  }

  items
}

fn parts_after(text: Str, mark: Str) -> List<Text> {
  text.split_text(mark).map(part => Text(part))[1..]
}

fn field(text: Str, start: Str, end: Str) -> Text {
  between(text, start, end) else panic("no {start}")
}

fn between(text: Str, start: Str, end: Str) -> Text? {
  (try text.cut_text(start).1).cut_text(end).0
}
