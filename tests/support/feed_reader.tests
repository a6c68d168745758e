// A feed reader, written from RFC 5005 and RFC 6721. It sees only the documents, by their URLs.

import stablefeed { Entry, Feed, Publication }
import url
import ./atom_parser { Seen, read_page }

pub data Reader { entries: Map<Text, Seen> = Map(), archives: Set<Text> = Set() }

// Follows the links from the current page, as far as an archive page that it has read before.
pub fn Reader.catch_up(edit self, web: Map<Text, Text>, feed_url: Str) {
  var address = Text(feed_url)
  loop {
    page = read_page(web.get(address) else panic("a link leads to {address}, which is missing"))
    if page.is_archive == (address == feed_url) { panic("{address} is the wrong kind of page") }
    if url.resolve(address, page.links["self"]) != address { panic("{address} misnames itself") }
    for id, seen in page.items { @learn(id, seen) }

    link = page.links.get("prev-archive") else return
    address = url.resolve(address, link) else panic("{link} isn't a link")
    if @archives.has(address) { return }
    @archives.add(address)
  }
}

// The entries that it knows of, apart from those that were removed.
pub fn Reader.surviving(self) -> Map<Text, Entry> {
  Map.of(@entries.filter_map((_, seen) => seen.entry), entry => (entry.id, entry))
}

// The reader once it has caught up with a run's documents.
pub fn after_reading(take reader: Reader, feed: Feed, run: Publication) -> Reader {
  folder = feed.url.cut_last('/').0
  web = Map.of(run.documents, page => ("{folder}/{page.name}", page.xml))
  reader.catch_up(web, feed.url)
  reader
}

fn Reader.learn(edit self, id: Str, seen: Seen) {
  known = @entries.get(id) else seen
  if known.updated == seen.updated and known != seen { panic("two versions of {id} tie") }
  if known.updated <= seen.updated { @entries[id] = seen }
}
