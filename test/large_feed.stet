// Follows the links of a feed with 50,000 entries of 2 KB, and rebuilds it. Work that grew with the
// square of the number of pages, or of one page's size, would take many minutes.

import stablefeed { Entry, Feed, PageSize }

fn main() {
  html = "<p>Fuel &amp; water are <em>back</em> at the quay in Zürich.</p>".repeat(32)
  entries = List.filled_by(50_000, i => Entry {
    id: "urn:post:{i}",
    title: "Post {i}",
    published: Moment.from_seconds(50_000 - i),
    body: :html(html),
  })

  check_rebuilding(entries, 1)
  check_rebuilding(entries, 50_000)
}

fn check_rebuilding(entries: [Entry], page_size: PageSize) {
  url = "https://example.com/feed.xml"
  feed = Feed { id: "urn:news", title: "News", author: "Ann", url, page_size }
  run = stablefeed.publish(feed, entries, none, Clock.now())
  web = Map.of(run.documents, document => (document.name, document.xml))

  start = Clock.monotonic()
  var sealed = Map<Text, Text>(), next = stablefeed.next_to_fetch(none, web["feed.xml"])
  while next is some(name) {
    sealed[name] = web[name]
    next = stablefeed.next_to_fetch(name, web[name])
  }

  rebuilt = stablefeed.rebuild(web["feed.xml"], sealed)
  elapsed = Clock.monotonic() - start
  if rebuilt.record != run.record { panic("the rebuilt record isn't the run's") }
  if rebuilt.entries != entries { panic("the rebuilt entries aren't the site's") }
  if elapsed > 1m { panic("rebuilding took {elapsed}") }
}
