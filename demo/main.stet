// A program that uses the package. Run in a site's folder, it publishes the posts in posts.json as
// a feed in public/, and keeps its record in feed-record.json. If that's lost, it carries on from
// the pages in public/.

import io
import json { Json }
import stablefeed { Entry, Feed }

data Post is Json { number: Int, date: Moment, title: Text, html: Text, tags: List<Text> = [] }

fn main() {
  feed = Feed {
    id: "tag:example.com,2027:news",
    title: "Harbor News",
    author: "The Harbor Office",
    url: "https://example.com/feed.xml",
    page_size: 2,  // This is tiny, so that a few posts fill an archive page.
  }

  posts = json.decode_strict<List<Post>>(io.read("posts.json"))
  previous = previous_record(feed.url)
  publication = stablefeed.publish(feed, posts.map(entry_of), previous, Clock.now())

  // The record goes first, so that readers never see anything that the next run doesn't know of.
  io.save("feed-record.json", publication.record)
  io.make_folders("public")
  for document in publication.documents {
    path: Path = "public/{document.name}"

    // A page that's skipped may have been left by a crash, with its name not yet on the disk.
    if not document.is_sealed { io.sync_parent(path) }
    if not (document.is_sealed and is_saved(path, document.xml)) { io.save(path, document.xml) }
  }

  Console.print("{publication.changed.size} added or edited, {publication.removed.size} removed")
}

// This compares bytes, since a damaged file may not be text.
fn is_saved(path: Path, xml: Str) -> Bool { io.exists(path) and io.read(path) == xml.bytes }

// Returns none only if there's neither a record nor a current page.
fn previous_record(feed_url: Str) -> Text? {
  if read_if_there("feed-record.json") is some(record) { return record }

  file_name = feed_url.cut_last('/').1 else panic("a URL has a slash")
  current = try read_if_there("public/{file_name}")
  var sealed = Map<Text, Text>(), next = stablefeed.next_to_fetch(none, current)
  while next is some(name) {
    xml = read_if_there("public/{name}") else break  // `rebuild` then names it as missing.
    sealed[name] = xml
    next = stablefeed.next_to_fetch(name, xml)
  }

  stablefeed.rebuild(current, sealed).record
}

fn read_if_there(path: Path) -> Text? {
  if io.exists(path) { io.read_text(path) } else { none }
}

fn entry_of(post: Post) -> Entry {
  Entry {
    // The id comes from something that no edit changes.
    id: "tag:example.com,2027:news/{post.number}",
    title: post.title,
    published: post.date,
    link: "https://example.com/news/{post.number}/",
    body: :html(post.html),
    categories: post.tags,
  }
}
