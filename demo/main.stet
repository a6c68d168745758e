// A program that uses the package. Run in a site's folder, it publishes the posts in posts.json as
// a feed in public/, and keeps its record in feed-record.json.

import io
import json { Json }
import stablefeed { Entry, Feed }

data Post is Json { number: Int, date: Moment, title: Text, html: Text, tags: List<Text> = [] }

fn main() {
  feed = Feed {
    id: "tag:example.com,2027:news",
    title: "Harbor News",
    author: "The Harbor Office",
    url: "https://example.com/feed.xml",
    page_size: 2,  // This is tiny, so that a few posts fill an archive page.
  }

  posts = json.decode_strict<List<Post>>(io.read("posts.json"))
  previous = if io.exists("feed-record.json") { io.read_text("feed-record.json") } else { none }
  publication = stablefeed.publish(feed, posts.map(entry_of), previous, Clock.now())

  // The record goes first, so that readers never see anything that the next run doesn't know of.
  io.save("feed-record.json", publication.record)
  io.make_folders("public")
  for document in publication.documents {
    path: Path = "public/{document.name}"

    // A page that's skipped may have been left by a crash, with its name not yet on the disk.
    if not document.is_sealed { io.sync_parent(path) }
    if not (document.is_sealed and io.exists(path)) { io.save(path, document.xml) }
  }

  Console.print("{publication.changed.size} added or edited, {publication.removed.size} removed")
}

fn entry_of(post: Post) -> Entry {
  Entry {
    // The id comes from something that no edit changes.
    id: "tag:example.com,2027:news/{post.number}",
    title: post.title,
    published: post.date,
    link: "https://example.com/news/{post.number}/",
    body: :html(post.html),
    categories: post.tags,
  }
}
