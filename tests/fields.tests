// Follows every field of an entry and of a feed from `publish` to the XML, and back.

import stablefeed { Entry, Feed, publish, rebuild }
import ./support/atom_parser { Seen, read_page }
import ./support/documents { current_of, sealed_of }
import ./support/site { in_subfolder, minute, news, post }
import ./support/spelling { spelled }

const awkward: List<Text> = [
  "<",
  ">",
  "&",
  "\"",
  "'",
  "&amp;",
  "&#0;",
  "]]>",
  "<!--",
  "</entry>",
  "\\",
  " ",
  "\t",
  "\n",
  "\u{85}\u{2028}",
  "雪🚢",
]

// Those of XML's special characters that a URI may have.
const awkward_in_uri: List<Text> = ["&", "&amp;", "&lt;", "'", "%3C", "é"]

type Pieces = List<u8> where it.size <= 4

// Each text begins with its field's name, so that two fields can't be swapped unnoticed.
fn text(field: Str, pieces: [u8]) -> Text { field + spelled(pieces, awkward) }

fn uri(field: Str, pieces: [u8]) -> Text {
  "https://example.com/{field}{spelled(pieces, awkward_in_uri)}"
}

data Draft {
  id: Pieces,
  title: Pieces,
  published: i32,
  link: Pieces?,
  summary: Pieces?,
  body: Pieces?,
  is_html: Bool,
  authors: List<Pieces>,
  categories: List<Pieces>,
}

fn Draft.entry(self) -> Entry {
  Entry {
    id: uri("id", @id),
    title: text("title", @title),
    published: Moment.from_seconds(@published),
    link: @link.map(pieces => uri("link", pieces)),
    summary: @summary.map(pieces => text("summary", pieces)),
    body: @body.map(pieces => body_of(text("body", pieces), @is_html)),
    authors: @authors.map(pieces => text("author", pieces)),
    categories: @categories.map(pieces => text("category", pieces)),
  }
}

fn body_of(source: Str, is_html: Bool) -> stablefeed.Body {
  if is_html { :html(source) } else { :text(source) }
}

data FeedDraft {
  id: Pieces,
  title: Pieces,
  author: Pieces,
  folder: Pieces,
  subtitle: Pieces?,
  link: Pieces?,
}

fn FeedDraft.feed(self) -> Feed {
  Feed {
    id: uri("feed", @id),
    title: text("name", @title),
    author: text("owner", @author),
    url: "{uri("folder", @folder)}/feed.xml",
    subtitle: @subtitle.map(pieces => text("subtitle", pieces)),
    link: @link.map(pieces => uri("site", pieces)),
  }
}

fn without_ends(given: Str) -> Text {
  var rest = given
  while rest.bytes.first() is some(' ' | '\t' | '\n' | '\r') { rest = rest[1..] }
  while rest.bytes.last() is some(' ' | '\t' | '\n' | '\r') { rest = rest[..rest.size - 1] }
  rest
}

// An entry as README.md says that it's tidied.
fn tidied(entry: Entry) -> Entry {
  Entry {
    ..entry,
    title: without_ends(entry.title),
    authors: entry.authors.map(name => without_ends(name)),
    categories: Set.of(entry.categories.map(name => without_ends(name))).keys().sorted(),
  }
}

// An entry as NOTES.md says that readers get it.
fn as_published(entry: Entry) -> Entry {
  Entry {
    ..tidied(entry),
    body: if entry.body is none and entry.link is none { :text("") } else { entry.body },
  }
}

// Publishes an entry, seals it and removes it, and reads it back at each stage.
fn follow(feed: Feed, entry: Entry) {
  version = Seen { updated: min(entry.published, minute(10)), entry: as_published(entry) }

  first = publish(feed, [entry], none, minute(10))
  current = read_page(first.documents[0].xml)
  expect current.feed == feed and current.updated == minute(10)
  expect current.items == Map.of_pairs([(entry.id, version)])

  // This page is written from what was saved in the record.
  sealing = Feed { ..feed, page_size: 1, hold_seconds: 0 }
  second = publish(sealing, [entry, post(1)], first.record, minute(20))
  name = second.documents[0].name
  sealed = read_page(second.documents[0].xml)
  expect sealed.feed == Feed { ..feed, url: name } and sealed.updated == version.updated
  expect sealed.items == current.items

  third = publish(feed, [post(1)], second.record, minute(30))
  last = read_page(third.documents[1].xml)
  expect last.items[entry.id] == Seen { updated: minute(30), entry: none }
  expect last.links["prev-archive"] == feed.url.trim_suffix("feed.xml") + name

  kept = tidied(entry)
  for run in [first, second, third] {
    rebuilt = rebuild(current_of(run), sealed_of(run))
    expect rebuilt.record == run.record and rebuilt.entries.has(kept) == run.removed.is_empty()
  }
}

test "every field reads back as it was given, once it's trimmed" (feed: FeedDraft, draft: Draft) {
  follow(feed.feed(), draft.entry())
}

test "each awkward text reads back from every field" {
  pieces: Pieces = [u8(each(0..awkward.size))]
  feed = FeedDraft {
    id: pieces,
    title: pieces,
    author: pieces,
    folder: pieces,
    subtitle: pieces,
    link: pieces,
  }

  draft = Draft {
    id: pieces,
    title: pieces,
    published: 900,
    link: pieces,
    summary: pieces,
    body: pieces,
    is_html: each(false, true),
    authors: [pieces, []],
    categories: [pieces, [], pieces],
  }

  follow(feed.feed(), draft.entry())
}

test "an empty text isn't taken for a missing one" {
  entry = Entry {
    ..post(2, ""),
    published: minute(2),
    summary: "",
    body: body_of("", each(false, true)),
  }

  follow(Feed { ..in_subfolder(news()), title: "", subtitle: "" }, entry)
}

test "any text is either refused or reads back, apart from trimming and line ends" (title: Text) {
  entries = [post(1, title)]
  if title.chars.any(c => Int(c) is 0..=8 | 0xb | 0xc | 0xe..=0x1f | 0xfffe | 0xffff) {
    expect publish(news(), entries, none, minute(10)) fails :invalid_entry(_, _)
  } else {
    page = read_page(publish(news(), entries, none, minute(10)).documents[0].xml)
    expect page.items["urn:1"].entry?.title
      == without_ends(title).replace("\r\n", "\n").replace("\r", "\n")
  }
}
