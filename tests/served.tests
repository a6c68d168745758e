// A site's first two runs, and ways to tamper with the pages that it serves.

import codec
import sha256
import stablefeed { Document, Entry, Feed, Publication, publish }
import ./sample { january, post, without_hold }

pub fn site() -> Feed {
  Feed { ..without_hold(2), url: "https://example.com/feed.xml" }
}

// Stories 1 to 5 came out on those days of January, and each later one on the day after its number.
pub fn story(number: Int, title: Str = "Story") -> Entry {
  day = if number <= 5 { number } else { number + 1 }
  Entry { ..post(number, "{title} {number}"), published: january(day) }
}

// Its pages have "2 1 | 5 4 3".
pub fn run_a() -> Publication {
  publish(site(), List.filled_by(5, i => story(i + 1)), none, january(6))
}

pub fn entries_b() -> List<Entry> {
  [story(6), story(1, "Retitled"), story(5), story(4), story(3)]
}

// Its pages have "2 1 | 4 3 | -2 5 | 6 1".
pub fn run_b() -> Publication { publish(site(), entries_b(), run_a().record, january(10)) }

pub fn current_of(run: Publication) -> Text { run.documents[run.documents.size - 1].xml }

pub fn sealed_of(run: Publication) -> Map<Text, Text> {
  Map.of(run.documents.filter(page => page.is_sealed), page => (page.name, page.xml))
}

// Edits a sealed page, and gives it a name with the right hash, as a hostile server could. `start`
// is the part of that name before the hash.
pub fn forged(page: Document, start: Str, part: Str, replacement: Str) -> Document {
  xml = page.xml.replace(part, replacement)
  hash = codec.hex(sha256.sha256(xml.replace(page.name, ""))[..8])
  name = "{start}-{hash}.xml"
  Document { name, xml: xml.replace(page.name, name), is_sealed: true }
}
