// This makes its record by hand, since no run writes an untrimmed version any more.

import json
import ../stablefeed { Document, Feed, Publication, publish, rebuild }
import ../tests/support/spelling { spelled }
import ./entry { checked_fields }
import ./feed { header_of }
import ./record { Record }
import ./values { Iri }

const pieces: List<Text> = [" ", "\t", "\n", "\r", "a", "b", "\u{a0}"]

type Picks = List<u8> where 1 <= it.size <= 4

// `is_blank` would count a no-break space too.
fn has_more_than_white_space(name: Str) -> Bool { name.bytes.any(byte => byte > ' ') }

data Draft { title: Picks, authors: List<Picks>, categories: List<Picks> }

test "any untrimmed version is rebuilt, and publishing it again changes nothing" (draft: Draft) {
  var given = Entry {
    id: "urn:post:1",
    title: spelled(draft.title, pieces),
    published: Moment.from_seconds(0),
    authors: draft.authors.map(picks => spelled(picks, pieces)),
    categories: draft.categories.map(picks => spelled(picks, pieces)),
  }

  // This is the record that an earlier version would have made.
  news = Feed { id: "urn:news", title: "News", author: "Ann", url: "https://example.com/feed.xml" }
  contents = Map.of_pairs([(Iri(given.id), checked_fields(given))])
  record = Record.first(header_of(news), contents, 60)
  page = Document { name: "feed.xml", xml: record.current_page(), is_sealed: false }
  before = Publication { record: json.encode(record), documents: [page], changed: [], removed: [] }

  rebuilt = rebuild(page.xml, Map())
  expect rebuilt.record == before.record

  given.authors.retain(name => has_more_than_white_space(name))
  given.categories.retain(name => has_more_than_white_space(name))
  expect publish(news, [given], before.record, Moment.from_seconds(120)) == before
  expect publish(news, rebuilt.entries, before.record, Moment.from_seconds(120)) == before
}
