// Tests of a record that a site has kept, whole and damaged.

import stablefeed { Entry, Feed, Publication, publish }
import ./sample { minute, news, post }

// The first version of this package wrote this record, so don't write it afresh. It has three runs:
// at minute 10 posts 1 to 4, under another title and URL; at minute 20 post 5, and the removal of
// post 2; and at minute 30 post 6, and a correction to post 1.
const kept_bytes: [u8] = embed "golden/record.json"
const kept: Text = kept_bytes.utf8_lossy()

// Repeats the last of those runs.
fn repeat_run(record: Str) -> Publication {
  full = Entry {
    ..post(3),
    link: "https://example.com/3?a&b",
    summary: "Zürich",
    body: :html(`<p>"Hi"</p>`),
    authors: ["Bo"],
    categories: ["a", "b"],
  }

  entries = [post(1, "Corrected"), full, post(4), post(5), post(6)]
  publish(Feed { ..news(), page_size: 2 }, entries, record, minute(40))
}

test "a record that an earlier version saved is still read" {
  run = repeat_run(kept)
  expect run.record == kept and run.changed.is_empty() and run.removed.is_empty()
  expect run.documents.map(document => document.name) == [
    "atom-archive-1-a9ca88e70407bd2e",
    "feed-archive-2-6af80fa6f965dcda.xml",
    "feed-archive-3-ecf75178d3a9ae74.xml",
    "feed.xml",
  ]
}

test "a record is refused if readers would prefer an old version to its correction" {
  // The sealed version's time is 60, so this is a tie or worse.
  record = kept.replace(`"urn:post:1","at":1800`, `"urn:post:1","at":` + each("60", "59"))
  expect repeat_run(record) fails :damaged_record(
    "the last change to urn:post:1 doesn't have the latest time"
  )
}

test "a record is refused if readers would prefer an entry to its removal" {
  record = kept.replace(`"urn:post:2","at":1200`, `"urn:post:2","at":120`)
  expect repeat_run(record) fails :damaged_record(
    "the last change to urn:post:2 doesn't have the latest time"
  )
}
