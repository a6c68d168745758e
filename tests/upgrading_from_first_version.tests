// Tests of a feed that the first version of this package published.

import stablefeed { Entry, Feed, publish, rebuild }
import ./support/documents { current_of, sealed_of }
import ./support/first_version { kept, kept_entries, kept_feed, kept_post, repeat_run }
import ./support/site { minute, news }

test "a record that an earlier version saved is still read" {
  run = repeat_run(kept)
  expect run.record == kept and run.changed.is_empty() and run.removed.is_empty()
  expect run.documents.map(document => document.name) == [
    "atom-archive-1-a9ca88e70407bd2e",
    "feed-archive-2-6af80fa6f965dcda.xml",
    "feed-archive-3-ecf75178d3a9ae74.xml",
    "feed.xml",
  ]
}

test "a record that an earlier version saved is rebuilt from its pages" {
  run = repeat_run(kept)
  expect rebuild(current_of(run), sealed_of(run)).record == kept
}

test "a hold changes nothing that an earlier version saved" {
  feed = Feed { ..kept_feed(), hold_seconds: news().hold_seconds }
  expect publish(feed, kept_entries(), kept, minute(40)) == repeat_run(kept)
}

test "with a hold of 0, runs return the bytes that an earlier version did" {
  feed = kept_feed()
  earlier = Feed {
    ..feed,
    title: "Q&A",
    url: "https://example.org/atom",
    subtitle: "Old",
    link: "https://example.org/",
  }

  full = kept_entries()[1]
  first = publish(earlier, [kept_post(1), kept_post(2), full, kept_post(4)], none, minute(10))
  second = publish(feed, [kept_post(1), full, kept_post(4), kept_post(5)], first.record, minute(20))
  expect publish(feed, kept_entries(), second.record, minute(30)).record == kept
}

test "a record is still read if an id isn't strictly a URI" {
  // Earlier versions accepted these, so a stricter Iri would take their records for damaged ones.
  id = "urn:post:6" + each("|", "^", "\{}", "[1]", "?a=%", "#a#b", "\u{85}", "\u{fffd}")
  record = kept.replace(`"urn:post:6"`, "\"{id}\"")
  entries = kept_entries()[..4] + [Entry { ..kept_post(6), id }]
  expect publish(kept_feed(), entries, record, minute(40)).record == record
}
