// Tests of the file names that sealed pages get.

import stablefeed { Feed, publish }
import ./support/site { january, post, posts, without_hold }

test "after a record is lost, no different page takes a sealed page's name" {
  before = publish(without_hold(2), posts(7), none, january(10))
  after = publish(without_hold(2), [post(1, "Corrected")] + posts(7)[1..], none, january(20))
  expect after.documents[0].name != before.documents[0].name

  // This one has the same entries as before, but links to a different page.
  expect after.documents[1].name != before.documents[1].name
}

test "the current page can't take a sealed page's name" {
  first = publish(without_hold(2), posts(4), none, january(10))
  feed = Feed { ..without_hold(2), url: "https://example.com/{first.documents[0].name}" }
  expect publish(feed, posts(4), first.record, january(20)) fails :name_taken(_)
}

test "a feed whose file name is long can still save its sealed pages" {
  feed = Feed { ..without_hold(1), url: "https://example.com/{"a".repeat(230)}.xml" }
  documents = publish(feed, [post(1), post(2)], none, january(10)).documents
  expect documents.size == 2 and documents.all(document => document.name.size <= 255)
}

test "a sealed page is named after the feed for as long as there's room" {
  (size, start, end) = each((223, "aaaa", ".atom"), (224, "feed-archive-1-", ".xml"))
  feed = Feed { ..without_hold(1), url: "https://example.com/{"a".repeat(size)}.atom" }
  first = publish(feed, [post(1), post(2)], none, january(10))
  expect first.documents[0].name.starts_with(start) and first.documents[0].name.ends_with(end)
  expect publish(feed, [post(1), post(2)], first.record, january(20)).documents == first.documents
}
