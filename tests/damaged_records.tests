// Tests of which damage to a saved record is refused, and of what happens if it gets through.

import json
import stablefeed { Feed, Publication, publish }
import ./support/feed_reader { Reader, after_reading }
import ./support/first_version { kept, kept_feed, kept_post, repeat_run }
import ./support/site { january, minute, news, post, posts, with_hold, without_hold }

fn saved() -> Text { publish(news(), [post(1)], none, january(10)).record }

test "a record that's only been reformatted isn't damaged" {
  first = publish(with_hold(2), posts(5), none, january(6))
  sorted = json.sort_keys(first.record) else panic("a record is JSON")
  record =
    each(first.record + "\n", "\u{feff}" + first.record, json.pretty(sorted).replace("\n", "\r\n"))

  expect publish(with_hold(2), posts(5), record, january(7)) == Publication { ..first, changed: [] }
}

test "a record that's cut short is refused, and doesn't start the feed again" {
  record = saved()
  for size in 0..record.size {
    expect publish(news(), [], record[..size], january(20)) fails :damaged_record(_)
  }
}

test "a record that no run could have returned is refused" {
  before_post = january(1) - 1s
  record = each(
    "\{}",
    saved().replace("{january(10).seconds()}", "{before_post.seconds()}"),
    saved().replace(`"title":"Post 1"`, `"title":"\u0000"`),
    saved().replace(`"feed.xml"`, `"../feed.xml"`),
  )

  expect publish(news(), [], record, january(20)) fails :damaged_record(_)
}

test "a record is refused if readers would prefer an old version to its correction" {
  // The sealed version's time is 60, so this is a tie or worse.
  record = kept.replace(`"urn:post:1","at":1800`, `"urn:post:1","at":` + each("60", "59"))
  expect repeat_run(record) fails :damaged_record(
    "the last change to urn:post:1 doesn't have the latest time"
  )
}

test "a record is refused if readers would prefer an entry to its removal" {
  record = kept.replace(`"urn:post:2","at":1200`, `"urn:post:2","at":120`)
  expect repeat_run(record) fails :damaged_record(
    "the last change to urn:post:2 doesn't have the latest time"
  )
}

test "a record is refused if a correction is dated before a version that it replaced" {
  // The record has dropped the version of the 2nd, but a subscriber still has it.
  first = publish(news(), [post(1), post(2)], none, january(10)).record
  second = publish(news(), [post(1), post(2, "Corrected")], first, january(11)).record
  record = second.replace(`"at":` + "{january(11).seconds()}", `"at":6`)
  expect publish(news(), [], record, january(20)) fails :damaged_record(_)
}

test "a record is refused if a page would be dated before one of its entries" {
  record = kept.replace(`"urn:post:6","at":1800`, `"urn:post:6","at":1700`)
  expect repeat_run(record) fails :damaged_record(
    "a change to urn:post:6 is dated before the change that it follows"
  )
}

test "a record is refused if any character of its sealed pages is lost or changed" {
  start = kept.bytes.find_bytes(`"pages":`) else panic("the record has pages")
  replacement = each("", "7")
  for at in start..kept.size {
    if kept[at] >= 128 or kept[at..at + 1] == replacement { continue }
    expect repeat_run(kept[..at] + replacement + kept[at + 1..]) fails :damaged_record(_)
  }
}

test "a record is refused if a sealed page is renamed throughout" {
  expect repeat_run(kept.replace("-3-ecf7", "-3-0000")) fails :damaged_record(
    "feed-archive-3-00005178d3a9ae74.xml has been altered, or is out of its place"
  )
}

test "a record is refused if it lacks a page that another links to" {
  opening = `{"name":`
  var parts = kept.split_text(opening).list()
  parts.remove(each(1, 2))
  expect repeat_run(parts.join(opening)) fails :damaged_record(_)
}

test "text that imitates an archive page's label doesn't spoil a record" {
  page = repeat_run(kept).documents[0].xml
  feed = Feed { ..without_hold(1), title: page }
  entries = [post(1, page), post(2, page)]
  first = publish(feed, entries, none, january(10))
  expect publish(feed, entries, first.record, january(20)).documents == first.documents
}

test "a record whose pages don't fit its history is refused" {
  saved = publish(without_hold(2), posts(7), none, january(10)).record
  record = saved.replace(`"end":4`, each(`"end":8`, `"end":2`))
  expect publish(without_hold(2), posts(7), record, january(20)) fails :damaged_record(_)
}

test "a record is refused if a change would be on no page" {
  // The change at 7 is a correction, and the one at 8 is a new post.
  expect repeat_run(kept.replace(`"end":6`, each(`"end":7`, `"end":8`))) fails :damaged_record(_)

  // These have the same time as the one that's sealed, or else the same id.
  feed = without_hold(1)
  first = publish(feed, [post(1), post(2)], none, january(1)).record
  second = publish(news(), [post(1, "Corrected"), post(2)], first, january(20)).record
  record = each(first.replace(`"end":1`, `"end":2`), second.replace(`"end":1`, `"end":3`))
  expect publish(news(), [], record, january(30)) fails :damaged_record(_)
}

test "a record is refused if a sealed page comes from another record" {
  other = publish(kept_feed(), List.filled_by(6, i => kept_post(i + 1)), none, minute(10))
  opening = `{"name":`
  var parts = kept.split_text(opening).list()
  parts[1] = other.record.split_text(opening).list()[1]
  expect repeat_run(parts.join(opening)) fails :damaged_record(
    "feed-archive-2-6af80fa6f965dcda.xml has been altered, or is out of its place"
  )
}

test "if damage to the rest of a record is accepted, readers still get the right entries" {
  subscriber = after_reading(Reader {}, kept_feed(), repeat_run(kept))
  end = kept.bytes.find_bytes(`"pages":`) else panic("the record has pages")
  replacement = each("", "1", "7")
  for at in 0..end {
    if kept[at] >= 128 { continue }
    run = repeat_run(kept[..at] + replacement + kept[at + 1..]) catch problem {
      expect problem is :damaged_record(_) | :other_feed(_)
      continue
    }

    expect after_reading(Reader {}, kept_feed(), run).surviving() == subscriber.surviving()
    expect after_reading(subscriber, kept_feed(), run).surviving() == subscriber.surviving()
  }
}
