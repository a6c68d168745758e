// Tests of how long a change is held on the current page.

import stablefeed { Entry, Feed, Publication, publish }
import ./support/atom_parser { read_page }
import ./support/documents { layout, numbers_on }
import ./support/site { january, news, post, posts, with_hold, without_hold }

// These are published a minute apart, from a minute past midnight.
fn batch(first: Int, last: Int, day: Int) -> List<Entry> {
  List.filled_by(last - first + 1, i => dated(first + i, january(day) + 1m * (i + 1)))
}

fn dated(number: Int, published: Moment) -> Entry { Entry { ..post(number), published } }

fn down(high: Int, low: Int) -> Text { List.filled_by(high - low + 1, i => "{high - i}").join(" ") }

fn sealed_pages(run: Publication) -> Int { run.documents.count(document => document.is_sealed) }

test "a large run keeps its removal notice on the current page" {
  first = publish(news(), batch(1, 49, 1), none, january(10))
  entries = batch(1, 48, 1) + batch(50, 75, 2)
  expect layout(publish(news(), entries, first.record, january(12)))
    == "{down(25, 1)} | -49 {down(75, 50)} {down(48, 26)}"
  expect layout(publish(Feed { ..news(), hold_seconds: 0 }, entries, first.record, january(12)))
    == "{down(25, 1)} | -49 50 {down(48, 26)} | {down(75, 51)}"
}

test "retagging old posts doesn't push a new one off the current page" {
  var entries = batch(1, 300, 1)
  first = publish(news(), entries, none, january(10))
  expect sealed_pages(first) == 11

  entries.push(dated(301, january(12)))
  second = publish(news(), entries, first.record, january(12))
  for edit entry in entries[..60] { entry.categories = ["harbor"] }
  third = publish(news(), entries, second.record, january(12) + 1m)
  expect sealed_pages(third) == 12 and numbers_on(third.documents[12]) == "{down(60, 1)} 301"
}

fn retitled() -> List<Entry> { List.filled_by(4, i => post(i + 1, "Retitled")) }

fn short_page() -> Publication { publish(with_hold(2), posts(5), none, january(6)) }

// All five items on its current page are dated at midnight on the 10th.
fn long_page() -> Publication {
  publish(with_hold(2), retitled(), short_page().record, january(10))
}

test "the current page grows while its oldest items are fresh" {
  expect layout(short_page()) == "2 1 | 5 4 3"
  expect layout(long_page()) == "2 1 | -5 4 3 2 1"
}

test "a long page stays through a later run that changes nothing" {
  expect publish(with_hold(2), retitled(), long_page().record, january(20))
    == Publication { ..long_page(), changed: [], removed: [] }
}

test "a change is fresh until exactly the end of its hold" {
  entries = retitled() + [dated(6, january(10) + 12h)]
  expect layout(publish(with_hold(2), entries, long_page().record, january(11) - 1s))
    == "2 1 | -5 6 4 3 2 1"
  expect layout(publish(with_hold(2), entries, long_page().record, january(11)))
    == "2 1 | -5 1 | 3 2 | 6 4"
}

test "a hold of 0 shortens a long page at once, and raising it again unseals nothing" {
  feed = without_hold(2)
  run = publish(feed, retitled(), long_page().record, january(10) + 1m)
  expect layout(run) == "2 1 | -5 1 | 4 3 2"
  expect run.changed.is_empty() and run.removed.is_empty()
  expect read_page(run.documents[2].xml).updated == january(10)
  expect publish(with_hold(2), retitled(), run.record, january(10) + 2m) == run
}

test "at the ceiling the oldest items are sealed, however long the hold" {
  feed = Feed { ..news(), page_size: 1, hold_seconds: each(86_400, Int.max_value()) }
  noon = january(1) + 12h
  expect layout(publish(feed, batch(1, 19, 1), none, noon)) == down(19, 1)
  expect layout(publish(feed, batch(1, 22, 1), none, noon)) == "1 | 2 | 3 | {down(22, 4)}"
}

test "a new description moves the feed's time, and so can end a hold" {
  run = publish(
    Feed { ..with_hold(2), title: "Latest" },
    retitled(),
    long_page().record,
    january(11),
  )
  expect layout(run) == "2 1 | -5 1 | 4 3 2"
}

test "a clock that leaps ahead ends every hold, and later changes stay fresh up to the ceiling" {
  feed = with_hold(1)
  var run = publish(feed, batch(1, 2, 1), none, january(1) + 1h)
  expect layout(run) == "2 1"

  run = publish(feed, batch(1, 3, 1), run.record, january(1) + 24h * 365_000)
  expect layout(run) == "1 | 2 | 3"

  for day in 4..=23 {
    run = publish(feed, batch(1, day, 1), run.record, january(day))
  }

  expect layout(run) == "1 | 2 | 3 | 4 | {down(23, 5)}"
}
