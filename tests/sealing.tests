// Tests of which items are sealed and when, by the page size, the hold and the ceiling.

import stablefeed { Entry, Feed, Publication, publish }
import ./support/atom_parser { Seen, read_page }
import ./support/documents { layout, numbers_on }
import ./support/site { dated, january, news, post, posts, with_hold, without_hold }

fn first_run(count: Size) -> Publication {
  publish(without_hold(2), posts(count), none, january(10))
}

fn short_page() -> Publication { publish(with_hold(2), posts(5), none, january(6)) }

fn retitled() -> List<Entry> { List.filled_by(4, i => post(i + 1, "Retitled")) }

// All five items on its current page are dated at midnight on the 10th.
fn long_page() -> Publication {
  publish(with_hold(2), retitled(), short_page().record, january(10))
}

// These are published a minute apart, from a minute past midnight.
fn batch(first: Int, last: Int, day: Int) -> List<Entry> {
  List.filled_by(last - first + 1, i => dated(first + i, january(day) + 1m * (i + 1)))
}

fn down(high: Int, low: Int) -> Text { List.filled_by(high - low + 1, i => "{high - i}").join(" ") }

fn sealed_pages(run: Publication) -> Int { run.documents.count(document => document.is_sealed) }

test "a first run seals the two oldest entries, and links to them" {
  [sealed, current] = short_page().documents else panic("there should be two documents")
  expect sealed.is_sealed and numbers_on(sealed) == "2 1"
  expect not current.is_sealed and numbers_on(current) == "5 4 3"
  expect read_page(current.xml).links["prev-archive"] == "https://example.com/{sealed.name}"
}

test "a correction and a removal go on the current page, and the sealed page stays" {
  first = short_page()
  entries = [post(1, "Corrected"), post(3), post(4), post(5)]
  run = publish(with_hold(2), entries, first.record, january(7))
  expect run.changed == [post(1).id] and run.removed == [post(2).id]

  [oldest, newer, current] = run.documents else panic("there should be three documents")
  expect oldest == first.documents[0]
  expect newer.is_sealed and numbers_on(newer) == "4 3"
  expect not current.is_sealed and numbers_on(current) == "-2 1 5"

  items = read_page(current.xml).items
  expect items[post(2).id] == Seen { updated: january(7), entry: none }
  expect items[post(1).id].updated == january(7) and items[post(1).id].entry?.title == "Corrected"
  expect items[post(5).id].updated == january(5)
}

test "older entries are sealed once that leaves a full current page" {
  expect layout(first_run(0)) == ""
  expect layout(first_run(3)) == "3 2 1"
  expect layout(first_run(4)) == "2 1 | 4 3"
  expect layout(first_run(7)) == "2 1 | 4 3 | 7 6 5"
  expect first_run(7).documents.map(document => document.is_sealed) == [true, true, false]
}

test "a correction to a sealed entry goes on the current page" {
  first = first_run(4)
  run = publish(without_hold(2), [post(1, "Corrected")] + posts(4)[1..], first.record, january(20))
  expect layout(run) == "2 1 | 1 4 3" and run.documents[0] == first.documents[0]
}

test "a removal notice is sealed in its turn" {
  gone = publish(without_hold(2), posts(4)[1..], first_run(4).record, january(20))
  expect layout(gone) == "2 1 | -1 4 3"
  expect layout(publish(without_hold(2), posts(7)[1..], gone.record, january(30)))
    == "2 1 | 4 3 | -1 5 | 7 6"
}

test "sealed pages outlast a new title, address and page size" {
  first = first_run(7)
  moved = Feed { ..without_hold(1), title: "Latest", url: "https://example.org/all.atom" }
  run = publish(moved, posts(7), first.record, january(20))
  expect layout(run) == "2 1 | 4 3 | 5 | 6 | 7" and run.documents[..2] == first.documents[..2]
  expect run.documents[2].xml.contains("\"prev-archive\" href=\"{first.documents[1].name}\"")
  expect run.documents[3].name.starts_with("all-archive-4-")
}

test "the largest page size seals nothing" {
  run = publish(Feed { ..news(), page_size: Int.max_value() }, posts(3), none, january(10))
  expect layout(run) == "3 2 1"
}

test "by default the first 25 entries are sealed when there are 50" {
  (count, sizes) = each((49, "49"), (50, "25 25"))
  run = publish(news(), posts(count), none, january(99))
  expect run.documents.map(page => "{page.xml.count("<entry>")}").join(" ") == sizes
}

test "by default an entry is held on the current page for a day" {
  expect layout(publish(with_hold(2), posts(4), none, january(3) - 1s)) == "4 3 2 1"
  expect layout(publish(with_hold(2), posts(4), none, january(3))) == "2 1 | 4 3"
}

test "by default even fresh entries are sealed when there are 500" {
  (count, sizes) = each((499, "499"), (500, "25 475"))
  run = publish(news(), posts(count), none, january(1))
  expect run.documents.map(page => "{page.xml.count("<entry>")}").join(" ") == sizes
}

test "a large run keeps its removal notice on the current page" {
  first = publish(news(), batch(1, 49, 1), none, january(10))
  entries = batch(1, 48, 1) + batch(50, 75, 2)
  expect layout(publish(news(), entries, first.record, january(12)))
    == "{down(25, 1)} | -49 {down(75, 50)} {down(48, 26)}"
  expect layout(publish(Feed { ..news(), hold_seconds: 0 }, entries, first.record, january(12)))
    == "{down(25, 1)} | -49 50 {down(48, 26)} | {down(75, 51)}"
}

test "retagging old posts doesn't push a new one off the current page" {
  var entries = batch(1, 300, 1)
  first = publish(news(), entries, none, january(10))
  expect sealed_pages(first) == 11

  entries.push(dated(301, january(12)))
  second = publish(news(), entries, first.record, january(12))
  for edit entry in entries[..60] { entry.categories = ["harbor"] }
  third = publish(news(), entries, second.record, january(12) + 1m)
  expect sealed_pages(third) == 12 and numbers_on(third.documents[12]) == "{down(60, 1)} 301"
}

test "the current page grows while its oldest items are fresh" {
  expect layout(short_page()) == "2 1 | 5 4 3"
  expect layout(long_page()) == "2 1 | -5 4 3 2 1"
}

test "a long page stays through a later run that changes nothing" {
  expect publish(with_hold(2), retitled(), long_page().record, january(20))
    == Publication { ..long_page(), changed: [], removed: [] }
}

test "a change is fresh until exactly the end of its hold" {
  entries = retitled() + [dated(6, january(10) + 12h)]
  expect layout(publish(with_hold(2), entries, long_page().record, january(11) - 1s))
    == "2 1 | -5 6 4 3 2 1"
  expect layout(publish(with_hold(2), entries, long_page().record, january(11)))
    == "2 1 | -5 1 | 3 2 | 6 4"
}

test "a hold of 0 shortens a long page at once, and raising it again unseals nothing" {
  feed = without_hold(2)
  run = publish(feed, retitled(), long_page().record, january(10) + 1m)
  expect layout(run) == "2 1 | -5 1 | 4 3 2"
  expect run.changed.is_empty() and run.removed.is_empty()
  expect read_page(run.documents[2].xml).updated == january(10)
  expect publish(with_hold(2), retitled(), run.record, january(10) + 2m) == run
}

test "at the ceiling the oldest items are sealed, however long the hold" {
  feed = Feed { ..news(), page_size: 1, hold_seconds: each(86_400, Int.max_value()) }
  noon = january(1) + 12h
  expect layout(publish(feed, batch(1, 19, 1), none, noon)) == down(19, 1)
  expect layout(publish(feed, batch(1, 22, 1), none, noon)) == "1 | 2 | 3 | {down(22, 4)}"
}

test "a new description moves the feed's time, and so can end a hold" {
  run = publish(
    Feed { ..with_hold(2), title: "Latest" },
    retitled(),
    long_page().record,
    january(11),
  )
  expect layout(run) == "2 1 | -5 1 | 4 3 2"
}

test "a clock that leaps ahead ends every hold, and later changes stay fresh up to the ceiling" {
  feed = with_hold(1)
  var run = publish(feed, batch(1, 2, 1), none, january(1) + 1h)
  expect layout(run) == "2 1"

  run = publish(feed, batch(1, 3, 1), run.record, january(1) + 24h * 365_000)
  expect layout(run) == "1 | 2 | 3"

  for day in 4..=23 {
    run = publish(feed, batch(1, day, 1), run.record, january(day))
  }

  expect layout(run) == "1 | 2 | 3 | 4 | {down(23, 5)}"
}
